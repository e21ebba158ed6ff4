import extra/data_table
import ../rules/game { ledger_length }
import ../rules/sales { Sale }
import ./words

pub view Ledger(sales: List<Sale>) {
  live columns = [
    data_table.column("product", "Product"),
    data_table.column("buyer", "Buyer"),
    data_table.column("day", "Day", numeric: true),
    data_table.column("sent", "Sent", numeric: true),
    data_table.column("pay", "Paid", numeric: true),
    data_table.column("renown", "Renown", numeric: true),
  ]
  live table = data_table.table(sales, sale => "{sale.order_id}", @columns)

  <section aria-label="Ledger">
    <div class="heading">
      <h2>
        if sales.size < ledger_length { "Sales so far" } else { "The last {ledger_length} sales" }
      </h2>
      <p id="takings">
        "{sales.sum(sale => sale.sent).with_noun("piece", "pieces")} for "
        <b>{words.dollars(sales.sum(sale => sale.pay))}</b>
      </p>
    </div>
    <data_table.Table table={@table} label="Sales" empty="Nothing has been shipped yet.">
      view cell(sale, field) {
        match field {
          "sent" => <span class.bad={sale.sent < sale.ordered}>
            "{sale.sent} of {sale.ordered}"
          </span>
          "pay" => "{words.dollars(sale.pay)}"
          "renown" => "{words.signed(sale.renown)}"
          else => "{@table.cell_text(sale, field)}"
        }
      }
    </data_table.Table>
    <data_table.Footer table={@table}/>
  </section>
}
