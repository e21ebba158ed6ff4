import extra/data_table
import ../rules/game { ledger_length }
import ../rules/ledger { LedgerLine }
import ./words

pub view Ledger(lines: List<LedgerLine>) {
  live columns = [
    data_table.column("product", "Product"),
    data_table.column("buyer", "Buyer"),
    data_table.column("day", "Day", numeric: true),
    data_table.column("sent", "Sent", numeric: true),
    data_table.column("pay", "Paid", numeric: true),
    data_table.column("renown", "Renown", numeric: true),
  ]
  live table = data_table.table(lines, line => "{line.order_id}", @columns)

  <section aria-label="Ledger">
    <div class="heading">
      <h2>
        if lines.size < ledger_length { "Sales so far" } else { "The last {ledger_length} sales" }
      </h2>
      <p id="takings">
        "{lines.sum(line => line.sent).with_noun("piece", "pieces")} for "
        <b>{words.dollars(lines.sum(line => line.pay))}</b>
      </p>
    </div>
    <data_table.Table table={@table} label="Sales" empty="Nothing has been shipped yet.">
      view cell(line, field) {
        match field {
          "sent" => <span class.bad={line.sent < line.ordered}>
            "{line.sent} of {line.ordered}"
          </span>
          "pay" => "{words.dollars(line.pay)}"
          "renown" => "{words.signed(line.renown)}"
          else => "{@table.cell_text(line, field)}"
        }
      }
    </data_table.Table>
    <data_table.Footer table={@table}/>
  </section>
}
