// The orders, each as a board that fills up with its pieces.
import icons { Icon }
import ../art/glazes
import ../rules/forecast
import ../rules/game { Game }
import ../rules/orders { Order, Shipment }
import ../rules/stock { Piece }
import ../session
import ./give_up_dialog
import ./help { Welcome }
import ./outlook { Outlook }
import ./pot { Pot, Silhouette }
import ./words

pub view OrderBook(game: Game) {
  <section aria-label="Orders" tabindex="-1">
    <div class="heading">
      <h2>"Orders"</h2><small>"The earliest deadline is filled first."</small>
    </div>
    if game.workshop.orders.is_empty() and game.ledger.is_empty() {
      <Welcome/>
    } else if game.workshop.orders.is_empty() and game.shipped_today.is_empty() {
      <p class="idle">"The boards are bare. Take an order from a buyer at the door."</p>
    }
    <ul class="bare boards">
      for shipment in game.shipped_today key shipment.order.id { <Shipped shipment={shipment}/> }
      for order in game.workshop.orders {
        <Open order={order} game={game} expected={forecast.outcome(session.forecasts, order)}/>
      }
    </ul>
  </section>
}

view Open(order: Order, game: Game, expected: Shipment) {
  <li class="order open" class.long={order.quantity > 9}>
    <header>
      <div>
        <h3>{words.goods(order)}</h3>
        <small>"{order.buyer.title} · {order.made} made"</small>
      </div>
      <span class="badge" class.warning={order.due == game.day + 1}>
        "Due {words.when(order.due, game.day)}"
      </span>
      <button
        class="ghost icon small"
        aria-label="Give up {words.goods(order)}"
        data-tip="Give up"
        on.click={give_up_dialog.ask(order)}
      >
        <Icon name={icons.x}/>
      </button>
    </header>
    <Board order={order} pieces={game.workshop.stock.pieces_for(order.id)}/>
    <Outlook shipment={expected} today={game.day}/>
  </li>
}

view Shipped(shipment: Shipment) {
  <li
    class="order shipped"
    class.long={shipment.order.quantity > 9}
    class.short={not shipment.is_full()}
  >
    <header>
      <div><h3>{words.goods(shipment.order)}</h3><small>{shipment.order.buyer.title}</small></div>
      <span class="stamp">
        if shipment.is_full() { "Shipped" } else { "{shipment.missing()} short" }
      </span>
    </header>
    <Board order={shipment.order} pieces={shipment.pieces}/>
    <p class="remark {words.tone(shipment)}">
      "Paid {words.dollars(shipment.pay())}{words.flaws(shipment)} · {words.signed(shipment.renown())} renown"
    </p>
  </li>
}

// Each piece is drawn with the detail that its own castings have.
view Board(order: Order, pieces: [Piece]) {
  <div class="board">
    for at in 0..order.quantity {
      if pieces.get(at) is some(piece) {
        <div class="piece">
          <Pot
            product={order.product}
            glaze={glazes.for_buyer(order.buyer)}
            grades={piece.parts.map(part => (part.shape, part.grade))}
          />
        </div>
      } else {
        <div class="gap"><Silhouette product={order.product}/></div>
      }
    }
  </div>
}
