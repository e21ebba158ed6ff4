import ../rules/game { Game, Purchase }
import ../session
import ./words

// Shows the price after its label. Nothing is drawn if the thing isn't for sale.
pub view BuyButton(purchase: Purchase, game: Game, on.buy, children: view()) {
  cost = game.cost(purchase) else return

  <button
    type="button"
    class="small"
    disabled={not game.can_buy(purchase)}
    on.click={
      if not session.is_still(game) { return }
      on.buy()
      session.play(:buy(purchase))
    }
  >
    children() " " <b>{words.dollars(cost)}</b>
  </button>
}
