import widgets/toasts
import ../rules/forecast
import ../rules/game { Game, Obstacle }
import ../session
import ./effect_lines { EffectLines }
import ./words

// Shows what the mold at this position would fetch, and below that why it can't be sold, or what
// the sale would do to the orders and the offers.
pub view SellButton(at: Int, game: Game) {
  live effect = game.forecast_selling(at).map(after => forecast.effect(session.forecasts, after))

  mold = game.workshop.molds.get(at) else return
  price = words.dollars(mold.resale_price())
  obstacle = game.obstacle_to_selling(at)
  withdrawn = game.offers_relying_on(at)
  is_explained = obstacle is not none or @effect is not none or not withdrawn.is_empty()

  // A sale moves the next mold to this position, where a second click or Enter mustn't sell it too.
  // So the key puts a new button here. The page then drops the rest of a double click or tap, and
  // the focus goes to the list.
  <div key={game.workshop.molds.size} class="sale" class.explained={is_explained}>
    <button
      type="button"
      class="small"
      disabled={obstacle is not none}
      aria-describedby={if is_explained { "effect-of-sale-{at}" } else { none }}
      on.click={
        if session.play_if_still(game, :sell(at)) {
          toasts.show("Sold the {mold.shape.title()} for {price}.", kind: :success, duration: 3s)
        }
      }
    >
      "Sell " <b>{price}</b>
    </button>
    if is_explained {
      <div id="effect-of-sale-{at}" class="remark">
        if obstacle is some(why) {
          <p class="neutral">{reason(why)}</p>
        } else {
          if @effect is some(effect) { <EffectLines effect={effect}/> }
          for offer in withdrawn {
            <p class="caution">"Loses the offer from {offer.buyer.title}"</p>
          }
        }
      </div>
    }
  </div>
}

fn reason(obstacle: Obstacle) -> Text {
  match obstacle {
    :empties_catalog => "Can't be sold: your catalog would be empty"
    :needed_for(orders) => "Can't be sold: it's needed for your {if orders.size == 1 { "order" } else { "orders" }} from {words.buyers(orders)}"
  }
}
