import widgets/toasts
import ../rules/forecast
import ../rules/game { Game, Obstacle }
import ../session
import ./effect_lines { EffectLines }
import ./words

// Shows what the mold at this position would fetch, and below that why it can't be sold, or what
// the sale would do to the orders and the offers.
pub view SellButton(at: Int, game: Game) {
  live effect = game.forecast_selling(at).map(after => forecast.effect(session.forecasts, after))

  mold = game.workshop.molds.get(at) else return
  price = words.dollars(mold.resale_price())
  obstacle = game.obstacle_to_selling(at)
  withdrawn = game.offers_relying_on(at)
  is_explained = obstacle is not none or @effect is not none or not withdrawn.is_empty()

  <div class="sale" class.explained={is_explained}>
    <button
      type="button"
      class="small"
      disabled={obstacle is not none}
      aria-describedby={if is_explained { "effect-of-sale-{at}" } else { none }}
      on.click={
        if not session.is_still(game) { return }
        toasts.show("Sold the {mold.shape.title()} for {price}.", kind: :success, duration: 3s)
        session.play(:sell(at))
      }
    >
      "Sell " <b>{price}</b>
    </button>
    if is_explained {
      <div id="effect-of-sale-{at}" class="remark">
        if obstacle is some(why) {
          <p class="neutral">{reason(why)}</p>
        } else {
          if @effect is some(effect) { <EffectLines effect={effect}/> }
          for offer in withdrawn {
            <p class="caution">"Loses the offer from {offer.buyer.title}"</p>
          }
        }
      </div>
    }
  </div>
}

fn reason(obstacle: Obstacle) -> Text {
  match obstacle {
    :empties_catalog => "Can't be sold: your catalog would be empty"
    :needed_for(orders) => "Can't be sold: it's needed for your {if orders.size == 1 { "order" } else { "orders" }} from {words.buyers(orders)}"
  }
}
