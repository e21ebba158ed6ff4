import ../rules/forecast
import ../rules/game { Game, Purchase }
import ../session
import ./effect_lines { EffectLines }
import ./words

// Shows the price after its label, and below it what the purchase would do to the open orders.
// Nothing is drawn if the thing isn't for sale.
pub view BuyButton(purchase: Purchase, game: Game, on.bought, children: view()) {
  // The page drops the rest of a double click or tap if it lands on another control, so each click
  // puts a new button in this one's place, and leaves the focus on the frame. Enter keeps the
  // button, unless it's then disabled, which would lose the focus.
  var clicks = 0
  live effect =
    game.forecast_buying(purchase).map(after => forecast.effect(session.forecasts, after))

  cost = game.cost(purchase) else return
  id = id_of(purchase)

  <div class="purchase" tabindex="-1" class.explained={@effect is not none}>
    <button
      key={(@clicks, game.can_buy(purchase))}
      type="button"
      class="small"
      disabled={not game.can_buy(purchase)}
      aria-describedby={@effect.map(_ => id)}
      on.click={
        // A double click may be slower than the half second that the page allows for.
        if event.click_count > 1 { return }
        if event.click_count == 1 { @clicks += 1 }
        if session.play_if_still(game, :buy(purchase)) { on.bought() }
      }
    >
      children() " " <b>{words.dollars(cost)}</b>
    </button>
    if @effect is some(effect) {
      <div id={id} class="remark"><EffectLines effect={effect}/></div>
    }
  </div>
}

fn id_of(purchase: Purchase) -> HtmlName {
  match purchase {
    :mold(shape) => "effect-of-{shape.name}"
    :remake(at) => "effect-of-remake-{at}"
    :remake_worn => "effect-of-remake-worn"
    :rack => "effect-of-rack"
    :cupboard => "effect-of-cupboard"
  }
}
