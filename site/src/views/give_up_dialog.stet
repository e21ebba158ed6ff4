// The question that's asked before an order is given up.
import widgets/dialog
import ../rules/forecast { Effect }
import ../rules/game { Game }
import ../rules/orders { Order }
import ../session
import ./effect_lines { EffectLines }
import ./words

// `effect` is what giving up would do to the other orders of the game that was `seen`, and is none
// if there are no others.
data Question { order: Order, effect: Effect?, seen: Game }

var asked: Question? = none

pub fn ask(order: Order) {
  others = session.forecasts.filter(it => it.order.id != order.id)
  effect = session.game.forecast_giving_up(order.id).map(after => forecast.effect(others, after))
  @asked = Question { order, effect, seen: session.game }
}

fn give_up() {
  question = @asked.take() else return

  // The question stays open while other tabs play, so its game may be older than the one showing.
  _ = session.play_if_still(question.seen, :give_up(question.order.id))
}

pub view GiveUpDialog() {
  question = @asked else return
  order = question.order
  title = "Give up {words.goods(order)} for {order.buyer.title}?"

  <dialog.AlertDialog aria-label={title} aria-describedby="giving-up" on.close={@asked = none}>
    <h2>{title}</h2>
    <div id="giving-up">
      <p class="neutral">
        "The buyer takes any that are made at half price, and you lose up to {order.quantity - order.made} renown."
      </p>
      if question.effect is some(effect) {
        <EffectLines effect={effect} orders="your other orders"/>
      }
    </div>
    <footer>
      <button type="button" autofocus on.click={@asked = none}>"Keep the order"</button>
      <button type="button" class="danger" on.click={give_up()}>"Give up"</button>
    </footer>
  </dialog.AlertDialog>
}
