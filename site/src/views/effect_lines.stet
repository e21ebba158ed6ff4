import ../rules/forecast { Effect }
import ./words

// Says what a move would do to the open orders, which it calls `orders`. With `only_warns`, it
// leaves out any good news, and says nothing if there's no harm.
pub view EffectLines(effect: Effect, orders: Str = "your orders", only_warns: Bool = false) {
  if not effect.left_short.is_empty() {
    <p class="bad">"Leaves {words.buyers(effect.left_short)} short"</p>
  }
  if not effect.rescued.is_empty() and not only_warns {
    <p class="good">"Rescues {words.buyers(effect.rescued)}"</p>
  }
  if effect.gain < 0 {
    <p class="caution">"Costs {orders} {words.dollars(-effect.gain)}"</p>
  } else if only_warns {
    return
  } else if effect.gain > 0 {
    <p class="good">"Earns {orders} {words.dollars(effect.gain)}"</p>
  } else if effect.left_short.is_empty() and effect.rescued.is_empty() {
    <p class="neutral">"No change to {orders}' pay"</p>
  }
}
