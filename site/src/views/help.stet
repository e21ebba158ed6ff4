// The welcome that a new game starts with, and the full rules.
import widgets/dialog
import ../rules/cupboards { most_cupboards, places_per_cupboard }
import ../rules/day/drying { places_per_rack }
import ../rules/molds { blurred_at, damp_at, drops_dried_on_bench, soft_at, wet_at }
import ../rules/products { Product }
import ../session
import ./pot { Pot }
import ./sheet { Sheet }

const first_teapot = Product {
  form: :teapot,
  body: :melon,
  foot: :ring,
  top: :button,
  spout: :swan,
  handle: :ear,
}

pub view Welcome() {
  <div class="welcome">
    <div class="picture"><Pot product={first_teapot} gap={11.0}/></div>
    <div class="steps">
      <h3>"Five molds and a bucket of clay"</h3>
      <ol>
        <li><b>"Take an order"</b> " from a buyer at the door."</li>
        <li>
          "Press "
          <b>"Next day"</b>
          ". Each part that's cast dampens and wears its mold, and a wet mold has to dry."
        </li>
        <li>
          "Visit the "
          <b>"mold maker"</b>
          ". One new part goes with all the others that it fits, so your catalog multiplies."
        </li>
      </ol>
    </div>
  </div>
}

// The children are the list of keys.
pub view Help(on.close, children: view()) {
  action start_over() {
    skip if running

    if await dialog.confirm(
      "Start again in the garden shed?",
      detail: "This game will be replaced.",
      accept: "Start again",
      is_destructive: true,
    ) {
      session.start_over()
      await on.close()
    }
  }

  <Sheet title="How to play" on.close={on.close()}>
    <p>
      <b>"The goal"</b>
      " is a world-famous manufactory. You rise a rank when a day's work ends with enough renown and enough products. Higher ranks bring larger orders, and a larger catalog brings more buyers."
    </p>
    <p>
      <b>"Water."</b>
      " Casting a body adds two drops to its mold, and any other part adds one. A mold is damp at {damp_at} drops and wet at {wet_at}, and nothing is poured into a wet one. It loses {drops_dried_on_bench} drops a night, or all of them in a rack. Each rack holds {places_per_rack} molds, starting with those that the earliest order needs."
    </p>
    <p>
      <b>"Wear."</b>
      " Each casting adds one wear, or two if the mold was damp. Detail goes soft at {soft_at} and blurs at {blurred_at}. A piece is only as good as its worst part, and fussy buyers pay far less for a worn one."
    </p>
    <p>
      <b>"Orders."</b>
      " Parts go to the earliest deadline first. A full order earns one renown for each piece that isn't blurred. A short one is paid at half price, and costs one renown for each missing piece. Forecasts are exact, until you change something."
    </p>
    <p>
      <b>"Spares"</b>
      " are a shape's newest loose castings, beyond all that your orders need, and the next order that you take can use them. Open a shape on the bench to set its level, which is how many to keep. Each day, after the orders, it's cast up to that level in molds that are both dry and crisp. Spares never cost an open order anything, and a level gives a mold no claim on the racks. Throwing out soft and blurred spares is free."
    </p>
    <p>
      <b>"Cupboards."</b>
      " Your levels together must fit in your cupboards. Each holds {places_per_cupboard}, and you may have {most_cupboards}. Only levels take up room, so leftovers always fit, and lowering a level throws nothing out."
    </p>
    <p>
      <b>"Selling."</b>
      " Open a shape to sell one of its molds back. A crisp one fetches a fifth of the shape's full price, and a soft or blurred one a tenth, however wet it is and even if it was bought as a copy. You keep all that it has cast. A shape's only mold takes its level with it, and any offers that use it, and costs the full price to buy again. It can't be sold while an open order uses it, or if your catalog would be empty."
    </p>
    children()
    <button class="ghost danger" on.click={start_over()}>"Start over…"</button>
  </Sheet>
}
