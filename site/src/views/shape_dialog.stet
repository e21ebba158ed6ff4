// A close look at the molds of one shape, where they can be remade, copied or sold, and at its
// spares.
import ../dialog_subject { dialog_subject }
import ../rules/game { Game }
import ../rules/molds { Mold, blurred_at, drops_per_casting, soft_at }
import ../rules/products { using }
import ../rules/shapes { Shape }
import ../session
import ./buy_button { BuyButton }
import ./mold { Gauges, MoldPicture }
import ./outlook { Outlook }
import ./pot { PotRow }
import ./sell_button { SellButton }
import ./sheet { Sheet }
import ./spares { Spares }
import ./words

live inspected = dialog_subject<Shape>(shape => session.game.workshop.shapes.has(shape))

pub fn inspect(shape: Shape) { @inspected.open(shape) }

pub view ShapeDialog(game: Game) {
  if @inspected.shown is some(shape) { <ShapeSheet shape={shape} game={game}/> }
}

view ShapeSheet(shape: Shape, game: Game) {
  live workshop = game.workshop
  live products = using(shape, session.catalog)

  <Sheet title={shape.title()} on.close={@inspected.close()}>
    <p class="summary">
      "Each casting adds {drops_per_casting(shape).with_noun("drop", "drops")} of water. "
      "You have {@workshop.stock.count(shape)} cast and waiting, and your orders need {@workshop.to_cast(shape)} more."
    </p>
    <ul class="bare" tabindex="-1">
      for at, mold in @workshop.molds key at {
        if mold.shape != shape { continue }
        turn = @workshop.molds[..=at].count(it => it.shape == shape)
        <li class="copy">
          <MoldPicture mold={mold}/>
          <div class="state"><Gauges mold={mold}/><small>{wear_report(mold)}</small></div>
          <div class="deals" role="group" aria-label="Copy {turn}, {mold.grade().name}">
            <BuyButton purchase={:remake(at)} game={game}>"Remake"</BuyButton>
            <SellButton at={at} game={game}/>
          </div>
        </li>
      }
    </ul>
    <div class="duplicate">
      <small>
        "A remade mold is crisp again, but comes back wet. A copy arrives dry, and shares the work and the wear."
      </small>
      <BuyButton purchase={:mold(shape)} game={game}>"Buy a copy"</BuyButton>
    </div>
    <Spares shape={shape} game={game}/>
    <Forecasts shape={shape} game={game}/>
    <h3>"Used in {@products.size} of your {session.catalog.size} products"</h3>
    <PotRow products={@products} molds={@workshop.molds} most={6}/>
  </Sheet>
}

// The forecasts that a copy, a remake or a sale may change, since the dialog hides those on the
// page. Any open order may change, because all the molds share the racks.
view Forecasts(shape: Shape, game: Game) {
  live taken = session.forecasts
  live offered = game.offers
    .filter(offer => offer.product.uses(shape) > 0)
    .filter_map(offer => game.prospect(offer.id)?.shipment)

  <dl class="forecasts">
    for at, shipment in @taken + @offered key shipment.order.id {
      <div>
        <dt>
          {words.goods(shipment.order)} if at >= @taken.size { <small>" (on offer)"</small> }
        </dt>
        <dd><Outlook shipment={shipment} today={game.day}/></dd>
      </div>
    }
  </dl>
}

fn wear_report(mold: Mold) -> Text {
  match mold.grade() {
    :crisp => "Wear {mold.wear}, soft at {soft_at}"
    :soft => "Wear {mold.wear}, blurred at {blurred_at}"
    :blurred => "Wear {mold.wear}, with no detail left"
  }
}
