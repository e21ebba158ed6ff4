// The workshop's molds, the racks that dry them, and the cupboards for their spares.
import icons { Icon }
import ../rules/day/drying { places_per_rack }
import ../rules/game { Game }
import ../rules/molds { drops_dried_on_bench }
import ../rules/shapes { Shape }
import ./buy_button { BuyButton }
import ./mold { Gauges, MoldPicture }
import ./shape_dialog
import ./spares { SpareCount }
import ./words

pub view Bench(game: Game) {
  live worn = game.workshop.molds.count(mold => mold.is_worn())
  live racked = game.workshop.racked()

  <section class="bench" aria-label="Molds" tabindex="-1">
    <div class="heading">
      <h2>"Molds"</h2>
      <BuyButton purchase={:remake_worn} game={game}>
        "Remake {@worn.with_noun("worn mold", "worn molds")}"
      </BuyButton>
      <BuyButton purchase={:rack} game={game}>
        <Icon name={icons.heater}/>"Buy a drying rack"
      </BuyButton>
    </div>
    <p class="racks">
      if game.workshop.racks > 0 {
        <span class="racked legend"><Icon name={icons.heater}/></span>
      }
      {rack_report(game.workshop.racks, @racked.size)}
    </p>
    <div class="cupboards">
      <p aria-live="polite">{words.room_taken(game.workshop.cupboards)}</p>
      <BuyButton purchase={:cupboard} game={game}>
        <Icon name={icons.archive}/>"Buy a cupboard"
      </BuyButton>
    </div>
    <ul class="bare shelves">
      for shape in game.workshop.shapes {
        <li><Tile shape={shape} game={game} racked={@racked}/></li>
      }
    </ul>
  </section>
}

fn rack_report(racks: Int, in_use: Int) -> Text {
  if racks == 0 {
    return "A mold loses {drops_dried_on_bench} drops of water a night. A rack dries {places_per_rack} molds completely."
  }

  "{racks.with_noun("rack", "racks")}, with {in_use} of {racks * places_per_rack} places in use tonight. A mold in a rack is dry by morning."
}

// The picture is of the most worn copy, as in the catalog. Each copy has its own gauges.
view Tile(shape: Shape, game: Game, racked: [Int]) {
  live molds = game.workshop.molds
  live copies = List.filled_by(@molds.size, at => at).filter(at => @molds[at].shape == shape)
  live to_cast = game.workshop.to_cast(shape)

  pictured = @copies.max_by(at => @molds[at].wear) else return

  <button
    class="plain mold"
    data-tip="Keep spares, copy, remake or sell"
    on.click={shape_dialog.inspect(shape)}
  >
    <span class="stand">
      <MoldPicture mold={@molds[pictured]} is_racked={racked.has(pictured)} day={game.day}/>
    </span>
    <span class="label">
      <b>{shape.title()}</b>
      if @to_cast > 0 { <small class="to-cast">"{@to_cast} to cast"</small> }
      <SpareCount shape={shape} workshop={game.workshop}/>
      for turn, at in @copies key at {
        <span class="each-copy" class.racked={racked.has(at)}>
          if @copies.size > 1 { <span class="sr-only">"copy {turn + 1}:"</span> }
          <Gauges mold={@molds[at]}/>
          if racked.has(at) {
            <Icon name={icons.heater}/><span class="sr-only">"in a rack"</span>
          }
        </span>
      }
    </span>
  </button>
}
