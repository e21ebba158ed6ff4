// The workshop's molds, and the racks that dry them.
import icons { Icon }
import ../rules/drying { places_per_rack }
import ../rules/game { Game }
import ../rules/molds { Mold, drops_dried_on_bench }
import ./buy_button { BuyButton }
import ./mold { Gauges, MoldPicture }
import ./shape_dialog

pub view Bench(game: Game) {
  live worn = game.workshop.molds.count(mold => mold.is_worn())
  live racked = game.workshop.racked()

  <section class="bench" aria-label="Molds" tabindex="-1">
    <div class="heading">
      <h2>"Molds"</h2>
      <BuyButton purchase={:remake_worn} game={game}>
        "Remake {@worn.with_noun("worn mold", "worn molds")}"
      </BuyButton>
      <BuyButton purchase={:rack} game={game}>
        <Icon name={icons.heater}/>"Buy a drying rack"
      </BuyButton>
    </div>
    <p class="racks">{rack_report(game.workshop.racks, @racked.size)}</p>
    <ul class="bare shelves">
      for shape in game.workshop.shapes {
        for at, mold in game.workshop.molds key at {
          if mold.shape != shape { continue }
          <li>
            <Tile mold={mold} game={game} is_racked={@racked.has(at)}/>
          </li>
        }
      }
    </ul>
  </section>
}

fn rack_report(racks: Int, in_use: Int) -> Text {
  if racks == 0 {
    return "A mold loses {drops_dried_on_bench} drops of water a night. A rack dries {places_per_rack} molds completely."
  }

  "{racks.with_noun("rack", "racks")}, with {in_use} of {racks * places_per_rack} places in use tonight. A mold in a rack is dry by morning."
}

view Tile(mold: Mold, game: Game, is_racked: Bool) {
  live copies = game.workshop.copies(mold.shape)
  live to_cast = game.workshop.to_cast(mold.shape)

  <button class="plain mold" data-tip="Copy or remake" on.click={shape_dialog.inspect(mold.shape)}>
    <MoldPicture mold={mold} is_racked={is_racked} day={game.day}/>
    <span class="label">
      <b>{mold.shape.title()}</b>
      <Gauges mold={mold}/>
      <small class="to-cast">
        if @to_cast > 0 {
          if @copies == 1 { "{@to_cast} to cast" } else { "shares {@to_cast} to cast" }
        }
      </small>
      if is_racked { <span class="sr-only">"in a rack"</span> }
    </span>
  </button>
}
