// The mold maker's shop, which shows what each mold would add to the catalog.
import icons { Icon }
import widgets/toasts
import ../rules/game { Game }
import ../rules/molds { Mold }
import ../rules/products { Product, added_by, best_value, catalog, using }
import ../rules/shapes { Role, Shape }
import ../session
import ./buy_button { BuyButton }
import ./mold { MoldPicture }
import ./pot { PotRow }
import ./shape_dialog
import ./words

const every_product: List<Product> = catalog(Shape.all)

pub view MoldMaker(game: Game) {
  <p class="advice">
    "Parts fit together where their joints match. A "
    <span class="joint matched">"green joint"</span>
    " matches a mold that you own. "
    if best_value(game.workshop.shapes) is some(best) {
      "The "
      <button class="link" on.click={Window.scroll_into_view("card-{best.name}")}>
        {best.title()}
      </button>
      " adds the most for its price."
    }
  </p>
  for role in Role.all {
    <section aria-label={role.plural} tabindex="-1">
      <div class="heading"><h2>{role.plural}</h2></div>
      <ul class="bare">
        for shape in Shape.all.filter(it => it.role == role) {
          <Card shape={shape} game={game}/>
        }
      </ul>
    </section>
  }
}

view Card(shape: Shape, game: Game) {
  live owned = game.workshop.shapes

  <li id="card-{shape.name}" class.owned={@owned.has(shape)}>
    <h3>
      {shape.title()}
      if shape == game.fashion() {
        " "
        <span
          class="badge primary"
          role="img"
          aria-label="in fashion"
          data-tip="In fashion this week"
        >
          <Icon name={icons.sparkles}/>
        </span>
      }
    </h3>
    <div class="sample">
      <MoldPicture mold={Mold(shape)}/>
      <div class="joints">
        for joint in shape.joints {
          is_matched = shape.has_match(joint, @owned)
          <span class="joint" class.matched={is_matched}>
            if is_matched { <Icon name={icons.check}/> }
            {joint.label}
          </span>
        }
      </div>
    </div>
    if @owned.has(shape) {
      <PotRow products={using(shape, session.catalog)} molds={game.workshop.molds} most={3}/>
      <p class="gain">"You own {game.workshop.copies(shape)}."</p>
      <button class="small" on.click={shape_dialog.inspect(shape)}>"Copy or remake…"</button>
    } else {
      <Gain shape={shape} owned={@owned} game={game}/>
    }
  </li>
}

view Gain(shape: Shape, owned: [Shape], game: Game) {
  live added = added_by(shape, owned)
  live news =
    "The {shape.title()} adds {@added.size.with_noun("product", "products")} to your catalog."

  if @added.map(product => product.list_price()).max() is some(best) {
    <PotRow products={@added} molds={game.workshop.molds} most={3}/>
    <p class="gain">
      <b class="good">"+{@added.size.with_noun("product", "products")}"</b>
      ", up to {words.dollars(best)}"
    </p>
  } else {
    <div class="someday"><PotRow products={using(shape, every_product)} molds={[]} most={3}/></div>
    <p class="gain">{what_it_needs(shape, owned)}</p>
  }
  <BuyButton
    purchase={:mold(shape)}
    game={game}
    on.bought={toasts.show(@news, kind: :success, duration: 3s)}
  >
    "Buy" <span class="sr-only">" {shape.title()}"</span>
  </BuyButton>
}

fn what_it_needs(shape: Shape, owned: [Shape]) -> Text {
  if shape.role == :body {
    has_foot = owned.any(part => part.role == :foot and part.fits(shape))
    return if has_foot { "Needs a lid or a neck that fits." } else { "Needs a foot that fits." }
  }

  if owned.any(body => shape.fits(body)) { return "Needs more parts to go with it." }
  "Needs a body with a {shape.joints[0].label}."
}
