// The catalog, which draws every product as the workshop's most worn molds would cast it now.
import ../dialog_subject { dialog_subject }
import ../rules/game { Game }
import ../rules/molds { Mold }
import ../rules/products { Form, Product }
import ../rules/shapes { Shape }
import ../session
import ./pot { Pot, selection, grades_of }
import ./product_dialog { ProductDialog }
import ./words

const selection_size = 12

pub view Catalog(game: Game) {
  var chosen: Shape? = none

  // An undo can take away the mold that was chosen.
  live part = game.workshop.shapes.first_where(shape => @chosen == shape)
  live shown = session.catalog.filter(product => product.uses(@part else return true) > 0)
  live opened = dialog_subject<Product>(product => session.catalog.has(product))

  <div class="heading">
    <h2>{@shown.size.with_noun("product", "products")}</h2>
    <select aria-label="Made with" value={@part} on.change={@chosen = value}>
      <option value="">"Made with any part"</option>
      for shape in game.workshop.shapes { <option value={shape.name}>{shape.title()}</option> }
    </select>
  </div>
  <div class="plates">
    for form in Form.all {
      products = @shown.filter(product => product.form == form)
      if products.is_empty() { continue }
      <Plate
        form={form}
        products={products}
        molds={game.workshop.molds}
        on.open={@opened.open(value)}
      />
    }
  </div>
  if @shown.is_empty() {
    <p>"This mold needs others to go with it. The mold maker has them."</p>
  }
  if @opened.shown is some(product) {
    <ProductDialog product={product} molds={game.workshop.molds} on.close={@opened.close()}/>
  }
}

// Hundreds of pictures take seconds to lay out, so a long plate starts as a selection.
view Plate(form: Form, products: [Product], molds: [Mold], on.open: Product) {
  var shows_all = false
  live is_folded = products.size > 2 * selection_size and not @shows_all
  live shown = selection(products, if @is_folded { selection_size } else { products.size })

  <section class="plate" tabindex="-1" style.flex="{products.size} 1 {products.size * 9 + 2}rem">
    <h3>"{form.plural} " <small>"{products.size}"</small></h3>
    <ul class="bare">
      for product in @shown key product {
        <Entry product={product} molds={molds} on.click={on.open(product)}/>
      }
    </ul>
    if @is_folded {
      <button class="unfold" on.click={@shows_all = true}>
        "Show all {products.size} {form.plural.lower_ascii()}"
      </button>
    }
  </section>
}

view Entry(product: Product, molds: [Mold], on.click) {
  <li>
    <button class="plain product" on.click={on.click()}>
      <Pot product={product} grades={grades_of(product, molds)}/>
      <span class="name">"{product.body.word} " <b>{words.dollars(product.list_price())}</b></span>
      <small>{words.fittings(product)}</small>
    </button>
  </li>
}
