// The catalog, which draws every product as the workshop's molds would cast it now.
import ../rules/game { Game }
import ../rules/molds { Mold }
import ../rules/products { Form, Product }
import ../session
import ./pot { Pot, wear_of }
import ./words

pub view Catalog(game: Game) {
  for form in Form.all {
    of_form = session.catalog.filter(product => product.form == form)
    if of_form.is_empty() { continue }
    <section class="plate">
      <h3>"{form.plural} " <small>"{of_form.size}"</small></h3>
      <ul class="bare">
        for product in of_form key product {
          <li><Entry product={product} molds={game.workshop.molds}/></li>
        }
      </ul>
    </section>
  }
}

view Entry(product: Product, molds: [Mold]) {
  <div class="product">
    <Pot product={product} wear={wear_of(product, molds)}/>
    <span class="name">"{product.body.word} " <b>{words.dollars(product.list_price())}</b></span>
    <small>{words.fittings(product)}</small>
  </div>
}
