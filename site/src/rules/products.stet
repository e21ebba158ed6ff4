// How parts combine into products, and the catalog of all that a set of molds can make.
import json { Json }
import ./shapes { Role, Shape }

// Every form has a body and a foot. A pair of handles is two castings of the same shape.
pub table Form | plural: Str | top: Role? | has_spout: Bool | handles: Int {
  teapot       | "Teapots"   | :lid       | true            | 1
  jug          | "Jugs"      | none       | true            | 1
  vase         | "Vases"     | :neck      | false           | 0
  jar          | "Jars"      | :lid       | false           | 0
  urn          | "Urns"      | :lid       | false           | 2
  ewer         | "Ewers"     | :neck      | true            | 1
  amphora      | "Amphoras"  | :neck      | false           | 2
}

pub data Product {
  form: Form,
  body: Shape,
  foot: Shape,
  top: Shape? = none,
  spout: Shape? = none,
  handle: Shape? = none,
}

pub Product is Json

// The castings that one piece takes.
pub fn Product.parts(self) -> List<Shape> {
  var parts: List<Shape> = [@body, @foot]
  if @top is some(top) { parts.push(top) }
  if @spout is some(spout) { parts.push(spout) }
  if @handle is some(handle) {
    parts.push(handle)
    if @form.handles == 2 { parts.push(handle) }
  }

  parts
}

// How many castings of this shape one piece takes.
pub fn Product.uses(self, shape: Shape) -> Int {
  claim result == @parts().count(part => part == shape)

  handles = if @form.handles == 2 { 2 } else { 1 }
  Int(@body == shape)
    + Int(@foot == shape)
    + Int(@top == shape)
    + Int(@spout == shape)
    + if @handle == shape { handles } else { 0 }
}

pub fn Product.list_price(self) -> Int { @parts().sum(part => part.worth) }

pub fn Product.title(self) -> Text { "{@body.word} {@form.name}" }

fn Form.spout(self) -> Role? {
  if @has_spout { :spout } else { none }
}

fn Form.handle(self) -> Role? {
  if @handles > 0 { :handle } else { none }
}

// Whether the product has just the parts that its form calls for, with joints that match.
pub fn Product.fits_together(self) -> Bool {
  fills(@foot, :foot, @body)
    and fills(@top, @form.top, @body)
    and fills(@spout, @form.spout(), @body)
    and fills(@handle, @form.handle(), @body)
}

fn fills(part: Shape?, place: Role?, body: Shape) -> Bool {
  shape = part else return place is none
  place == shape.role and shape.fits(body)
}

pub fn Product.can_be_made(self, owned: [Shape]) -> Bool {
  @fits_together()
    and owned.has(@body)
    and owned.has(@foot)
    and is_owned(@top, owned)
    and is_owned(@spout, owned)
    and is_owned(@handle, owned)
}

fn is_owned(part: Shape?, owned: [Shape]) -> Bool { owned.has(part else return true) }

// Nothing that can be made needs a mold that you lack, or has a joint that its body lacks.
pub proof fn nothing_is_missing(product: Product, owned: [Shape]) {
  require product.can_be_made(owned)
  claim every part in product.parts() { owned.has(part) }
  claim every part in product.parts() {
    every joint in part.joints { product.body.joints.has(joint) }
  }
}

// The brief's rule, in words that the catalog's code doesn't share. Each place that the form has
// holds the right kind of part, and the body has every part's joint.
pub spec fn Product.has_matching_joints(self) -> Bool {
  @body.role == :body
    and @foot.role == :foot
    and @top?.role == @form.top
    and (if @form.has_spout { @spout?.role == :spout } else { @spout is none })
    and (if @form.handles > 0 { @handle?.role == :handle } else { @handle is none })
    and every part in @parts() {
      every joint in part.joints { @body.joints.has(joint) }
    }
}

// Matching joints and a mold for each part are all that it takes.
pub proof fn nothing_else_is_needed(product: Product, owned: [Shape]) {
  claim product.can_be_made(owned)
    == (product.has_matching_joints() and every part in product.parts() { owned.has(part) })
}

// A new mold never takes a product away.
pub proof fn stays_makeable(product: Product, owned: [Shape], more: [Shape]) {
  require product.can_be_made(owned) and every shape in owned { more.has(shape) }
  claim product.can_be_made(more)
}

// Every product that molds of these shapes can make, once each.
pub fn catalog(owned: [Shape]) -> List<Product> {
  claim every product: Product { result.has(product) == product.can_be_made(owned) }
  claim if has_no_repeats(owned) { has_no_repeats(result) }

  var products = List<Product>()
  for forms_done, form in Form.all {
    // Each loop has added just the products of the choices that it has passed, so none comes twice.
    invariant every it: Product {
      products.has(it) == (it.can_be_made(owned) and Form.all[..forms_done].has(it.form))
    }

    spec by_form = products
    for bodies_done, body in owned {
      invariant every it: Product {
        products.has(it)
          == (by_form.has(it)
            or (it.can_be_made(owned) and it.form == form and owned[..bodies_done].has(it.body)))
      }

      spec by_body = products
      for feet_done, foot in owned {
        invariant if has_no_repeats(owned) { has_no_repeats(products) }
        invariant every it: Product {
          products.has(it)
            == (by_body.has(it)
              or (it.can_be_made(owned)
                and it.form == form
                and it.body == body
                and owned[..feet_done].has(it.foot)))
        }

        if fills(foot, :foot, body) { products.append(variations(form, body, foot, owned)) }
      }
    }
  }

  products
}

pub spec fn has_no_repeats<T: Exact>(items: [T]) -> Bool { items.all_distinct(it => it) }

fn variations(form: Form, body: Shape, foot: Shape, owned: [Shape]) -> List<Product> {
  proved require owned.has(body) and owned.has(foot) and fills(foot, :foot, body)

  // Proof aid for catalog.
  claim every it: Product {
    result.has(it)
      == (it.can_be_made(owned) and it.form == form and it.body == body and it.foot == foot)
  }

  claim if has_no_repeats(owned) { has_no_repeats(result) }

  spouts = choices(form.spout(), body, owned)
  handles = choices(form.handle(), body, owned)
  fittings = pairs(choices(form.top, body, owned), pairs(spouts, handles))
  prove every it: Product {
    if it.can_be_made(owned) and it.form == form and it.body == body {
      fittings.has((it.top, (it.spout, it.handle)))
    }
  }

  fittings.map(((top, (spout, handle))) => Product { form, body, foot, top, spout, handle })
}

// Each of the first with each of the second.
fn pairs<A: Copy + Equal, B: Copy + Equal>(firsts: [A], seconds: [B]) -> List<(A, B)> {
  // Proof aid for variations.
  claim every pair: (A, B) {
    result.has(pair) == (firsts.has(pair.0) and seconds.has(pair.1))
  }

  claim if has_no_repeats(firsts) and has_no_repeats(seconds) { has_no_repeats(result) }

  var all = List<(A, B)>()
  for first in firsts { all.append(seconds.map(second => (first, second))) }

  all
}

// The ways to fill one place on a body. A place that the form doesn't have is filled by nothing.
fn choices(place: Role?, body: Shape, owned: [Shape]) -> List<Shape?> {
  // Proof aid for variations.
  claim every part: Shape? {
    result.has(part) == (fills(part, place, body) and is_owned(part, owned))
  }

  claim if has_no_repeats(owned) { has_no_repeats(result) }

  if place is none { return [none] }
  owned.filter(shape => fills(shape, place, body)).map(shape => some(shape))
}

// The products that a first mold of this shape would add to the catalog.
pub fn added_by(shape: Shape, owned: [Shape]) -> List<Product> {
  claim every it: Product {
    result.has(it)
      == (it.has_matching_joints()
        and not it.can_be_made(owned)
        and every part in it.parts() { part == shape or owned.has(part) })
  }

  if owned.has(shape) { return [] }
  using(shape, catalog(owned + [shape]))
}

// The mold that adds the most products for its price, or none if no one mold adds any.
pub fn best_value(owned: [Shape]) -> Shape? {
  useful = Shape.all.filter(shape => not added_by(shape, owned).is_empty())
  useful.max_by(shape => added_by(shape, owned).size * 1_000_000 / shape.price)
}

pub fn using(shape: Shape, products: [Product]) -> List<Product> {
  products.filter(product => product.uses(shape) > 0)
}
