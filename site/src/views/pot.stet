// Pictures of parts and of whole pots.
import ../art/drawings { Placed }
import ../art/glazes { Glaze }
import ../rules/molds { Grade, Mold, worst_grade }
import ../rules/products { Product }
import ../rules/shapes { Shape }

// Each shape is defined once here, and every picture on the page refers to it.
pub view Definitions() {
  <svg class="definitions" aria-hidden="true">
    <defs>
      <filter id="soft" x="-30%" y="-60%" width="160%" height="220%">
        <feGaussianBlur stdDeviation="0.9"/>
      </filter>
      <filter id="blurred" x="-30%" y="-60%" width="160%" height="220%">
        <feGaussianBlur stdDeviation="2"/>
      </filter>
      for shape in Shape.all {
        <path id="outline-{shape.name}" d={drawings.strip(shape, -1.0, 1.0)}/>
        <path
          id="lines-{shape.name}"
          d={drawings.detail(shape)}
          fill="none"
          stroke-linecap="round"
          stroke-linejoin="round"
        />
        <g id="shading-{shape.name}">
          <use
            href="#outline-{shape.name}"
            fill="none"
            stroke="#1d1410"
            stroke-opacity="0.5"
            stroke-linejoin="round"
          />
          <path d={drawings.strip(shape, 0.2, 1.0)} fill="#140a28" fill-opacity="0.1"/>
          <path d={drawings.strip(shape, 0.66, 1.0)} fill="#140a28" fill-opacity="0.14"/>
          <path d={drawings.strip(shape, -0.76, -0.4)} fill="#fff" fill-opacity="0.17"/>
        </g>
      }
    </defs>
  </svg>
}

pub view Part(shape: Shape, grade: Grade) {
  <g class="part {shape.name}-part {grade.name}">
    <use href="#outline-{shape.name}" fill="currentColor"/>
    <use class="detail" href="#lines-{shape.name}"/>
    <use class="shading" href="#shading-{shape.name}"/>
  </g>
}

// The grade to draw each part at. A part that isn't listed is crisp.
pub type PartGrades = List<(Shape, Grade)>

pub fn grades_of(product: Product, molds: [Mold]) -> PartGrades {
  product.parts().map(shape => (shape, worst_grade(molds, shape)))
}

fn grade_in(grades: PartGrades, shape: Shape) -> Grade {
  var worst = Grade.crisp
  for (part, grade) in grades {
    if part == shape { worst = worst.or_worse(grade) }
  }

  worst
}

// A square frame, with the pot standing on its bottom edge. Small pots are left smaller.
fn frame(parts: [Placed]) -> Text {
  extent = drawings.extent(parts)
  side = max(max(extent.width(), extent.height()), 118.0) + 6.0
  [extent.center().x - side / 2.0, 1.0 - side, side, side].map(it => it.to_fixed(1)).join(" ")
}

pub view Pot(product: Product, grades: PartGrades = [], glaze: Glaze? = none, gap: F64 = 0.0) {
  live color = (glaze else glazes.for_shape(product.body)).color
  live parts = drawings.arrange(product, gap)

  <svg class="pot" style.color={@color} viewBox={frame(@parts)} aria-hidden="true">
    for at, part in @parts key at {
      <g transform={part.transform()}>
        <Part shape={part.shape} grade={grade_in(grades, part.shape)}/>
      </g>
    }
  </svg>
}

// A few of these products, picked evenly so that they show their range.
pub fn selection(products: [Product], most: Int) -> List<Product> {
  claim if most >= products.size { result == products }

  count = min(most, products.size)
  List.filled_by(count, at => products[at * products.size / count])
}

pub view PotRow(products: [Product], molds: [Mold], most: Int) {
  <div class="pot-row" style.grid-template-columns="repeat({most}, 1fr)">
    for product in selection(products, most) key product {
      <Pot product={product} grades={grades_of(product, molds)}/>
    }
  </div>
}

pub view Silhouette(product: Product) {
  live parts = drawings.arrange(product, 0.0)

  <svg class="pot" viewBox={frame(@parts)} fill="currentColor" aria-hidden="true">
    for at, part in @parts key at {
      <use href="#outline-{part.shape.name}" transform={part.transform()}/>
    }
  </svg>
}

// Moves a part to the middle of a picture, and scales it to fit in `size`.
pub fn centered(shape: Shape, size: F64) -> Text {
  bounds = drawings.bounds(shape)
  scale = size / max(max(bounds.width(), bounds.height()), 52.0)
  "scale({scale.to_fixed(2)}) translate({(-bounds.center().x).to_fixed(1)} {bounds.center().y.to_fixed(1)})"
}

pub view PartPicture(shape: Shape, grade: Grade = :crisp) {
  <svg
    class="pot"
    style.color={glazes.for_shape(shape).color}
    viewBox="-50 -50 100 100"
    aria-hidden="true"
  >
    <g transform={centered(shape, 94.0)}><Part shape={shape} grade={grade}/></g>
  </svg>
}
