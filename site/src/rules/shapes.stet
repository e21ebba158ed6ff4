// The shapes that the mold maker sells, and the joints by which they fit together.
import json { Json }

pub table Role | plural: Str {
  body         | "Bodies"
  foot         | "Feet"
  spout        | "Spouts"
  lid          | "Lids"
  handle       | "Handles"
  neck         | "Necks"
}

pub table Joint | label: Str {
  narrow        | "narrow mouth"
  wide          | "wide mouth"
  slim          | "slim base"
  broad         | "broad base"
  low           | "low spout"
  high          | "high spout"
  short         | "short grip"
  long          | "long grip"
}

// A body has a joint at its mouth, its base and each side. Every other part has just one.
// `worth` is what the part adds to the price of a piece, and `price` is what its first mold costs.
pub table Shape | word: Str   | role: Role | joints: [Joint]                | worth: Int | price: Int {
  melon         | "Melon"     | :body      | [:narrow, :slim, :low, :short] | 4          | 80
  onion         | "Onion"     | :body      | [:narrow, :slim, :low, :short] | 6          | 120
  tulip         | "Tulip"     | :body      | [:wide, :slim, :low, :short]   | 8          | 140
  basket        | "Basket"    | :body      | [:wide, :broad, :high, :short] | 9          | 180
  pear          | "Pear"      | :body      | [:narrow, :broad, :low, :long] | 11         | 280
  column        | "Column"    | :body      | [:wide, :broad, :high, :long]  | 13         | 400
  mermaid       | "Mermaid"   | :body      | [:narrow, :slim, :high, :long] | 15         | 560
  pineapple     | "Pineapple" | :body      | [:wide, :slim, :low, :long]    | 18         | 720
  ring          | "Ring"      | :foot      | [:slim]                        | 1          | 40
  plinth        | "Plinth"    | :foot      | [:broad]                       | 2          | 60
  pedestal      | "Pedestal"  | :foot      | [:slim]                        | 4          | 200
  bell          | "Bell"      | :foot      | [:broad]                       | 6          | 360
  swan          | "Swan"      | :spout     | [:low]                         | 3          | 60
  beak          | "Beak"      | :spout     | [:high]                        | 3          | 80
  bamboo        | "Bamboo"    | :spout     | [:low]                         | 5          | 160
  serpent       | "Serpent"   | :spout     | [:high]                        | 8          | 400
  button        | "Button"    | :lid       | [:narrow]                      | 2          | 40
  dome          | "Dome"      | :lid       | [:wide]                        | 3          | 80
  spire         | "Spire"     | :lid       | [:narrow]                      | 4          | 140
  pagoda        | "Pagoda"    | :lid       | [:wide]                        | 7          | 360
  ear           | "Ear"       | :handle    | [:short]                       | 2          | 40
  rope          | "Rope"      | :handle    | [:short]                       | 3          | 100
  bow           | "Bow"       | :handle    | [:long]                        | 3          | 120
  scroll        | "Scroll"    | :handle    | [:long]                        | 7          | 440
  trumpet       | "Trumpet"   | :neck      | [:narrow]                      | 3          | 60
  collar        | "Collar"    | :neck      | [:wide]                        | 4          | 100
  garlic        | "Garlic"    | :neck      | [:narrow]                      | 6          | 240
  lotus         | "Lotus"     | :neck      | [:wide]                        | 8          | 400
}

pub Shape is Json

pub fn Shape.title(self) -> Text { "{@word} {@role.name}" }

// Whether this part can be joined to that body.
pub fn Shape.fits(self, body: Shape) -> Bool {
  @role != :body and body.role == :body and @joints.all(joint => body.joints.has(joint))
}

// Whether any of the others can be joined to this shape by that joint.
pub fn Shape.has_match(self, joint: Joint, others: [Shape]) -> Bool {
  others.any(other => other.joints.has(joint) and (@fits(other) or other.fits(self)))
}

expect Shape.button.fits(:melon) and not Shape.dome.fits(:melon)
expect not Shape.onion.fits(:melon) and not Shape.button.fits(:trumpet)

test "every body has a choice of two parts for each place" {
  for body in Shape.all.filter(shape => shape.role == :body) {
    for role in Role.all.filter(role => role != :body) {
      expect Shape.all.count(shape => shape.role == role and shape.fits(body)) == 2
    }
  }
}
