// The phrases that several views share.
import ../rules/products { Product }

pub fn dollars(amount: Int) -> Text { "${amount.with_commas()}" }

// Names every part but the body, which is already in the product's title.
pub fn fittings(product: Product) -> Text {
  parts = [product.top, product.spout, product.handle, some(product.foot)]
  parts.filter_map(part => part?.word).join(" · ")
}
