// Glazes are only for show. The catalog has one for each body, and each buyer has a favorite.
import ../rules/orders { Buyer }
import ../rules/shapes { Shape }

pub table Glaze | color: Literal {
  bare_clay     | "#b9693f"
  celadon       | "#4f9481"
  cobalt        | "#4a6fb5"
  rose          | "#cc5d62"
  honey         | "#c4882d"
  olive         | "#7d9238"
  slate         | "#4b5266"
  peacock       | "#1f8ca3"
  plum          | "#86508f"
}

pub table for_shape(shape: Shape) -> Glaze {
  :melon     => :celadon
  :onion     => :cobalt
  :tulip     => :rose
  :basket    => :honey
  :pear      => :olive
  :column    => :slate
  :mermaid   => :peacock
  :pineapple => :plum
  else       => :bare_clay
}

pub table for_buyer(buyer: Buyer) -> Glaze {
  :tea_room   => :celadon
  :canteen    => :slate
  :grocer     => :honey
  :florist    => :olive
  :apothecary => :cobalt
  :fairground => :rose
  :hotel      => :plum
  :emporium   => :peacock
}
