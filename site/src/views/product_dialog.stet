// One product, drawn large, which can be pulled apart into its castings.
import ../rules/molds { Mold, worst_grade }
import ../rules/products { Product }
import ./pot { PartPicture, Pot, grades_of }
import ./sheet { Sheet }
import ./words

pub view ProductDialog(product: Product, molds: [Mold], on.close) {
  var is_apart = false

  <Sheet title={product.title()} on.close={on.close()}>
    <div class="details">
      <div class="stage">
        <Pot
          product={product}
          grades={grades_of(product, molds)}
          gap={if @is_apart { 12.0 } else { 0.0 }}
        />
        <label>
          <input type="checkbox" role="switch" checked={edit @is_apart}/>"Pull it apart"
        </label>
      </div>
      <ul class="bare parts">
        for at, part in product.parts() key at {
          grade = worst_grade(molds, part)
          <li>
            <PartPicture shape={part} grade={grade}/>
            <span>
              "{part.title()} "
              <small>
                if part.role != :body { "{part.joints[0].label}, " } "{grade.name} "
              </small>
            </span>
            <span>{words.dollars(part.worth)}</span>
          </li>
        }
        <li class="total">
          <span>"List price "</span><span>{words.dollars(product.list_price())}</span>
        </li>
      </ul>
    </div>
  </Sheet>
}
