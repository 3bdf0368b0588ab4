// Names each batch in a tile or a bucket that's marked as mistyped.
import messages
import ../../share/material { Material, material_name }
import ../../share/mix { BatchKey, Mix }

table Say                         | text: Literal? {
  marked(name: Text, number: Int) | `Batch {number} of {name} is marked as mistyped.`
}

Say is translated

// Nothing is drawn if there are none.
pub view MarkedBatches(of: Mix, marks: List<BatchKey>, stock: List<Material>) {
  for portion in of.filter(it => it.is_marked(marks)) key portion.material_id {
    <p class="warning mistyped">
      {say(:marked(material_name(stock, portion.material_id), portion.batch_number))}
    </p>
  }
}
