// What was in a tile or a bucket.
import messages
import ../../share/material { Material, material_name }
import ../../share/mix { BatchKey, Mix }
import ./makeup { in_grams }

table Say                                       | text: Literal? {
  portion(name: Text, batch: Int, weight: Text) | `{name}, batch {batch}: {weight}`
  marked(name: Text, number: Int)               | `Batch {number} of {name} is marked as mistyped.`
}

Say is translated

// A line for each material, with its batch and its weight.
pub view Portions(of: Mix, stock: List<Material>) {
  for portion in of key portion.material_id {
    name = material_name(stock, portion.material_id)
    <div>{say(:portion(name, portion.batch_number, in_grams(portion.grams)))}</div>
  }
}

// A warning for each of its batches that's marked as mistyped.
pub view MarkedBatches(of: Mix, marks: List<BatchKey>, stock: List<Material>) {
  for portion in of.filter(it => it.is_marked(marks)) key portion.material_id {
    <p class="warning mistyped">
      {say(:marked(material_name(stock, portion.material_id), portion.batch_number))}
    </p>
  }
}
