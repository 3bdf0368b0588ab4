// A recipe's ingredients, which can be scaled to fill a bucket or a cup.
import fields
import messages
import extra/data_table { column }
import ../../share/material { Material, material_name }
import ../../share/mix { Grams, Mix, Tenths }
import ./makeup { in_grams }

table Say             | text: Literal? {
  label               | `Ingredients`
  material            | `Material`
  batch               | `Batch`
  grams               | `In the recipe`
  scaled              | `Weigh out`
  wanted              | `Grams to mix`
  total(weight: Text) | `As written, it makes {weight}.`
}

Say is translated

data Line { id: Text, name: Text, batch: Int, grams: Tenths, scaled: Tenths }
Line is fields.Fields

pub view WeighingTable(portions: Mix, stock: List<Material>) {
  var wanted: Grams? = none
  live total: Tenths = portions.sum(portion => portion.grams)
  live lines = lines_for(portions, stock, @wanted else @total)
  live columns = [
    column("name", say(:material), cell_class: "wrap"),
    column("batch", say(:batch)),
    column("grams", say(:grams)),
    column("scaled", say(:scaled), hidden: @wanted is none),
  ]
  live table = data_table.table(@lines, line => line.id, @columns)

  <data_table.Table table={@table} label={say(:label)} cards={false} class="weighing">
    view cell(line, field) {
      match field {
        "grams" => "{in_grams(line.grams)}"
        "scaled" => <strong>{in_grams(line.scaled)}</strong>
        else => "{@table.cell_text(line, field)}"
      }
    }
  </data_table.Table>
  <div class="row">
    <p class="muted">{say(:total(in_grams(@total)))}</p>
    <label class="scale end">
      {say(:wanted)} <input inputmode="decimal" value={edit @wanted}/>
    </label>
  </div>
}

fn lines_for(portions: Mix, stock: [Material], total: Tenths) -> List<Line> {
  shares = total.split_by_weights(portions.map(portion => portion.grams.units))
    else panic("every weight is above zero")
  List.filled_by(portions.size, i => Line {
    id: portions[i].material_id,
    name: material_name(stock, portions[i].material_id),
    batch: portions[i].batch_number,
    grams: portions[i].grams,
    scaled: shares[i],
  })
}
