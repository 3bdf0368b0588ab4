// What's different between a tile's mix and today's, which explains why a makeup has moved.
import messages
import ../../share/material { Material, material_name }
import ../../share/mix { Mix }
import ./makeup { in_grams }

table Say                                     | text: Literal? {
  new_batch(name: Text, was: Int, now: Int)   | `{name} went from batch {was} to batch {now}.`
  reweighed(name: Text, was: Text, now: Text) | `{name} went from {was} to {now}.`
  added(name: Text)                           | `{name} was added.`
  removed(name: Text)                         | `{name} was taken out.`
}

Say is translated

// Nothing is drawn if there are none.
pub view Changes(title: Str, tested: Mix, today: Mix, stock: List<Material>) {
  live changes = changes_between(tested, today, stock)

  if @changes.is_empty() { return }

  <div class="changes">
    <p>{title}</p>
    <ul>
      for i, change in @changes key i { <li>{say(change)}</li> }
    </ul>
  </div>
}

fn changes_between(tested: Mix, today: Mix, stock: [Material]) -> List<Say> {
  var changes = List<Say>()
  for now in today {
    name = material_name(stock, now.material_id)
    was = tested.first_where(it => it.material_id == now.material_id) else {
      changes.push(:added(name))
      continue
    }

    if was.batch_number != now.batch_number {
      changes.push(:new_batch(name, was.batch_number, now.batch_number))
    }

    if was.grams != now.grams {
      changes.push(:reweighed(name, in_grams(was.grams), in_grams(now.grams)))
    }
  }

  gone = tested.filter(was => today.all(now => now.material_id != was.material_id))
  for was in gone {
    changes.push(:removed(material_name(stock, was.material_id)))
  }

  changes
}
