// Where a potter records a bucket. It's a button that opens a form.
import icons { Icon }
import locale
import messages
import widgets/dialog
import widgets/toasts
import ../../share/bucket { bucket_standing }
import ../../share/material { Batch, Material, material_name }
import ../../share/mix { Mix, Portion }
import ../../share/village_time { village_date }
import ../../src/buckets { Line }
import ../../src/glazes { Sheet }
import ./makeup { in_grams }
import ./portions { MarkedBatches }
import ./standings { StandingBadge, grounds_of }

table Say                       | text: Literal? {
  record                        | `Record a bucket`
  about                         | `Pick the batch of each material that went into it. What's in a bucket can't be changed later.`
  batch_of(name: Text)          | `Batch of {name}`
  batch(number: Int, day: Text) | `Batch {number}, of {day}`
  outlook                       | `Its standing would be:`
  save                          | `Save the bucket`
  saved(number: Int)            | `This is bucket {number}. Write that on it.`
  cancel                        | `Cancel`
}

Say is translated

pub view RecordBucketButton(sheet: Sheet, stock: List<Material>) {
  var is_open = false

  <button on.click={@is_open = true}><Icon name={icons.plus}/>{say(:record)}</button>
  if @is_open {
    <BucketForm key={sheet.id} sheet={sheet} stock={stock} on.close={@is_open = false}/>
  }
}

view BucketForm(sheet: Sheet, stock: List<Material>, on.close) {
  // These don't follow the sheet, or a batch that came now would be put down as in the bucket.
  var lines = sheet.mix.map(it => Line {
    material_id: it.material_id,
    grams: it.grams,
    batch_number: it.batch_number,
  })

  live picked = picked_mix(stock, @lines)

  <dialog.Dialog aria-label={say(:record)} on.close={on.close()}>
    <form
      class="bucket-form"
      data-never-store=""
      on.submit={
        number = await Server.buckets.record(sheet.id, @lines)
        toasts.show(say(:saved(number)), kind: :success)
        on.close()
      }
    >
      <hgroup><h2>{say(:record)}</h2><p>{say(:about)}</p></hgroup>
      for i, line in @lines key line.material_id {
        name = material_name(stock, line.material_id)
        batches = stock.first_where(it => it.id == line.material_id)?.batches else []
        <label>
          <span>"{name}, {in_grams(line.grams)}"</span>
          <select aria-label={say(:batch_of(name))} value={edit @lines[i].batch_number}>
            for at, batch in reverse batches key at {
              <option value="{at + 1}">{batch_label(at + 1, batch)}</option>
            }
          </select>
        </label>
      }
      if @picked is some(picked) {
        <MarkedBatches of={picked} marks={sheet.marks} stock={stock}/>
        <p class="bucket-outlook" role="status">
          "{say(:outlook)} "
          <StandingBadge standing={bucket_standing(picked, grounds_of(sheet))}/>
        </p>
      }
      <footer>
        <button type="button" on.click={on.close()}>{say(:cancel)}</button>
        <button class="primary" disabled={@picked is none}>{say(:save)}</button>
      </footer>
    </form>
  </dialog.Dialog>
}

fn batch_label(number: Int, batch: Batch) -> Text {
  label = say(:batch(number, locale.date(village_date(batch.recorded_at))))
  if batch.source.is_blank() { label } else { "{label} · {batch.source}" }
}

// A page may hear of a mix just before it hears of a new batch in it, which gives none.
fn picked_mix(stock: [Material], lines: [Line]) -> Mix? {
  var portions = List<Portion>()
  for line in lines {
    stocked = try stock.first_where(it => it.id == line.material_id)
    portions.push(try stocked.weigh_out_batch(line.batch_number, line.grams))
  }

  Mix.of(portions)
}
