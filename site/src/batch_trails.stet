// The buckets that were mixed from each batch of a material, newest batch first.
import fields
import messages
import extra/data_table { column }
import ../../share/standing { Standing }
import ../../src/batches { Trail }
import ./load_numbers { in_loads, listed }
import ./standings { StandingBadge }

table Say                            | text: Literal? {
  title                              | `Where each batch went`
  about                              | `Every potter's buckets, with the empty ones, since their pots may be waiting.`
  about_yours                        | `Only your own buckets are listed and counted, with the empty ones. The keeper sees everyone's.`
  batch(number: Int)                 | `Batch {number}`
  nothing                            | `No bucket in the book was mixed from this batch.`
  nothing_of_yours                   | `No bucket of yours in the book was mixed from this batch.`
  counts(total: Int, not_empty: Int) | `{total, plural, one {# bucket} other {# buckets}}, {not_empty} not empty.`
  buckets_of(number: Int)            | `Buckets from batch {number}`
  numbered(number: Int)              | `Bucket {number}`
  bucket                             | `Bucket`
  glaze                              | `Glaze`
  standing                           | `Standing`
  contents                           | `Contents`
  loads                              | `Loads`
  empty                              | `Empty`
  not_empty                          | `Not empty`
  no_loads                           | `None`
}

Say is translated

pub view BatchTrails(trails: List<Trail>, is_keeper: Bool) {
  <section>
    <hgroup>
      <h2>{say(:title)}</h2>
      <p>
        {say(if is_keeper { :about } else { :about_yours })}
      </p>
    </hgroup>
    for trail in trails.reversed() {
      <div class="stack trail">
        <hgroup>
          <h3>{say(:batch(trail.batch_number))}</h3>
          <p>{summary(trail, is_keeper)}</p>
        </hgroup>
        if not trail.buckets.is_empty() { <BucketTable trail={trail}/> }
      </div>
    }
  </section>
}

fn summary(trail: Trail, is_keeper: Bool) -> Text {
  if trail.buckets.is_empty() {
    return say(if is_keeper { :nothing } else { :nothing_of_yours })
  }

  counts = say(:counts(trail.buckets.size, trail.not_empty))
  "{counts} {in_loads(trail.loads)}"
}

data Row {
  number: Int,
  glaze_id: Text,
  glaze_name: Text,
  standing: Standing,
  is_empty: Bool,
  loads: List<Int>,
}

Row is fields.Fields

view BucketTable(trail: Trail) {
  live rows = trail.buckets.map(it => Row {
    number: it.number,
    glaze_id: it.glaze_id,
    glaze_name: it.glaze_name,
    standing: it.standing,
    is_empty: it.is_empty,
    loads: it.loads,
  })

  live columns = [
    column("number", say(:bucket), sortable: false, has_data: false),
    column("glaze_name", say(:glaze), sortable: false, cell_class: "wrap"),
    column("standing", say(:standing), sortable: false, cell_class: "card-top"),
    column("is_empty", say(:contents), sortable: false, has_data: false),
    column("loads", say(:loads), sortable: false, cell_class: "wrap", has_data: false),
  ]
  live table = data_table.table(@rows, row => "{row.number}", @columns)
  live label = say(:buckets_of(trail.batch_number))

  <data_table.Table table={@table} label={@label}>
    view cell(row, field) {
      match field {
        "number" => "{say(:numbered(row.number))}"
        "glaze_name" => <a href="/glazes/{row.glaze_id}">{row.glaze_name}</a>
        "standing" => <StandingBadge standing={row.standing}/>
        "is_empty" => "{say(if row.is_empty { :empty } else { :not_empty })}"
        else => "{if row.loads.is_empty() { say(:no_loads) } else { listed(row.loads) }}"
      }
    }
  </data_table.Table>
  if @table.page_count > 1 { <data_table.Footer table={@table} label={@label}/> }
}
