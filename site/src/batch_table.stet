// A material's batches, newest first, with the marks that a keeper sets here.
import fields
import locale
import messages
import extra/data_table { column }
import ../../share/components { Percentages }
import ../../share/material { Batch, Material }
import ../../share/village_time { village_date }
import ./analysis_columns { AnalysisCell, analysis_columns }
import ./mark_button { MarkButton }

table Say               | text: Literal? {
  batches               | `Batches`
  batch                 | `Batch`
  numbered(number: Int) | `Batch {number}`
  in_use                | `In use`
  marked                | `Mistyped`
}

Say is translated

// `origin` is the day that it was recorded, and where it came from.
data Row {
  number: Int,
  name: Text,
  origin: Text,
  analysis: Percentages,
  is_in_use: Bool,
  is_marked: Bool,
}

Row is fields.Fields

pub view BatchTable(stocked: Material, marked_numbers: List<Int>, is_keeper: Bool) {
  live rows = rows_for(stocked.batches, marked_numbers)
  live columns = [column("name", say(:batch), cell_class: "wrap")] + analysis_columns()
  live table = data_table.table(@rows, row => row.name, @columns)

  <data_table.Table table={@table} label={say(:batches)}>
    view cell(row, field) {
      if field == "name" {
        <BatchName row={row}/>
        if is_keeper {
          <MarkButton material_id={stocked.id} number={row.number} is_marked={row.is_marked}/>
        }
      } else {
        <AnalysisCell analysis={row.analysis} field={field}/>
      }
    }
  </data_table.Table>
  if @table.page_count > 1 { <data_table.Footer table={@table}/> }
}

view BatchName(row: Row) {
  <div class="row">
    "{row.name}"
    if row.is_in_use { <span class="badge">" {say(:in_use)}"</span> }
    if row.is_marked { <span class="badge danger mistyped">" {say(:marked)}"</span> }
  </div>
  <small class="aside">" {row.origin}"</small>
}

fn rows_for(batches: [Batch], marked_numbers: [Int]) -> List<Row> {
  var rows = List<Row>()
  for i, batch in reverse batches {
    (number, day) = (i + 1, locale.date(village_date(batch.recorded_at)))
    rows.push(Row {
      number,
      name: say(:numbered(number)),
      origin: if batch.source.is_blank() { day } else { "{day} · {batch.source}" },
      analysis: batch.analysis,
      is_in_use: number == batches.size,
      is_marked: marked_numbers.has(number),
    })
  }

  rows
}
