// A table with a column for each component, which lists either materials or one material's batches.
import fields
import messages
import extra/data_table
import ../../share/components { Component, Percentages }
import ./makeup { MakeupBar, component_name, figure }
import ./mark_button { MarkButton }

table Say  | text: Literal? {
  makeup   | `Makeup`
  mistyped | `Mistyped`
}

Say is translated

// `badge` goes beside the name, and `remark` under it. A material's row links to its page.
pub data AnalysisRow {
  name: Text,
  analysis: Percentages,
  badge: Text?,
  remark: Text? = none,
  material_id: Text? = none,
  batch_number: Int? = none,
  is_marked: Bool = false,
}

pub AnalysisRow is fields.Fields

// `heading` is over the first column. `may_mark` is the material's id, if the rows are its batches
// and the user may mark them.
pub view AnalysisTable(
  rows: List<AnalysisRow>,
  label: Str,
  heading: Str,
  sort: Str = "",
  may_mark: Text? = none,
) {
  live columns = columns_under(heading)
  live table = data_table.table(rows, row => row.name, @columns, default_sort: sort)

  <data_table.Table table={@table} label={label}>
    view cell(row, field) {
      if Component.all.first_where(component => field_of(component) == field) is some(component) {
        {figure(row.analysis.get(component))}
      } else if field == "name" {
        <RowName row={row}/>
        if may_mark is some(id) and row.batch_number is some(number) {
          <MarkButton material_id={id} number={number} is_marked={row.is_marked}/>
        }
      } else {
        <MakeupBar makeup={row.analysis}/>
      }
    }
  </data_table.Table>
  if @table.page_count > 1 { <data_table.Footer table={@table}/> }
}

view RowName(row: AnalysisRow) {
  <div class="row">
    if row.material_id is some(id) {
      <a class="row-link" href="/materials/{id}">{row.name}</a>
    } else {
      "{row.name}"
    }
    if row.badge is some(badge) { <span class="badge">" {badge}"</span> }
    if row.is_marked {
      <span class="badge danger mistyped">" {say(:mistyped)}"</span>
    }
  </div>
  if row.remark is some(remark) { <small class="aside">" {remark}"</small> }
}

fn field_of(component: Component) -> Text { "analysis.{component.name}" }

fn columns_under(heading: Str) -> List<data_table.Column> {
  var columns: List<data_table.Column> = [data_table.column("name", heading, cell_class: "wrap")]
  for component in Component.all {
    columns.push(data_table.column(field_of(component), "{component_name(component)} %"))
  }

  columns.push(data_table.column("bar", say(:makeup), cell_class: "wide-only", has_data: false))
  columns
}
