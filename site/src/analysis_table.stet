// A table with a column for each component, which lists either materials or one material's batches.
import fields
import messages
import extra/data_table
import ../../share/components { Component, Percentages }
import ./makeup { MakeupBar, component_name, figure }

table Say | text: Literal? {
  makeup  | `Makeup`
}

Say is translated

pub data AnalysisRow { id: Text, name: Text, analysis: Percentages }
pub AnalysisRow is fields.Fields

// `heading` is over the first column, and `name` draws that column's cells.
pub view AnalysisTable(
  rows: List<AnalysisRow>,
  label: Str,
  heading: Str,
  sort: Str = "",
  name: view(AnalysisRow),
) {
  live columns = columns_under(heading)
  live table = data_table.table(rows, row => row.id, @columns, default_sort: sort)

  <data_table.Table table={@table} label={label}>
    view cell(row, field) {
      if Component.all.first_where(component => field_of(component) == field) is some(component) {
        {figure(row.analysis.get(component))}
      } else if field == "name" {
        name(row)
      } else {
        <MakeupBar makeup={row.analysis}/>
      }
    }
  </data_table.Table>
  if @table.page_count > 1 { <data_table.Footer table={@table}/> }
}

fn field_of(component: Component) -> Text { "analysis.{component.name}" }

fn columns_under(heading: Str) -> List<data_table.Column> {
  var columns: List<data_table.Column> = [data_table.column("name", heading, cell_class: "wrap")]
  for component in Component.all {
    columns.push(data_table.column(field_of(component), "{component_name(component)} %"))
  }

  columns.push(data_table.column("bar", say(:makeup), cell_class: "wide-only", has_data: false))
  columns
}
