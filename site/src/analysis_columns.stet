// The columns that the table of materials and the table of batches share: one for each component,
// and a drawing of the makeup. Each table's row has them in a field that's named `analysis`.
import messages
import extra/data_table { Column, column }
import ../../share/components { Component, Percentages }
import ./makeup { MakeupBar, component_name, figure }

table Say | text: Literal? {
  makeup  | `Makeup`
}

Say is translated

pub fn analysis_columns() -> List<Column> {
  figures = Component.all.map(it => column(field_of(it), "{component_name(it)} %"))
  figures + [column("bar", say(:makeup), cell_class: "wide-only", has_data: false)]
}

pub view AnalysisCell(analysis: Percentages, field: Text) {
  if Component.all.first_where(component => field_of(component) == field) is some(component) {
    {figure(analysis.get(component))}
  } else {
    <MakeupBar makeup={analysis}/>
  }
}

fn field_of(component: Component) -> Text { "analysis.{component.name}" }
