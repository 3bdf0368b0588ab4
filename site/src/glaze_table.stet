// A table of glazes that the user may open, under a heading. Nothing is drawn if there are none.
import fields
import messages
import extra/data_table { column }
import extra/text_order
import ../../share/standing { Standing }
import ../../src/glazes { Summary }
import ./standings { ForToday, StandingBadge, standing_name }

table Say  | text: Literal? {
  glaze    | `Glaze`
  potter   | `Potter`
  standing | `Standing`
}

Say is translated

data Row { id: Text, name: Text, potter: Text, standing: Standing }
Row is fields.Fields

// The table keeps this order within a standing. If it sorted by both, its headers would show ranks.
fn rows_by_name(summaries: [Summary]) -> List<Row> {
  var rows =
    summaries.map(it => Row { id: it.id, name: it.name, potter: it.potter, standing: it.standing })
  text_order.sort_by(edit rows, row => row.name)
  rows
}

// Without these, the search would go by the standings' names in the code.
fn standing_labels() -> List<data_table.FilterOption> {
  Standing.all.map(it => data_table.FilterOption { value: it.name, label: standing_name(it) })
}

pub view GlazeTable(title: Str, summaries: List<Summary>) {
  live rows = rows_by_name(summaries)
  live columns = [
    column("name", say(:glaze), cell_class: "wrap"),
    column("potter", say(:potter), cell_class: "wrap"),
    column("standing", say(:standing), options: standing_labels(), cell_class: "card-top"),
  ]
  live table = data_table.table(@rows, row => row.id, @columns, default_sort: "standing")

  if summaries.is_empty() { return }

  <section>
    <header>
      <hgroup><h2>{title}</h2><ForToday/></hgroup>
      if summaries.size > 10 or not @table.shown_query.search.is_empty() {
        <div class="search"><data_table.Search table={@table}/></div>
      }
    </header>
    <data_table.Table table={@table} label={title}>
      view cell(row, field) {
        match field {
          "name" => <a class="row-link" href="/glazes/{row.id}">{row.name}</a>
          "standing" => <StandingBadge standing={row.standing}/>
          else => "{row.potter}"
        }
      }
    </data_table.Table>
    if @table.page_count > 1 { <data_table.Footer table={@table}/> }
  </section>
}
