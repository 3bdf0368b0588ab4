// Every material, with the makeup of the batch that's in use.
import fields
import icons { Icon }
import messages
import extra/data_table { column }
import ../../share/components { Percentages }
import ../../share/material { Material }
import ../../src/account
import ../../src/materials
import ../../src/tolerance
import ./analysis_columns { AnalysisCell, analysis_columns }
import ./layout { Heading, Shell }
import ./makeup { Figures }

table Say       | text: Literal? {
  title         | `Materials`
  about         | `The makeup of the batch that's in use now, by dry weight.`
  add           | `Add a material`
  material      | `Material`
  retired       | `Retired`
  limits        | `Tolerance`
  about_limits  | `An approval holds only while every component is within this many percentage points of the tile that was tested.`
  change_limits | `Change the tolerance`
  empty         | `No materials have been recorded yet.`
}

Say is translated

view MaterialsScreen() at "/materials" in Shell {
  live me = await Server.account.me()
  live stock = await Server.materials.list()
  live limits = await Server.tolerance.current()

  <Heading title={say(:title)} about={say(:about)}>
    if @me.is_keeper {
      <a class="button primary" href="/materials/new"><Icon name={icons.plus}/>{say(:add)}</a>
    }
  </Heading>
  if @stock.is_empty() {
    <p class="empty">{say(:empty)}</p>
  } else {
    <MaterialTable stock={@stock}/>
  }
  <section>
    <header>
      <hgroup><h2>{say(:limits)}</h2><p>{say(:about_limits)}</p></hgroup>
      if @me.is_keeper {
        <a class="button" href="/materials/tolerance">{say(:change_limits)}</a>
      }
    </header>
    <Figures of={@limits} sign="±"/>
  </section>
}

data Row { id: Text, name: Text, analysis: Percentages, is_retired: Bool }
Row is fields.Fields

view MaterialTable(stock: List<Material>) {
  live rows = stock.map(it => Row {
    id: it.id,
    name: it.name,
    analysis: it.current().analysis,
    is_retired: it.is_retired,
  })

  live columns = [column("name", say(:material), cell_class: "wrap")] + analysis_columns()
  live table = data_table.table(@rows, row => row.name, @columns, default_sort: "name")

  <data_table.Table table={@table} label={say(:title)}>
    view cell(row, field) {
      if field == "name" {
        <div class="row">
          <a class="row-link" href="/materials/{row.id}">{row.name}</a>
          if row.is_retired { <span class="badge">" {say(:retired)}"</span> }
        </div>
      } else {
        <AnalysisCell analysis={row.analysis} field={field}/>
      }
    }
  </data_table.Table>
  if @table.page_count > 1 { <data_table.Footer table={@table}/> }
}
