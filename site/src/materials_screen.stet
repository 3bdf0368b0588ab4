// Every material, with the makeup of the batch that's in use.
import icons { Icon }
import messages
import ../../src/account
import ../../src/materials
import ../../src/tolerance
import ./analysis_table { AnalysisRow, AnalysisTable }
import ./layout { Heading, Shell }
import ./makeup { Figures }

table Say       | text: Literal? {
  title         | `Materials`
  about         | `The makeup of the batch that's in use now, by dry weight.`
  add           | `Add a material`
  material      | `Material`
  retired       | `Retired`
  limits        | `Tolerance`
  about_limits  | `An approval holds only while every component is within this many percentage points of the tile that was tested.`
  change_limits | `Change the tolerance`
  empty         | `No materials have been recorded yet.`
}

Say is translated

view MaterialsScreen() at "/materials" in Shell {
  live me = await Server.account.me()
  live stock = await Server.materials.list()
  live limits = await Server.tolerance.current()
  live rows = @stock.map(it => AnalysisRow {
    name: it.name,
    analysis: it.current().analysis,
    badge: if it.is_retired { say(:retired) } else { none },
    material_id: it.id,
  })

  <Heading title={say(:title)} about={say(:about)}>
    if @me.is_keeper {
      <a class="button primary" href="/materials/new"><Icon name={icons.plus}/>{say(:add)}</a>
    }
  </Heading>
  if @rows.is_empty() {
    <p class="empty">{say(:empty)}</p>
  } else {
    <AnalysisTable rows={@rows} label={say(:title)} heading={say(:material)} sort="name"/>
  }
  <section>
    <header>
      <hgroup><h2>{say(:limits)}</h2><p>{say(:about_limits)}</p></hgroup>
      if @me.is_keeper {
        <a class="button" href="/materials/tolerance">{say(:change_limits)}</a>
      }
    </header>
    <Figures of={@limits} sign="±"/>
  </section>
}
