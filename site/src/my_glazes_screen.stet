// A potter's own glazes.
import icons { Icon }
import locale
import messages
import ../../share/mix { makeup_of }
import ../../src/glazes { Sheet }
import ./layout { Heading, Shell }
import ./makeup { MakeupBar }
import ./standings { ForToday, Jar, StandingBadge }

table Say              | text: Literal? {
  title                | `My glazes`
  about                | `Only you and the keeper can open these. Neighbors see just a name and a standing, and each bucket's number, standing and loads.`
  add                  | `New glaze`
  empty                | `Write down your first recipe, and the book will work out its makeup.`
  waiting(number: Int) | `Tile {number} is waiting to be fired`
}

Say is translated

view MyGlazesScreen() at "/glazes" in Shell {
  live sheets = await Server.glazes.mine()
  live in_order = most_urgent_first(@sheets)

  <Heading title={say(:title)} about={say(:about)}>
    <a class="button primary" href="/glazes/new"><Icon name={icons.plus}/>{say(:add)}</a>
  </Heading>
  if @sheets.is_empty() { <p class="empty">{say(:empty)}</p> } else { <ForToday/> }
  <ul class="jars roomy">
    for sheet in @in_order { <GlazeCard sheet={sheet}/> }
  </ul>
}

fn most_urgent_first(sheets: List<Sheet>) -> List<Sheet> {
  var sorted = copy sheets
  locale.sort_by(edit sorted, sheet => sheet.written.name)
  sorted.sorted_by(sheet => Int(sheet.standing))
}

view GlazeCard(sheet: Sheet) {
  <li class="is-{sheet.standing.name}">
    <Jar standing={sheet.standing}/>
    <div class="stack">
      <a class="name covering" href="/glazes/{sheet.id}">{sheet.written.name}</a>
      <div class="row">
        <StandingBadge standing={sheet.standing}/>
        if sheet.tile is some(tile) { <small class="muted">{say(:waiting(tile.number))}</small> }
      </div>
      <MakeupBar makeup={makeup_of(sheet.mix)}/>
    </div>
  </li>
}
