// The keeper's desk: the tiles that are waiting, and whose glazes stand where.
import locale
import messages
import ../../share/village_time { village_date }
import ../../src/glazes
import ./glaze_table { GlazeTable }
import ./layout { Heading, KeepersOnly }
import ./standings { Jar }
import ./verdict_forms { JudgeButton, TileWarning }

table Say                                    | text: Literal? {
  title                                      | `Test firings`
  about                                      | `These tiles are waiting for your verdict, oldest first.`
  empty                                      | `No tiles are waiting.`
  tile(number: Int, potter: Text, day: Text) | `Tile {number}, handed in by {potter} on {day}`
  every_glaze                                | `Every glaze`
}

Say is translated

view FiringsScreen() at "/firings" in KeepersOnly {
  live waiting = await Server.glazes.waiting()
  live summaries = await Server.glazes.summaries(none)

  <Heading title={say(:title)} about={say(:about)}/>
  if @waiting.is_empty() { <p class="empty">{say(:empty)}</p> }
  <ul class="list tiles">
    for sheet in @waiting {
      tile = sheet.tile else continue
      <li>
        <Jar standing={sheet.standing}/>
        <div>
          <a class="name" href="/glazes/{sheet.id}">{sheet.written.name}</a>
          <small>
            {say(:tile(tile.number, sheet.potter, locale.date(village_date(tile.handed_in_at))))}
          </small>
          <TileWarning sheet={sheet} tile={tile}/>
        </div>
        <JudgeButton sheet={sheet} tile={tile}/>
      </li>
    }
  </ul>
  <GlazeTable title={say(:every_glaze)} summaries={@summaries}/>
}
