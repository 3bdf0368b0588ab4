// Every load that has gone in the kiln, newest first.
import fields
import icons { Icon }
import locale
import messages
import time
import extra/data_table { column }
import ../../src/account
import ../../src/loads
import ./layout { Heading, Shell }

table Say               | text: Literal? {
  title                 | `Kiln loads`
  about                 | `The buckets that each firing's pots were dipped in, newest first.`
  record                | `Record a load`
  empty                 | `No loads have been recorded yet.`
  numbered(number: Int) | `Load {number}`
  load                  | `Load`
  day                   | `Day`
  keeper                | `Keeper`
  buckets               | `Buckets`
}

Say is translated

// `buckets` has each one's number and its glaze's name.
data Row { number: Int, date: time.Date, keeper: Text, buckets: List<Text> }
Row is fields.Fields

view LoadsScreen() at "/loads" in Shell {
  live me = await Server.account.me()
  live saved = await Server.loads.list()
  live rows = @saved.map(load => Row {
    number: load.number,
    date: load.date,
    keeper: load.keeper,
    buckets: load.lines.map(line => "{line.bucket} · {line.glaze_name}"),
  })

  live columns = [
    column("number", say(:load), sortable: false, has_data: false),
    column("date", say(:day), sortable: false),
    column("keeper", say(:keeper), sortable: false, cell_class: "wrap"),
    column("buckets", say(:buckets), sortable: false, cell_class: "wrap", has_data: false),
  ]
  live table = data_table.table(@rows, row => "{row.number}", @columns)

  <Heading title={say(:title)} about={say(:about)}>
    if @me.is_keeper {
      <a class="button primary" href="/loads/new"><Icon name={icons.plus}/>{say(:record)}</a>
    }
  </Heading>
  if @rows.is_empty() {
    <p class="empty">{say(:empty)}</p>
  } else {
    <data_table.Table table={@table} label={say(:title)} class="loads">
      view cell(row, field) {
        match field {
          "number" => <strong>{say(:numbered(row.number))}</strong>
          "date" => "{locale.date(row.date)}"
          "keeper" => "{row.keeper}"
          else => <ul class="load-lines">
            for i, line in row.buckets key i { <li>"{line} "</li> }
          </ul>
        }
      }
    </data_table.Table>
    if @table.page_count > 1 { <data_table.Footer table={@table}/> }
  }
}
