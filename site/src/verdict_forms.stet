// The keeper's two decisions. Each is a button that opens a form.
import calls
import messages
import widgets/dialog
import widgets/toasts
import ../../share/mix { has_mark }
import ../../share/standing { Grounds, Tile, Verdict, standing_of }
import ../../share/village_time { village_date }
import ../../src/firings
import ../../src/glazes { Sheet }
import ./layout { Field }
import ./standings { grounds_of }

table Say                              | text: Literal? {
  judge                                | `Record the firing`
  judge_glaze(name: Text)              | `Record the firing of {name}`
  judge_title(name: Text, number: Int) | `{name}, tile {number}`
  outdated                             | `This glaze no longer matches its tile. Even if the tile passes, it will need a retest.`
  marked_tile                          | `This tile has a batch that's marked as mistyped, so a pass won't approve the glaze.`
  result                               | `How did it come out?`
  passed                               | `It passed`
  failed                               | `It failed`
  fired_on                             | `Fired on`
  note                                 | `Note for the potter`
  save                                 | `Save the verdict`
  saved                                | `The verdict has been saved.`
  withdraw                             | `Withdraw the approval`
  withdraw_detail(number: Int)         | `This withdraws the pass of tile {number}. Everyone will see this glaze and all its buckets as refused, until a new tile passes.`
  ends_tile(number: Int)               | `This also ends tile {number}, which is waiting. It will get no verdict, so the potter has to hand in another.`
  accept_withdraw                      | `Withdraw it`
  cancel                               | `Cancel`
}

Say is translated

pub view JudgeButton(sheet: Sheet, tile: Tile) {
  live decision = calls.deciding_on(tile)
  live today = Server.firings.today()
  var is_open = false

  <button
    class="primary"
    aria-label={say(:judge_glaze(sheet.written.name))}
    on.click={@is_open = true}
  >
    {say(:judge)}
  </button>
  if @is_open and @today is some(today) {
    <dialog.Dialog aria-label={say(:judge)} on.close={@is_open = false}>
      <form
        on.submit={
          await Server.firings.judge(sheet.id, @decision.seen, form)
          toasts.show(say(:saved), kind: :success)
        }
      >
        <h2>{say(:judge_title(sheet.written.name, tile.number))}</h2>
        <TileWarning sheet={sheet} tile={tile}/>
        <fieldset name="has_passed">
          <legend>{say(:result)}</legend>
          <label><input type="radio" name="has_passed" value="true" required/>{say(:passed)}</label>
          <label>
            <input type="radio" name="has_passed" value="false" required/>{say(:failed)}
          </label>
        </fieldset>
        <Field label={say(:fired_on)} name="fired_on" type="date" value="{today}" required/>
        <label>{say(:note)} <textarea name="note"></textarea></label>
        <footer>
          <button type="button" on.click={@is_open = false}>{say(:cancel)}</button>
          <button class="primary">{say(:save)}</button>
        </footer>
      </form>
    </dialog.Dialog>
  }
}

// Warns if a pass of the waiting tile wouldn't approve its glaze: one of its batches has been
// marked, or a batch or the recipe has moved on.
pub view TileWarning(sheet: Sheet, tile: Tile) {
  if has_mark(tile.mix, sheet.marks) {
    <p class="warning">{say(:marked_tile)}</p>
  } else if not would_approve(sheet, tile) {
    <p class="warning">{say(:outdated)}</p>
  }
}

fn would_approve(sheet: Sheet, tile: Tile) -> Bool {
  date = village_date(tile.handed_in_at)
  pass = Verdict { tile, outcome: :passed, date, note: "", keeper: "" }
  verdicts = sheet.verdicts + [pass]
  standing_of(sheet.mix, Grounds { ..grounds_of(sheet), verdicts }) is :approved
}

pub view WithdrawButton(id: Text, pass: Verdict, waiting: Tile?) {
  live decision = calls.deciding_on(pass)
  var is_open = false

  <button on.click={@is_open = true}>{say(:withdraw)}</button>
  if @is_open {
    <dialog.Dialog aria-label={say(:withdraw)} on.close={@is_open = false}>
      <form on.submit={await Server.firings.withdraw(id, @decision.seen, form)}>
        <hgroup><h2>{say(:withdraw)}</h2><p>{say(:withdraw_detail(pass.tile.number))}</p></hgroup>
        if waiting is some(tile) { <p class="warning">{say(:ends_tile(tile.number))}</p> }
        <div><label>{say(:note)} <textarea name="note" required></textarea></label></div>
        <footer>
          <button type="button" on.click={@is_open = false}>{say(:cancel)}</button>
          <button class="danger">{say(:accept_withdraw)}</button>
        </footer>
      </form>
    </dialog.Dialog>
  }
}
