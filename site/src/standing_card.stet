// Where a glaze stands, why, and what its potter or the keeper can do next.
import calls
import locale
import messages
import widgets/dialog
import ../../share/material { Material }
import ../../share/standing { Tile, lapse_of, last_verdict_if_passed, pass_to_withdraw }
import ../../share/village_time { village_date }
import ../../src/firings
import ../../src/glazes { Sheet }
import ./changes { Changes }
import ./portions { MarkedBatches }
import ./standings { ForToday, Jar, grounds_of, standing_name }
import ./verdict_forms { JudgeButton, TileWarning, WithdrawButton }

table Say                         | text: Literal? {
  strayed                         | `Its makeup has moved past the tolerance. Keep a mix made today out of the kiln until a new tile passes, or the makeup is back within it.`
  marked_tile                     | `The tile that passed had a batch whose figures were mistyped, so its real makeup isn't in the book. Keep a mix made today out of the kiln until a new tile passes.`
  other_materials                 | `Its materials aren't those of the tile that passed. Keep a mix made today out of the kiln until a new tile passes, or the recipe has just those materials again and is within the tolerance.`
  has_run(number: Int)            | `Its makeup is exactly that of tile {number}, which failed or had its approval withdrawn. Keep a mix made today out of the kiln until a tile of this makeup passes, or the makeup changes.`
  refused                         | `Keep a mix made today out of the kiln until a new tile passes.`
  approved                        | `A mix made today may go in the shared kiln.`
  untested                        | `A mix made today stays out of the kiln until a test tile has passed.`
  suggest                         | `Edit the recipe, and the book can suggest weights`
  since(number: Int)              | `Since tile {number} was mixed:`
  waiting(number: Int, day: Text) | `Tile {number} was handed in on {day}, and is waiting for the keeper.`
  hand_in                         | `Hand in a test tile`
  ask_hand_in                     | `Is your tile mixed to this recipe?`
  hand_in_detail                  | `It has to have these weights, from the batches that are in use now. The keeper's verdict will be for just that makeup.`
  accept                          | `Hand it in`
  take_back                       | `Take the tile back`
  ask_take_back                   | `Take this tile back without a verdict?`
  accept_take_back                | `Take it back`
}

Say is translated

fn advice(sheet: Sheet) -> Say {
  match sheet.standing {
    :needs_retest => match lapse_of(sheet.mix, grounds_of(sheet)) {
      some(:marked_tile) => :marked_tile
      some(:other_materials) => :other_materials
      some(:has_run(number)) => :has_run(number)
      some(:strayed) | none => :strayed
    }
    :refused => :refused
    :approved => :approved
    :untested => :untested
  }
}

pub view StandingCard(sheet: Sheet, stock: List<Material>, is_keeper: Bool) {
  <div class="standing-card is-{sheet.standing.name}">
    <Jar standing={sheet.standing}/>
    <hgroup>
      <h2>{standing_name(sheet.standing)}</h2>
      <p>{say(advice(sheet))}</p>
      <ForToday/>
    </hgroup>
    <div class="stack">
      if last_verdict_if_passed(sheet.verdicts) is some(pass) {
        <MarkedBatches of={pass.tile.mix} marks={sheet.marks} stock={stock}/>
        <Changes
          title={say(:since(pass.tile.number))}
          tested={pass.tile.mix}
          today={sheet.mix}
          stock={stock}
        />
      }
      if sheet.is_mine and advice(sheet) is :strayed {
        <p><a href="/glazes/{sheet.id}/edit">{say(:suggest)}</a></p>
      }
      if sheet.tile is some(tile) {
        <p role="status">
          {say(:waiting(tile.number, locale.date(village_date(tile.handed_in_at))))}
        </p>
        <TileWarning sheet={sheet} tile={tile}/>
      }
      <NextSteps sheet={sheet} is_keeper={is_keeper}/>
    </div>
  </div>
}

view NextSteps(sheet: Sheet, is_keeper: Bool) {
  <div class="row">
    if sheet.tile is some(tile) {
      if is_keeper { <JudgeButton sheet={sheet} tile={tile}/> }
      if sheet.is_mine { <TakeBackButton id={sheet.id} tile={tile}/> }
    } else if sheet.is_mine {
      <HandInButton sheet={sheet}/>
    }
    if is_keeper and pass_to_withdraw(sheet.verdicts) is some(pass) {
      <WithdrawButton id={sheet.id} pass={pass} waiting={sheet.tile}/>
    }
  </div>
}

view HandInButton(sheet: Sheet) {
  live decision = calls.deciding_on(sheet.mix)

  <button
    class.primary={sheet.standing is not :approved}
    on.click={
      if await dialog.confirm(
        say(:ask_hand_in),
        detail: say(:hand_in_detail),
        accept: say(:accept),
      ) {
        await Server.firings.hand_in(sheet.id, @decision.seen)
      }
    }
  >
    {say(:hand_in)}
  </button>
}

view TakeBackButton(id: Text, tile: Tile) {
  live decision = calls.deciding_on(tile)

  <button
    on.click={
      if await dialog.confirm(say(:ask_take_back), accept: say(:accept_take_back)) {
        await Server.firings.take_back(id, @decision.seen)
      }
    }
  >
    {say(:take_back)}
  </button>
}
