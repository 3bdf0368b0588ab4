// Every verdict on a glaze, newest first, with what its tile was made of.
import locale
import messages
import ../../share/material { Material }
import ../../share/standing { Verdict }
import ./portions { Portions }

table Say                | text: Literal? {
  empty                  | `No tile of this glaze has been fired yet.`
  passed(number: Int)    | `Tile {number} passed`
  failed(number: Int)    | `Tile {number} failed`
  withdrawn              | `Approval withdrawn`
  rested_on(number: Int) | `It rested on tile {number}.`
  contents               | `What was in the tile`
}

Say is translated

pub view VerdictList(verdicts: List<Verdict>, stock: List<Material>) {
  if verdicts.is_empty() { <p class="muted">{say(:empty)}</p> }
  <ol class="verdicts">
    for i, verdict in verdicts.reversed() key verdicts.size - i {
      <li class="was-{verdict.outcome.name}">
        <strong>{say(headline(verdict))}</strong>
        <small class="aside">"{locale.date(verdict.date)} · {verdict.keeper}"</small>
        if not verdict.note.is_blank() { <p class="note">{verdict.note}</p> }
        if verdict.outcome is :withdrawn {
          <p class="muted">{say(:rested_on(verdict.tile.number))}</p>
        } else {
          <details>
            <summary>{say(:contents)}</summary>
            <Portions of={verdict.tile.mix} stock={stock}/>
          </details>
        }
      </li>
    }
  </ol>
}

fn headline(verdict: Verdict) -> Say {
  match verdict.outcome {
    :passed => :passed(verdict.tile.number)
    :failed => :failed(verdict.tile.number)
    :withdrawn => :withdrawn
  }
}
