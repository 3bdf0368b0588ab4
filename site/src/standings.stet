// How a standing is worked out from a sheet, named and drawn.
import messages
import ../../share/standing { Grounds, Standing }
import ../../src/glazes { Sheet }

table Say      | text: Literal? {
  needs_retest | `Needs retest`
  refused      | `Refused`
  approved     | `Approved`
  untested     | `Untested`
  for_today    | `A glaze's standing is for today's recipe and batches. A bucket goes by its own.`
}

Say is translated

pub fn grounds_of(sheet: Sheet) -> Grounds {
  Grounds { verdicts: sheet.verdicts, tolerance: sheet.tolerance, marks: sheet.marks }
}

pub table standing_name(standing: Standing) -> Text {
  :needs_retest => say(:needs_retest)
  :refused      => say(:refused)
  :approved     => say(:approved)
  :untested     => say(:untested)
}

pub view StandingBadge(standing: Standing) {
  <span class="badge standing is-{standing.name}">{standing_name(standing)}</span>
}

// This goes with a glaze's standing, so that nobody takes it for that of a bucket.
pub view ForToday() { <p class="muted for-today">{say(:for_today)}</p> }

const jar = "M24 6H40V9L38 11V15C48 18 53 25 53 32C53 42 46 50 42 57H22C18 50 11 42 11 32C11 25 16 18 26 15V11L24 9Z"
const glazed_top = "M24 6H40V9L38 11V15C48 18 53 25 53 32C53 36 52 39.5 50.4 43Q32 49 13.6 43C12 39.5 11 36 11 32C11 25 16 18 26 15V11L24 9Z"

// A jar on a kiln shelf. Its glaze stops short of the foot, has begun to creep, or has run onto the
// shelf. An untested one is bare.
pub view Jar(standing: Standing) {
  <svg class="jar is-{standing.name}" viewBox="0 0 64 64" aria-hidden="true">
    <path class="shelf" d="M6 59H58"/>
    <path class="clay" d={jar}/>
    if standing is not :untested { <path class="glaze" d={glazed_top}/> }
    if standing is :needs_retest { <path class="drips" d="M23 44V49M32 44V52M41 44V48"/> }
    if standing is :refused {
      <path class="drips" d="M24 44V56M32 44V51M40 44V56M14 57H27M37 57H52"/>
    }
    <path class="shine" d="M17 32Q17 25 24 22"/>
  </svg>
}
