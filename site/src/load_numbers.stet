// The loads that a bucket or a batch went into, in words.
import locale
import messages

table Say                             | text: Literal? {
  in_loads(count: Int, numbers: Text) | `{count, plural, =0 {In no loads.} one {In load {numbers}.} other {In loads {numbers}.}}`
}

Say is translated

// "In loads 1 and 2."
pub fn in_loads(numbers: [Int]) -> Text { say(:in_loads(numbers.size, listed(numbers))) }

// "1 and 2"
pub fn listed(numbers: [Int]) -> Text { locale.list(numbers.map(it => "{it}")) }
