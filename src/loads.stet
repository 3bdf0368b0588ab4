// What went into each firing. A keeper records a load, and everyone who is signed in may read it.
import calls
import server/backend { Staff, Tx, User }
import ../share/village_time { village_date }
import ./account
import ./buckets { Label, label_of }
import ./state { Load, LoadLine, State }

// Newest first.
export query list(_: User, db: State) -> List<Load> { db.loads.all().reversed().values() }

// For a load that's being entered. An unknown number is left out.
export query look_up(_: Staff, db: State, numbers: List<Int>) -> List<Label> {
  lowest_first(numbers).filter_map(number => label_of(db, number))
}

// Returns the load's number.
export mutation record(staff: Staff, edit db: State, edit tx: Tx, numbers: List<Int>) -> Int {
  if numbers.is_empty() { fail calls.invalid("Enter at least one bucket's number.") }
  lines = approved_lines(db, lowest_first(numbers))
  number = db.loads.size() + 1
  keeper = account.name_of(db, staff.id)
  db.loads.insert(number, Load { number, date: village_date(tx.now), keeper, lines })
  number
}

// Refuses them all unless each is an approved bucket's.
fn approved_lines(db: State, numbers: [Int]) -> List<LoadLine> {
  var lines = List<LoadLine>(), refused = List<Int>()
  for number in numbers {
    if label_of(db, number) is some(label) and label.standing is :approved {
      lines.push(LoadLine { bucket: number, glaze_name: label.glaze_name })
    } else {
      refused.push(number)
    }
  }

  if not refused.is_empty() {
    fail calls.invalid(
      `The load wasn't saved. These buckets are unknown or not approved: {numbers}.`
    ).with_value("numbers", refused.map(number => "{number}").join(", "))
  }

  lines
}

// A repeat counts once.
fn lowest_first(numbers: [Int]) -> List<Int> {
  var once = List<Int>()
  for number in numbers.sorted() {
    if once.last() != number { once.push(number) }
  }

  once
}
