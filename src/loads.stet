// What went into each firing. A keeper records a load, and everyone who is signed in may read it.
import calls
import server/backend { Staff, Tx, User }
import ../share/village_time { village_date }
import ./account
import ./buckets { Label, label_of }
import ./ordering { lowest_first }
import ./state { Load, LoadLine, State }
import ./truth

// Newest first.
export query list(_: User, db: State) -> List<Load> { db.loads.all().reversed().values() }

// For a load that's being entered. An unknown number is left out.
export query look_up(_: Staff, db: State, numbers: List<Int>) -> List<Label> {
  lowest_first(numbers).filter_map(number => label_of(db, number))
}

// Returns the load's number.
export mutation record(staff: Staff, edit db: State, edit tx: Tx, numbers: List<Int>) -> Int {
  claim succeeds
    == (not numbers.is_empty() and every number in numbers {
      truth.bucket_standing_today(old db, number) is some(:approved)
    })

  claim if succeeds {
    db.loads.row(result) is some(load) and every number: Int {
      numbers.has(number) == any line in load.lines { line.bucket == number }
    }
  }

  if numbers.is_empty() { fail calls.invalid("Enter at least one bucket's number.") }
  lines = approved_lines(db, lowest_first(numbers))
  number = db.loads.size() + 1
  keeper = account.name_of(db, staff.id)
  db.loads.insert(number, Load { number, date: village_date(tx.now), keeper, lines })
  number
}

// Refuses them all unless each is an approved bucket's.
fn approved_lines(db: State, numbers: [Int]) -> List<LoadLine> {
  claim succeeds
    == every number in numbers { truth.bucket_standing_today(db, number) is some(:approved) }
  claim if succeeds { result.map(line => line.bucket) == numbers }
  claim if succeeds {
    every line in result {
      db.buckets.row(line.bucket) is some(bucket)
        and db.glazes.row(bucket.glaze_id)?.name == line.glaze_name
    }
  }

  refused = numbers.filter(number => label_of(db, number)?.standing is not some(:approved))
  if not refused.is_empty() {
    fail calls.invalid(
      `The load wasn't saved. These buckets are unknown or not approved: {numbers}.`
    ).with_value("numbers", refused.map(number => "{number}").join(", "))
  }

  numbers.map(number => LoadLine {
    bucket: number,
    glaze_name: label_of(db, number)?.glaze_name else panic("an unknown number was refused"),
  })
}
