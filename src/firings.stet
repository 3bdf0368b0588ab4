// Test firings. A potter hands in a tile, and a keeper fires it and gives a verdict.
import calls { Seen }
import time
import server/backend { Now, Staff, Tx, User }
import server/private_rows { Private }
import ../share/mix { Mix }
import ../share/standing { Tile, Verdict }
import ../share/village_time { village_date }
import ../share/words { Note }
import ./access { Entry }
import ./account
import ./state { State }

export query today(_: User, now: Now) -> time.Date { village_date(now) }

// `seen` is the mix that was on the potter's screen. If a batch has come since, they're told, and
// the tile isn't put down as made from it.
// allow(mass-assignment): `seen` is only compared.
export mutation hand_in(user: User, edit db: State, edit tx: Tx, id: Text, seen: Seen<Mix>) {
  entry = access.entry_to_change(db, user, id)
  if entry.tile is not none {
    fail calls.invalid("A tile of this glaze is already waiting.")
  }

  mix = db.mix_of(entry.recipe)
  seen.check_unchanged(
    mix,
    message: "The recipe or a batch has changed. Check that your tile matches.",
  )

  number = next_tile_number(access.last_tile_number(db, user, user.id), entry.verdicts)
  use_up_number(edit db, user, user.id, number)
  db.tiles.put(id, Private(user.id, Tile { number, mix, handed_in_at: tx.now }))
}

// A book that an earlier release saved has tiles that weren't counted. A withdrawal may be of an
// older tile than the verdict before it, so the last verdict's number needn't be the highest.
fn next_tile_number(counted: Int, verdicts: [Verdict]) -> Int {
  claim result > counted and every verdict in verdicts { result > verdict.tile.number }

  max(counted, verdicts.map(verdict => verdict.tile.number).max() else 0) + 1
}

// allow(mass-assignment): `seen` is only compared.
export mutation take_back(user: User, edit db: State, id: Text, seen: Seen<Tile>) {
  tile = waiting_tile(access.entry_to_change(db, user, id), seen)
  use_up_number(edit db, user, user.id, tile.number)
  db.tiles.remove(id)
}

// The keeper knows a fired tile by its number, and one that has left the book may be in the kiln.
fn use_up_number(edit db: State, user: User, potter_id: Str, number: Int) {
  if number > access.last_tile_number(db, user, potter_id) {
    db.tile_numbers.put(potter_id, Private(potter_id, number))
  }
}

pub data Judgment { has_passed: Bool, fired_on: time.Date, note: Note }

// allow(mass-assignment): `seen` is only compared.
export mutation judge(
  staff: Staff,
  edit db: State,
  edit tx: Tx,
  id: Text,
  seen: Seen<Tile>,
  judgment: Judgment,
) {
  entry = access.entry(db, User.of_staff(staff), id)
  tile = waiting_tile(entry, seen)
  check_follows_withdrawal(tile, entry.verdicts)
  check_firing_date(judgment.fired_on, tile, tx.now)
  db.tiles.remove(id)
  verdict = Verdict {
    tile,
    outcome: if judgment.has_passed { :passed } else { :failed },
    date: judgment.fired_on,
    note: judgment.note,
    keeper: account.name_of(db, staff.id),
  }

  add_verdict(edit db, entry, verdict)
}

// `seen` is the pass that's being withdrawn.
// allow(mass-assignment): `seen` is only compared.
export mutation withdraw(
  staff: Staff,
  edit db: State,
  edit tx: Tx,
  id: Text,
  seen: Seen<Verdict>,
  note: Note,
) {
  entry = access.entry(db, User.of_staff(staff), id)
  pass = standing.pass_to_withdraw(entry.verdicts)
    else fail calls.invalid("This glaze has no approval to withdraw.")
  seen.check_unchanged(pass)
  if note.is_blank() { fail calls.invalid("Tell the potter why.", field: "note") }

  // A tile from before the glaze ran says nothing about whether it has been put right.
  if entry.tile is some(tile) {
    use_up_number(edit db, User.of_staff(staff), entry.potter_id, tile.number)
    db.tiles.remove(id)
  }

  keeper = account.name_of(db, staff.id)
  add_verdict(edit db, entry, Verdict {
    tile: pass.tile,
    outcome: :withdrawn,
    date: village_date(tx.now),
    note,
    keeper,
  })
}

fn waiting_tile(entry: Entry, seen: Seen<Tile>) -> Tile {
  tile = entry.tile else fail calls.invalid(
    "That tile has been judged or taken back, or a withdrawal has ended it."
  )
  seen.check_unchanged(tile, message: "Another tile has been handed in instead of that one.")
  tile
}

// An earlier release left a tile waiting through a withdrawal, of which it saved only the day.
fn check_follows_withdrawal(tile: Tile, verdicts: [Verdict]) {
  latest = verdicts.last() else return
  if latest.outcome is :withdrawn and village_date(tile.handed_in_at) < latest.date {
    fail calls.invalid("That tile is from before the withdrawal. Ask its potter to replace it.")
  }
}

fn check_firing_date(fired_on: time.Date, tile: Tile, now: Moment) {
  if fired_on > village_date(now) {
    fail calls.invalid("That day hasn't come yet.", field: "fired_on")
  }

  if fired_on < village_date(tile.handed_in_at) {
    fail calls.invalid("That's before the tile was handed in.", field: "fired_on")
  }
}

fn add_verdict(edit db: State, entry: Entry, verdict: Verdict) {
  db.verdicts.put(entry.id, Private(entry.potter_id, entry.verdicts + [verdict]))
}
