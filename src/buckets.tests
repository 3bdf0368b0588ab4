import tasks
import server/scenarios { anonymous, kill, start, wait }
import ./account { joined }
import ./main { play }
import ./village { Village, march, shed }

with scenarios

// Lowest first.
fn bases(here: Village, id: Str) -> List<(Standing, Basis)> {
  here.buckets(id).reversed().map(it => (it.standing, it.basis))
}

test "a bucket keeps its weights, batches and standing through a new batch and an edit" {
  play(() => {
    (here, jade) = shed()
    expect here.sheet(jade).standing is :needs_retest
    expect bases(here, jade)
      == [(:approved, :passed(1)), (:needs_retest, :no_tile), (:approved, :passed(1))]

    before = here.buckets(jade)
    expect before.map(it => it.contents.mix[0].batch_number) == [1, 2, 1]
    here.reweigh(jade, 450, 550)
    expect here.sheet(jade).standing is :approved and here.buckets(jade) == before
    expect here.record_bucket(jade) == 4 and here.buckets(jade)[0].standing is :approved
  })
}

test "a later tile decides only for the buckets that are like it" {
  play(() => {
    ((here, jade), has_passed) = (shed(), each(true, false))
    here.fire(jade, has_passed)
    second: (Standing, Basis) = if has_passed {
      (:approved, :passed(2))
    } else {
      (:refused, :failed(2))
    }

    expect here.sheet(jade).standing == second.0
    expect bases(here, jade) == [(:approved, :passed(1)), second, (:approved, :passed(1))]
  })
}

test "a withdrawal after a failed tile refuses every bucket, and a new pass doesn't undo it" {
  play(() => {
    (here, jade) = shed()
    here.fire(jade, has_passed: false)
    here.withdraw(jade)
    expect here.sheet(jade).verdicts.last()?.tile.number == 1
    expect here.buckets(jade).map(it => it.standing) == [:refused, :refused, :refused]
    expect here.withdraw(jade) fails e and e.message == "This glaze has no approval to withdraw."

    here.fire(jade)
    expect bases(here, jade)
      == [(:needs_retest, :no_tile), (:approved, :passed(3)), (:needs_retest, :no_tile)]
    here.tolerate_lime(3)
    expect bases(here, jade)
      == [(:needs_retest, :has_run(1)), (:approved, :passed(3)), (:needs_retest, :has_run(1))]
  })
}

test "a bucket has the batches that its form showed, and isn't saved if the weights have changed" {
  play(() => {
    here = Village { ..Village.plain(), lan: joined("minh") }
    milk = here.add_glaze("Milk", ash: 500, clay: 500)
    expect here.record_bucket(milk) == 1 and here.buckets(milk)[0].standing is :untested
    here.fire(milk)
    here.remix(milk, [(here.ash, 500), (here.clay, 500), (here.add_borax(), 10)])
    _ = here.record_bucket(milk)
    here.reweigh(milk, 500, 500)
    expect here.sheet(milk).standing is :approved
    expect bases(here, milk) == [(:approved, :passed(1)), (:needs_retest, :no_tile)]

    saving = Server.buckets.record(milk, here.bucket_form(milk))
    here.deliver_ash(46)
    expect here.lan.send(saving) == 3 and here.buckets(milk)[0].contents.mix[0].batch_number == 1
    here.reweigh(milk, 510, 500)
    expect here.lan.send(saving) fails e and e.message.starts_with("The recipe has changed")
    expect here.record_bucket(milk) == 4
  })
}

test "a form has to have just the recipe's ingredients, in any order, and batches that exist" {
  play(() => {
    (here, jade) = shed()
    [ash, clay] = here.bucket_form(jade) else panic("Jade has two materials")
    borax = Line { ..clay, material_id: here.add_borax(), batch_number: 1 }
    forms: List<List<Line>> = [[], [ash], [ash, ash], [ash, borax], [ash, clay, borax]]
    for lines in forms {
      expect here.lan.send(Server.buckets.record(jade, lines)) fails e
        and e.message.starts_with("The recipe has changed")
    }

    for batch_number in [Int.min_value(), 0, 3] {
      expect here.lan.send(Server.buckets.record(jade, [
        Line { ..ash, batch_number },
        clay,
      ])) fails e and e.message == "There's no such batch."
    }

    here.rename(jade, "Pine")
    here.retire_ash()
    wait(9h)  // It's now March 2 in Vietnam, but not in UTC.
    expect here.lan.send(Server.buckets.record(jade, [clay, ash])) == 4
    expect here.buckets(jade)[0].contents
      == Contents { recorded_on: march(2), mix: here.sheet(jade).mix }
  })
}

test "only its potter records a bucket or marks one empty, and only a keeper reads it too" {
  play(() => {
    ((here, jade), minh) = (shed(), joined("minh"))
    for other in [minh, here.keeper] {
      expect other.send(Server.buckets.record(jade, here.bucket_form(jade))) fails e
        and e.kind is :forbidden
      expect other.send(Server.buckets.set_empty(1, true)) fails e and e.kind is :forbidden
    }

    expect minh.send(Server.buckets.of_glaze(jade)) fails e and e.kind is :forbidden
    expect anonymous().send(Server.buckets.of_glaze(jade)) fails e and e.kind is :signed_out
    for is_empty in [true, true, false] {
      here.lan.send(Server.buckets.set_empty(1, is_empty))
      expect here.buckets(jade).map(it => it.is_empty) == [false, false, is_empty]
    }
  })
}

test "deleting a glaze deletes its buckets alone, and their numbers stay used" {
  play(() => {
    (here, jade) = shed()
    next_door = Village { ..here, lan: joined("minh") }
    milk = next_door.add_glaze("Milk")
    expect next_door.record_bucket(milk) == 4 and here.record_bucket(jade) == 5
    here.delete(jade)
    kill()
    start([])
    expect here.lan.send(Server.buckets.set_empty(5, true)) fails e and e.kind is :not_found
    _ = next_door.record_bucket(milk)
    expect here.buckets(milk).map(it => it.number) == [6, 4]
  })
}

test "buckets that are recorded at once each get a number of their own" {
  play(() => {
    here = Village()
    sheds = [here, Village { ..here, lan: joined("minh") }, Village { ..here, lan: joined("hoa") }]
    ids = List.filled_by(3, i => sheds[i].add_glaze("Glaze {i}"))
    simulate(only: [], () => {
      expect tasks.map_index(3, i => sheds[i].record_bucket(ids[i])).sorted() == [1, 2, 3]
    })
  })
}
