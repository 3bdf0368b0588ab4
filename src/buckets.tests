import tasks
import test_tabs { BrowserTab, css }
import server/scenarios { anonymous, becomes_true, kill, start, wait }
import ./account { joined }
import ./main { play }
import ./village { Village, march, shed }

with scenarios

// Lowest first.
fn bases(here: Village, id: Str) -> List<(Standing, Basis)> {
  here.buckets(id).reversed().map(it => (it.standing, it.basis))
}

test "a bucket keeps its weights, batches and standing through a new batch and an edit" {
  play(() => {
    (here, jade) = shed()
    expect here.sheet(jade).standing is :needs_retest
    expect bases(here, jade)
      == [(:approved, :passed(1)), (:needs_retest, :no_tile), (:approved, :passed(1))]

    before = here.buckets(jade)
    expect before.map(it => it.contents.mix[0].batch_number) == [1, 2, 1]
    here.reweigh(jade, 450, 550)
    expect here.sheet(jade).standing is :approved and here.buckets(jade) == before
    expect here.record_bucket(jade) == 4 and here.buckets(jade)[0].standing is :approved
  })
}

test "a later tile decides only for the buckets that are like it" {
  play(() => {
    ((here, jade), has_passed) = (shed(), each(true, false))
    here.fire(jade, has_passed)
    second: (Standing, Basis) = if has_passed {
      (:approved, :passed(2))
    } else {
      (:refused, :failed(2))
    }

    expect here.sheet(jade).standing == second.0
    expect bases(here, jade) == [(:approved, :passed(1)), second, (:approved, :passed(1))]
  })
}

test "a withdrawal after a failed tile refuses every bucket, and a new pass doesn't undo it" {
  play(() => {
    (here, jade) = shed()
    here.fire(jade, has_passed: false)
    here.withdraw(jade)
    expect here.sheet(jade).verdicts.last()?.tile.number == 1
    expect here.buckets(jade).map(it => it.standing) == [:refused, :refused, :refused]
    expect here.withdraw(jade) fails e and e.message == "This glaze has no approval to withdraw."

    here.fire(jade)
    expect bases(here, jade)
      == [(:needs_retest, :no_tile), (:approved, :passed(3)), (:needs_retest, :no_tile)]
    here.tolerate_lime(3)
    expect bases(here, jade)
      == [(:needs_retest, :has_run(1)), (:approved, :passed(3)), (:needs_retest, :has_run(1))]
  })
}

test "a bucket has the batches that its form showed, and isn't saved if the weights have changed" {
  play(() => {
    here = Village.three_components().neighbor("minh")
    milk = here.add_glaze("Milk")
    expect here.record_bucket(milk) == 1 and here.buckets(milk)[0].standing is :untested
    here.fire(milk)
    here.remix(milk, [(here.ash, 500), (here.clay, 500), (here.add_borax(), 10)])
    _ = here.record_bucket(milk)
    here.reweigh(milk, 500, 500)
    expect here.sheet(milk).standing is :approved
    expect bases(here, milk) == [(:approved, :passed(1)), (:needs_retest, :no_tile)]

    saving = Server.buckets.record(milk, here.bucket_form(milk))
    here.deliver_ash(46)
    expect here.potter.send(saving) == 3 and here.buckets(milk)[0].contents.mix[0].batch_number == 1
    here.reweigh(milk, 510, 500)
    expect here.potter.send(saving) fails e and e.message.starts_with("The recipe has changed")
    expect here.record_bucket(milk) == 4
  })
}

test "a form has to have just the recipe's ingredients, in any order, and batches that exist" {
  play(() => {
    (here, jade) = shed()
    [ash, clay] = here.bucket_form(jade) else panic("Jade has two materials")
    borax = Line { ..clay, material_id: here.add_borax(), batch_number: 1 }
    forms: List<List<Line>> = [[], [ash], [ash, ash], [ash, borax], [ash, clay, borax]]
    for lines in forms {
      expect here.potter.send(Server.buckets.record(jade, lines)) fails e
        and e.message.starts_with("The recipe has changed")
    }

    for batch_number in [Int.min_value(), 0, 3] {
      expect here.potter.send(Server.buckets.record(jade, [
        Line { ..ash, batch_number },
        clay,
      ])) fails e and e.message == "There's no such batch."
    }

    here.rename(jade, "Pine")
    here.retire_ash()
    wait(9h)  // It's now March 2 in Vietnam, but not in UTC.
    expect here.potter.send(Server.buckets.record(jade, [clay, ash])) == 4
    expect here.buckets(jade)[0].contents
      == Contents { recorded_on: march(2), mix: here.sheet(jade).mix }
  })
}

test "only its potter records a bucket or marks one empty, and only a keeper reads it too" {
  play(() => {
    ((here, jade), minh) = (shed(), joined("minh"))
    for other in [minh, here.keeper] {
      expect other.send(Server.buckets.record(jade, here.bucket_form(jade))) fails e
        and e.kind is :forbidden
      expect other.send(Server.buckets.set_empty(1, true)) fails e and e.kind is :forbidden
    }

    expect minh.send(Server.buckets.of_glaze(jade)) fails e and e.kind is :forbidden
    expect anonymous().send(Server.buckets.of_glaze(jade)) fails e and e.kind is :signed_out
    for is_empty in [true, true, false] {
      here.potter.send(Server.buckets.set_empty(1, is_empty))
      expect here.buckets(jade).map(it => it.is_empty) == [false, false, is_empty]
    }
  })
}

test "deleting a glaze deletes its buckets alone, and their numbers stay used" {
  play(() => {
    (here, jade) = shed()
    next_door = here.neighbor("minh")
    milk = next_door.add_glaze("Milk")
    expect next_door.record_bucket(milk) == 4 and here.record_bucket(jade) == 5
    here.delete(jade)
    kill()
    start([])
    expect here.potter.send(Server.buckets.set_empty(5, true)) fails e and e.kind is :not_found
    _ = next_door.record_bucket(milk)
    expect here.buckets(milk).map(it => it.number) == [6, 4]
  })
}

test "buckets that are recorded at once each get a number of their own" {
  play(() => {
    here = Village.six_components()
    sheds = [here, here.neighbor("minh"), here.neighbor("hoa")]
    ids = List.filled_by(3, i => sheds[i].add_glaze("Glaze {i}"))
    simulate(only: [], () => {
      expect tasks.map_index(3, i => sheds[i].record_bucket(ids[i])).sorted() == [1, 2, 3]
    })
  })
}

// ## Through the page

fn outlook(tab: BrowserTab) -> List<Text> { tab.texts(css(".bucket-outlook .badge")) }

test "a potter sees a bucket's standing before saving it, and reads it back" with test_tabs {
  play(() => {
    here = Village.three_components()
    jade = here.approved_glaze("Jade")
    here.deliver_ash(46)
    tab = here.potter.open_tab("/glazes/{jade}")
    expect tab.is_visible("No bucket of this glaze has been recorded yet.")
    tab.click("Record a bucket")
    expect tab.texts(css("dialog label span")) == ["Ash, 500 g", "Clay, 500 g"]
    tab.type("Batch of Ash", "Batch 1, of Mar 1, 2027")
    expect outlook(tab) == ["Approved"]
    tab.click("Save the bucket")
    expect tab.is_visible("This is bucket 1. Write that on it.")

    wait(9h)
    tab.click("Record a bucket")
    expect outlook(tab) == ["Needs retest"]
    tab.set_network(:lost_reply(1))
    tab.click("Save the bucket")
    wait(45s)
    here.reweigh(jade, 450, 550)
    tab.reload()
    expect tab.texts(css(".buckets .row > *"))
      == ["Bucket 2", "Needs retest", "Mar 2, 2027", "Bucket 1", "Approved", "Mar 1, 2027"]
    expect tab.texts(css(".buckets .basis")) == [
      "No tile that still counts has its materials and is within the tolerance of it.",
      "Approved by tile 1.",
    ]
    expect tab.texts(css(".portions div")) == [
      "Ash, batch 2: 500 g",
      "Clay, batch 1: 500 g",
      "Ash, batch 1: 500 g",
      "Clay, batch 1: 500 g",
    ]
    expect tab.texts(css(".buckets dd")).chunks(6).map(it => it.join(" "))
      == ["35.00% 15.00% 23.00% 0.00% 0.00% 0.00%", "35.00% 15.00% 20.00% 0.00% 0.00% 0.00%"]
  })
}

test "an open form keeps its batches and weights when the page hears of others" with test_tabs {
  play(() => {
    here = Village.three_components()
    milk = here.approved_glaze("Milk")
    tab = here.potter.open_tab("/glazes/{milk}")
    tab.click("Record a bucket")
    here.deliver_ash(46)
    expect becomes_true(15s, () => tab.count(css("dialog option")) == 3)
    expect tab.value("Batch of Ash") == "1" and outlook(tab) == ["Approved"]
    tab.click("Save the bucket")
    expect here.buckets(milk).map(it => it.contents.mix[0].batch_number) == [1]

    tab.click("Record a bucket")
    here.reweigh(milk, 510, 500)
    wait(15s)
    expect tab.is_visible("Ash, 500 g")
    tab.click("Save the bucket")
    expect tab.has_text(css("dialog"), "The recipe has changed since this form was opened.")
    tab.click("Cancel")
    tab.click("Record a bucket")
    expect tab.is_visible("Ash, 510 g")
    tab.click("Save the bucket")
    expect tab.texts(css(".buckets h3")) == ["Bucket 2", "Bucket 1"]
  })
}

test "a potter marks a bucket empty and undoes that, and the keeper only reads" with test_tabs {
  play(() => {
    (here, jade) = shed()
    here.fire(jade, has_passed: false)
    tab = here.potter.open_tab("/glazes/{jade}")
    tab.click("Mark bucket 1 empty")
    office = here.keeper.open_tab("/glazes/{jade}")
    expect office.texts(css(".emptied h3, .emptied .badge")) == ["Bucket 1", "Approved", "Empty"]
    expect office.texts(css(".buckets .basis"))[1] == "Refused by tile 2."
    expect office.count(css(".buckets button")) == 0 and not office.is_visible("Record a bucket")
    tab.click("Bucket 1 isn't empty")
    expect tab.count(css(".emptied")) == 0

    // This tile has 22.08% lime, so it decides for bucket 2.
    here.reweigh(jade, 480, 520)
    here.fire(jade)
    tab.reload()
    expect tab.texts(css(".buckets .basis"))[1].starts_with("Its makeup is exactly that of tile 2,")
  })
}
