// A keeper marks a batch whose figures were mistyped, and nothing is approved by those figures.
import calls { Seen }
import tasks
import test_tabs { css }
import server/scenarios { anonymous, becomes_true, kill, start }
import ../share/components { Percentages }
import ./account { joined }
import ./batches
import ./firings
import ./forecasts
import ./loads
import ./main { play }
import ./materials { NewBatch }
import ./people { invited }
import ./tabs { rows_of }
import ./village { Standings, Village, pass, widest_tolerance }

with scenarios

const in_use = "This batch is in use. Record the right figures as a new batch first."

// What a potter is told of the ash.
fn marks(here: Village) -> List<Int> { here.potter.send(Server.materials.mistyped(here.ash)) }

test "only a keeper marks a batch or undoes that, and its figures stay" {
  play(() => {
    here = Village.three_components()
    here.deliver_ash(46)
    here.deliver_ash(40)
    stock = here.potter.send(Server.materials.list())
    for is_marked in [true, true, false, false] {
      marking = Server.materials.set_mistyped(here.ash, 2, is_marked)
      expect here.potter.send(marking) fails e and e.kind is :forbidden
      expect anonymous().send(marking) fails e and e.kind is :signed_out
      here.keeper.send(marking)
      kill()
      start([])
      expect marks(here).has(2) == is_marked and marks(here).size <= 1
      expect here.potter.send(Server.materials.mistyped(here.clay)) == []
      expect here.potter.send(Server.materials.list()) == stock
    }
  })
}

test "the batch in use can't be marked, nor one that isn't in the book" {
  play(() => {
    here = Village.three_components()
    expect here.mark_ash(1) fails e and e.message == in_use
    here.deliver_ash(41)
    expect here.mark_ash(2) fails e and e.message == in_use
    for number in [Int.min_value(), 0, 3] {
      expect here.mark_ash(number) fails e and e.message == "There's no such batch."
    }

    expect here.keeper.send(Server.materials.set_mistyped("gold", 1, true)) fails e
      and e.kind is :not_found
    here.retire_ash()
    here.mark_ash(1)
    expect marks(here) == [1]
  })
}

test "two keepers who mark batches at once lose neither mark" {
  play(() => {
    (here, (second_keeper, _)) = (Village.three_components(), invited("tam", :keeper))
    here.deliver_ash(46)
    here.deliver_ash(40)
    offices = [here, Village { ..here, keeper: second_keeper }]
    simulate(only: [], () => {
      _ = tasks.map_index(2, i => offices[i].mark_ash(i + 1))
      expect marks(here) == [1, 2]
    })
  })
}

// ## What a mark does

// Returns the village and the id of Lan's Jade. Its tile 1 really had 20% lime, and was put down as
// 23% by batch 2. Batch 3 corrects that, and Jade and bucket 1 now have 22%.
fn corrected() -> (Village, Text) {
  here = Village.three_components()
  here.deliver_ash(46)
  jade = here.approved_glaze("Jade")
  here.deliver_ash(40)
  here.reweigh(jade, 550, 450)
  _ = here.record_bucket(jade)
  (here, jade)
}

test "a tile of a marked batch approves nothing, so it takes a new tile" {
  play(() => {
    (here, jade) = corrected()
    expect here.standings(jade) == Standings { glaze: :approved, buckets: [:approved] }
    here.mark_ash(2)
    expect here.standings(jade) == Standings { glaze: :needs_retest, buckets: [:needs_retest] }
    expect here.load([1]) fails e and e.message.ends_with("not approved: 1.")

    here.reweigh(jade, 500, 500)
    here.fire(jade)
    _ = here.record_bucket(jade)
    expect here.standings(jade)
      == Standings { glaze: :approved, buckets: [:needs_retest, :approved] }
  })
}

test "a bucket of a marked batch needs a retest, and stays in its batch's list and its load" {
  play(() => {
    here = Village.three_components()
    jade = here.approved_glaze("Jade")
    _ = here.record_bucket(jade)
    here.deliver_ash(41)
    _ = here.load([here.record_bucket(jade)])
    saved = here.potter.send(Server.loads.list())
    here.deliver_ash(47)
    here.mark_ash(2)
    expect here.record_bucket(jade, first_batch: 2) == 3
    for _ in 0..2 {
      expect here.standings(jade).buckets == [:approved, :needs_retest, :needs_retest]
      expect here.buckets(jade).map(it => it.basis) == [:marked_bucket, :marked_bucket, :passed(1)]
      trail = here.keeper.send(Server.batches.trails(here.ash))[1]
      expect trail.buckets.map(it => (it.number, it.standing, it.loads.size))
        == [(2, :needs_retest, 1), (3, :needs_retest, 0)]
      expect trail.loads == [1] and here.potter.send(Server.loads.list()) == saved
      expect here.load([1, 2]) fails e and e.message.ends_with("not approved: 2.")
      kill()
      start([])
    }

    here.mark_ash(2, is_marked: false)
    expect here.standings(jade).buckets == [:approved, :approved, :approved]
  })
}

test "a failure and a withdrawal count as before, and a waiting tile's pass doesn't" {
  play(() => {
    here = Village.three_components()
    jade = here.approved_glaze("Jade")
    _ = here.record_bucket(jade)
    here.deliver_ash(41)
    (waiting, pine) = (here.hand_in(jade), here.add_glaze("Pine"))
    here.fire(pine, has_passed: false)
    _ = here.record_bucket(pine)
    here.deliver_ash(40)
    here.mark_ash(2)
    expect here.standings(jade) == Standings { glaze: :approved, buckets: [:approved] }
    expect here.standings(pine) == Standings { glaze: :refused, buckets: [:refused] }

    here.keeper.send(Server.firings.judge(jade, Seen.of(waiting), pass))
    expect here.standings(jade) == Standings { glaze: :needs_retest, buckets: [:approved] }
    expect here.buckets(jade)[0].basis == :passed(1)
    shifts = here.keeper.send(Server.forecasts.of_tolerance(widest_tolerance))
    expect shifts.glazes == [] and shifts.buckets == []
    as_tested = waiting.mix[0].analysis
    expect here.keeper.send(Server.forecasts.of_batch(here.ash, as_tested)) == []

    here.withdraw(jade)
    expect here.standings(jade) == Standings { glaze: :refused, buckets: [:refused] }
  })
}

test "a pass of a marked batch clears no failed makeup" {
  play(() => {
    here = Village.three_components()
    jade = here.add_glaze("Jade")
    here.fire(jade, has_passed: false)
    _ = here.record_bucket(jade)
    here.deliver_ash(40)
    here.fire(jade)
    expect here.standings(jade) == Standings { glaze: :approved, buckets: [:approved] }
    here.deliver_ash(40)
    here.mark_ash(2)
    expect here.standings(jade) == Standings { glaze: :needs_retest, buckets: [:refused] }
    expect here.buckets(jade)[0].basis == :failed(1)

    here.reweigh(jade, 510, 490)
    here.fire(jade)
    expect here.standings(jade) == Standings { glaze: :approved, buckets: [:needs_retest] }
    here.reweigh(jade, 500, 500)
    expect here.standings(jade) == Standings { glaze: :needs_retest, buckets: [:needs_retest] }
    expect here.buckets(jade)[0].basis == :has_run(1)
  })
}

// ## Through the page

test "the keeper marks a batch and undoes that, and a neighbor sees the mark" with test_tabs {
  play(() => {
    (here, _) = corrected()
    address = "/materials/{here.ash}"
    (office, next_door) = (here.keeper.open_tab(address), joined("minh").open_tab(address))
    office.click("Mark batch 3 as mistyped")
    office.click(css("dialog button", text: "Mark as mistyped"))
    expect office.screen().contains(in_use) and marks(here) == []

    office.click("Mark batch 2 as mistyped")
    office.click(css("dialog button", text: "Mark as mistyped"))
    expect rows_of(office, "Glazes that have it") == ["Jade | lan | Needs retest"]
    expect becomes_true(15s, () => next_door.is_visible("Mistyped"))
    expect rows_of(next_door, "Batches") == [
      "Batch 3 In use Mar 1, 2027 | 20.00 | 5.00 | 40.00 | 0.00 | 0.00 | 0.00 | ",
      "Batch 2 Mistyped Mar 1, 2027 | 20.00 | 5.00 | 46.00 | 0.00 | 0.00 | 0.00 | ",
      "Batch 1 Mar 1, 2027 | 20.00 | 5.00 | 40.00 | 0.00 | 0.00 | 0.00 | ",
    ]
    next_door.click("Register")
    expect next_door.texts(css(".is-needs_retest .name, .listed-buckets li"))
      == ["Jade", "Bucket 1 Needs retest"]
    expect not next_door.screen().contains("Ash")

    office.click("Undo the mark on batch 2")
    office.click(css("dialog button", text: "Undo the mark"))
    expect rows_of(office, "Glazes that have it") == ["Jade | lan | Approved"]
    expect not office.is_visible("Mistyped")
  })
}

test "a keeper's answer doesn't undo a mark that another made meanwhile" with test_tabs {
  play(() => {
    (here, _) = corrected()
    office = here.keeper.open_tab("/materials/{here.ash}")
    office.click("Mark batch 2 as mistyped")
    here.mark_ash(2)
    expect becomes_true(15s, () => office.count(css(".mistyped")) == 1)
    office.click(css("dialog button", text: "Mark as mistyped"))
    expect marks(here) == [2]
  })
}

const ash_2 = "Batch 2 of Ash is marked as mistyped."

test "a card names its tile's marked batches, and no weights are suggested" with test_tabs {
  play(() => {
    (here, jade) = corrected()
    here.reweigh(jade, 500, 500)
    (tab, editor) =
      (here.potter.open_tab("/glazes/{jade}"), here.potter.open_tab("/glazes/{jade}/edit"))
    link = "Edit the recipe, and the book can suggest weights"
    expect tab.is_visible(link) and editor.is_visible("Suggest weights")
    expect [tab, editor].all(it => it.count(css(".comparison")) == 1)

    here.mark_ash(1)
    here.mark_ash(2)
    expect becomes_true(15s, () => tab.texts(css(".mistyped")) == [ash_2])
    expect tab.has_text(css(".standing-card"), "had a batch whose figures were mistyped")
    expect not tab.is_visible(link) and tab.texts(css(".buckets .standing")) == ["Needs retest"]
    expect becomes_true(15s, () => not editor.is_visible("Suggest weights"))
    editor.type("Grams of Ash", "550")
    editor.type("Grams of Clay", "450")
    expect editor.texts(css(".outlook"))
      == ["Its tile had a mistyped batch, so it needs a retest whatever the weights."]
    expect [tab, editor].all(it => it.count(css(".comparison")) == 0)

    next_batch = NewBatch { analysis: Percentages { silica: 50, alumina: 25 } }
    here.keeper.send(Server.materials.add_batch(here.clay, Seen.of(1), next_batch))
    here.keeper.send(Server.materials.set_mistyped(here.clay, 1, true))
    here.remix(jade, [(here.add_borax(), 500)])
    tab.reload()
    expect tab.texts(css(".standing-card .mistyped"))
      == [ash_2, "Batch 1 of Clay is marked as mistyped."]
    expect tab.has_text(css(".standing-card"), "had a batch whose figures were mistyped")
  })
}

test "a bucket of a marked batch can be recorded, and its card names the batch" with test_tabs {
  play(() => {
    here = Village.three_components()
    jade = here.approved_glaze("Jade")
    here.deliver_ash(41)
    here.deliver_ash(40)
    here.mark_ash(2)
    tab = here.potter.open_tab("/glazes/{jade}")
    tab.click("Record a bucket")
    expect tab.texts(css("dialog .mistyped, .bucket-outlook .badge")) == ["Approved"]
    tab.type("Batch of Ash", "Batch 2, of Mar 1, 2027")
    expect tab.texts(css("dialog .mistyped, .bucket-outlook .badge")) == [ash_2, "Needs retest"]
    tab.click("Save the bucket")
    expect tab.texts(css(".buckets .standing, .basis, .mistyped")) == [
      "Needs retest",
      "A tile like it passed, but the bucket's own figures are wrong. Record it again with the right batch.",
      ash_2,
    ]
  })
}

test "the keeper is warned that a tile of a marked batch won't approve its glaze" with test_tabs {
  play(() => {
    here = Village.three_components()
    jade = here.approved_glaze("Jade")
    here.deliver_ash(41)
    _ = here.hand_in(jade)
    here.deliver_ash(40)
    office = here.keeper.open_tab("/firings")
    expect office.texts(css(".warning")) == []
    here.mark_ash(2)
    warning = "This tile has a batch that's marked as mistyped, so a pass won't approve the glaze."
    expect becomes_true(15s, () => office.texts(css(".warning")) == [warning])
    expect here.potter.open_tab("/glazes/{jade}").texts(css(".warning")) == [warning]

    office.click("Record the firing of Jade")
    expect office.texts(css("dialog .warning")) == [warning]
    office.click("It passed")
    office.click("Save the verdict")
    expect rows_of(office, "Every glaze") == ["Jade | lan | Needs retest"]
  })
}

test "a card names the failed tile that only a marked batch's pass had cleared" with test_tabs {
  play(() => {
    here = Village.three_components()
    jade = here.add_glaze("Jade")
    here.fire(jade, has_passed: false)
    here.deliver_ash(40)
    here.fire(jade)
    here.deliver_ash(40)
    here.mark_ash(2)
    here.reweigh(jade, 510, 490)
    here.fire(jade)
    here.reweigh(jade, 500, 500)
    tab = here.potter.open_tab("/glazes/{jade}")
    expect tab.has_text(css(".standing-card"), "Its makeup is exactly that of tile 1,")
    expect tab.count(css(".mistyped")) == 0
  })
}

test "a bucket's card names a marked batch of its own, whatever its reason for a retest"
    with test_tabs {
  play(() => {
    here = Village.three_components()
    jade = here.add_glaze("Jade")
    here.fire(jade, has_passed: false)
    here.reweigh(jade, 510, 490)
    here.fire(jade)
    here.deliver_ash(40)
    here.reweigh(jade, 500, 500)
    _ = here.record_bucket(jade)
    here.deliver_ash(40)
    here.mark_ash(2)

    tab = here.potter.open_tab("/glazes/{jade}")
    has_run = "Its makeup is exactly that of tile 1, which failed or had its approval withdrawn."
    bucket_card = css(".buckets .standing, .buckets p")
    expect tab.texts(bucket_card) == ["Needs retest", has_run, ash_2]
    expect tab.has_text(css(".standing-card"), has_run)
    expect tab.count(css(".standing-card .mistyped")) == 0

    here.mark_ash(2, is_marked: false)
    tab.reload()
    expect tab.texts(bucket_card) == ["Needs retest", has_run]
  })
}

test "the keeper marks a batch on the table's second page, and stays there" with test_tabs {
  play(() => {
    here = Village.three_components()
    for number in 2..=27 {
      here.deliver_ash(if number == 2 { 46 } else { 40 })
    }

    office = here.keeper.open_tab("/materials/{here.ash}")
    expect rows_of(office, "Batches").map(row => row.words().list()[1].to_int())
      == List.filled_by(25, i => some(27 - i))

    office.click("Next page")
    office.click("Mark batch 2 as mistyped")
    office.click(css("dialog button", text: "Mark as mistyped"))
    expect rows_of(office, "Batches") == [
      "Batch 2 Mistyped Mar 1, 2027 Undo the mark | 20.00 | 5.00 | 46.00 | 0.00 | 0.00 | 0.00 | ",
      "Batch 1 Mar 1, 2027 Mark as mistyped | 20.00 | 5.00 | 40.00 | 0.00 | 0.00 | 0.00 | ",
    ]

    office.click("Materials")
    expect rows_of(office, "Materials")[0] == "Ash | 20.00 | 5.00 | 40.00 | 0.00 | 0.00 | 0.00 | "
    expect office.count(css(".mistyped, tbody button")) == 0
  })
}
