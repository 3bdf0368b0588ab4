import tasks
import test_tabs { css }
import server/scenarios { kill, start, wait }
import ./account { joined }
import ./main { play }
import ./people { invited }
import ./tabs { rows_of }
import ./village { Village, march, pass }
import ./recipes

with scenarios

test "an approval lapses when a batch moves it past the tolerance, and can come back" {
  play(() => {
    here = Village.six_components()
    id = here.approved_glaze("Celadon")
    here.deliver_ash(37.5)
    expect here.sheet(id).standing is :approved

    // This step is tiny, but each batch is compared with the tile and not with the last batch.
    here.deliver_ash(37.49)
    kill()
    start([])
    expect here.sheet(id).standing is :needs_retest
    here.deliver_ash(41)
    expect here.sheet(id).standing is :approved
  })
}

test "doubling a recipe keeps its approval, and changing its proportions doesn't" {
  play(() => {
    here = Village.six_components()
    id = here.approved_glaze("Celadon")
    here.reweigh(id, 800, 1200)
    expect here.sheet(id).standing is :approved
    here.reweigh(id, 800, 600)
    expect here.sheet(id).standing is :needs_retest
  })
}

test "a pass doesn't cover a batch or a recipe that came while the tile was in the kiln" {
  play(() => {
    here = Village.six_components()
    id = here.add_glaze("Celadon")
    tile = here.hand_in(id)
    if each(true, false) { here.deliver_ash(50) } else { here.reweigh(id, 900, 100) }
    here.keeper.send(Server.firings.judge(id, Seen.of(tile), pass))
    expect here.sheet(id).standing is :needs_retest
  })
}

test "a potter can't swap the tile while the keeper is looking at it" {
  play(() => {
    here = Village.six_components()
    id = here.add_glaze("Celadon")
    fired = here.hand_in(id)
    expect here.hand_in(id) fails e and e.message.contains("already waiting")
    here.potter.send(Server.firings.take_back(id, Seen.of(fired)))
    here.reweigh(id, 900, 100)
    _ = here.hand_in(id)
    expect here.keeper.send(Server.firings.judge(id, Seen.of(fired), pass)) fails e
      and e.message.starts_with("Another tile")
  })
}

test "each potter's tiles are numbered on their own, through all their glazes" {
  play(() => {
    here = Village.six_components()
    next_door = here.neighbor("minh")
    id = here.add_glaze("Celadon")
    expect here.hand_in(id).number == 1
    expect next_door.hand_in(next_door.add_glaze("Honey")).number == 1
    expect here.hand_in(here.add_glaze("Slip")).number == 2
    here.potter.send(Server.recipes.delete(id, Seen.of(here.recipe("Celadon"))))
    expect here.hand_in(here.add_glaze("Celadon")).number == 3
  })
}

test "a tile isn't put down to a batch that its potter hasn't seen" {
  play(() => {
    here = Village.six_components()
    id = here.add_glaze("Celadon")
    handing_in = Server.firings.hand_in(id, Seen.of(here.sheet(id).mix))
    here.deliver_ash(50)
    expect here.potter.send(handing_in) fails e and e.message.contains("a batch has changed")
  })
}

test "only the potter handles a tile, and only a keeper gives a verdict" {
  play(() => {
    here = Village.six_components()
    (id, minh) = (here.approved_glaze("Celadon"), joined("minh"))
    (tile, sheet) = (here.hand_in(id), here.sheet(id))
    for other in [minh, here.keeper] {
      expect other.send(Server.firings.hand_in(id, Seen.of(sheet.mix))) fails e
        and e.kind is :forbidden
      expect other.send(Server.firings.take_back(id, Seen.of(tile))) fails e
        and e.kind is :forbidden
    }

    for potter in [minh, here.potter] {
      expect potter.send(Server.firings.judge(id, Seen.of(tile), pass)) fails e
        and e.kind is :forbidden
      expect potter.send(Server.firings.withdraw(id, Seen.of(sheet.verdicts[0]), "Ran")) fails e
        and e.kind is :forbidden
    }
  })
}

test "a firing is dated from the handing in to today, by the village's clock" {
  play(() => {
    here = Village.six_components()
    id = here.add_glaze("Celadon")
    wait(9h)  // It's now March 2 in Vietnam, but not in UTC.
    seen = Seen.of(here.hand_in(id))
    for (day, refusal) in [
      (1, "That's before the tile was handed in."),
      (3, "That day hasn't come yet."),
    ] {
      judging = Server.firings.judge(id, seen, Judgment { ..pass, fired_on: march(day) })
      expect here.keeper.send(judging) fails e and e.message == refusal
    }

    here.keeper.send(Server.firings.judge(id, seen, Judgment { ..pass, fired_on: march(2) }))
  })
}

test "a withdrawal stands until a new tile passes, and a late one doesn't undo that" {
  play(() => {
    here = Village.six_components()
    id = here.approved_glaze("Celadon")
    withdrawing = Server.firings.withdraw(id, Seen.of(here.sheet(id).verdicts[0]), "It ran.")
    here.keeper.send(withdrawing)
    expect here.keeper.send(withdrawing) fails e and e.message.contains("no approval to withdraw")

    tile = here.hand_in(id)
    expect tile.number == 2 and here.sheet(id).standing is :refused
    here.keeper.send(Server.firings.judge(id, Seen.of(tile), pass))
    expect here.keeper.send(withdrawing) fails e and e.code == "changed_elsewhere"
    expect here.sheet(id).standing is :approved
  })
}

test "a withdrawal ends the waiting tile, and only a later one can approve the glaze" {
  play(() => {
    (here, (second_keeper, _)) = (Village.three_components(), invited("tam", :keeper))
    id = here.approved_glaze("Jade")
    passing = Server.firings.judge(id, Seen.of(here.hand_in(id)), pass)
    here.withdraw(id)
    expect second_keeper.send(passing) fails e and e.message.contains("a withdrawal has ended it")

    sheet = here.sheet(id)
    expect sheet.standing is :refused and sheet.tile is none
    expect sheet.verdicts.map(it => (it.tile.number, it.outcome.name))
      == [(1, "passed"), (1, "withdrawn")]

    tile = here.hand_in(id)
    expect tile.number == 3
    expect second_keeper.send(passing) fails e and e.message.starts_with("Another tile")
    here.keeper.send(Server.firings.judge(id, Seen.of(tile), pass))
    expect here.sheet(id).standing is :approved
  })
}

test "a pass can be withdrawn once after a failed tile, whose number stays used" with test_tabs {
  play(() => {
    here = Village.six_components()
    id = here.approved_glaze("Celadon")
    here.fire(id, has_passed: false)
    office = here.keeper.open_tab("/glazes/{id}")
    office.click("Withdraw the approval")
    expect office.has_text(css("dialog"), "This withdraws the pass of tile 1.")
    office.type("Note for the potter", "It ran.")
    office.click("Withdraw it")
    expect office.texts(css(".verdicts strong"))
      == ["Approval withdrawn", "Tile 2 failed", "Tile 1 passed"]
    expect office.is_visible("It rested on tile 1.")
    expect not office.is_visible("Withdraw the approval")

    // This is a book that didn't count its tiles.
    expect next_tile_number(0, here.sheet(id).verdicts) == 3

    here.fire(id, has_passed: false)
    expect here.withdraw(id) fails e and e.message == "This glaze has no approval to withdraw."
  })
}

test "if a pass and a withdrawal are saved at once, just one of them succeeds" {
  play(() => {
    (here, (second_keeper, _)) = (Village.six_components(), invited("tam", :keeper))
    id = here.approved_glaze("Celadon")
    attempts = [
      (here.keeper, Server.firings.withdraw(id, Seen.of(here.sheet(id).verdicts[0]), "It ran.")),
      (second_keeper, Server.firings.judge(id, Seen.of(here.hand_in(id)), pass)),
    ]

    simulate(only: [], () => {
      won = tasks.map_index(2, i => attempts[i].0.post_call(attempts[i].1).status() == 200)
      now = here.sheet(id).standing
      expect won == [now is :refused, now is :approved]
    })
  })
}

test "a tile that an earlier release left waiting through a withdrawal can't be judged" {
  play(() => {
    here = Village.six_components()
    id = here.approved_glaze("Celadon")
    older = here.hand_in(id)
    wait(9h)  // It's now March 2 in Vietnam, but not in UTC.
    here.withdraw(id)
    verdicts = here.sheet(id).verdicts
    expect check_follows_withdrawal(older, verdicts) fails _
    check_follows_withdrawal(here.hand_in(id), verdicts)
  })
}

test "if two keepers judge a tile as its potter takes it back, just one of them succeeds" {
  play(() => {
    here = Village.six_components()
    (id, (second_keeper, _)) = (here.add_glaze("Celadon"), invited("tam", :keeper))
    seen = Seen.of(here.hand_in(id))
    attempts = [
      (here.keeper, Server.firings.judge(id, seen, pass)),
      (second_keeper, Server.firings.judge(id, seen, Judgment { ..pass, has_passed: false })),
      (here.potter, Server.firings.take_back(id, seen)),
    ]

    simulate(only: [], () => {
      won = tasks.map_index(3, i => attempts[i].0.post_call(attempts[i].1).status() == 200)
      now = here.sheet(id).standing
      expect won == [now is :approved, now is :refused, now is :untested]
    })
  })
}

test "a verdict is saved once, even if the server crashes or its disk fails" {
  play(() => {
    here = Village.six_components()
    id = here.add_glaze("Celadon")
    judging = Server.firings.judge(id, Seen.of(here.hand_in(id)), pass)
    same_call = here.keeper.with_header("idempotency-key", "first-verdict")
    _ = simulate(() => same_call.post_call(judging))
    same_call.send(judging)
    expect here.sheet(id).verdicts.size == 1 and here.sheet(id).tile is none
  })
}

// ## Through the page

test "the keeper works through the tiles that are waiting" with test_tabs {
  play(() => {
    here = Village.six_components()
    (celadon, slip) = (here.add_glaze("Celadon"), here.add_glaze("Slip", ash: 100, clay: 900))
    _ = here.add_glaze("Amber")
    for id in [slip, celadon] { _ = here.hand_in(id) }
    here.deliver_ash(35)

    tab = here.keeper.open_tab("/firings")
    expect tab.texts(css(".tiles .name")) == ["Slip", "Celadon"]
    expect tab.texts(css(".tiles small"))[0] == "Tile 1, handed in by lan on Mar 1, 2027"
    expect tab.texts(css(".tiles li")).map(it => it.contains("no longer matches")) == [false, true]
    for (name, result) in [("Slip", "It failed"), ("Celadon", "It passed")] {
      tab.click("Record the firing of {name}")
      tab.click("Save the verdict")  // Nothing is saved until a result is chosen.
      tab.click(result)
      tab.click("Save the verdict")
    }

    expect tab.is_visible("No tiles are waiting.")
    expect rows_of(tab, "Every glaze")
      == ["Celadon | lan | Needs retest", "Slip | lan | Refused", "Amber | lan | Untested"]
  })
}

test "the table of every glaze goes by standing and then name, and shows no ranks" with test_tabs {
  play(() => {
    here = Village.six_components()
    for name in ["Slip", "amber", "Đất", "Honey"] { _ = here.add_glaze(name) }
    _ = here.approved_glaze("Tenmoku")
    tab = here.keeper.open_tab("/firings")
    expect tab.texts(css("th")) == ["Glaze", "Potter", "Standing"]
    expect tab.texts(css("td a")) == ["Tenmoku", "amber", "Đất", "Honey", "Slip"]
  })
}

test "a tile that replaces another isn't shown to the keeper as the same one" with test_tabs {
  play(() => {
    here = Village.six_components()
    id = here.add_glaze("Celadon")
    in_the_kiln = here.hand_in(id)
    here.deliver_ash(50)
    here.potter.send(Server.firings.take_back(id, Seen.of(in_the_kiln)))
    kill()
    start([])
    _ = here.hand_in(id)

    tab = here.keeper.open_tab("/firings")
    expect tab.texts(css(".tiles small")) == ["Tile 2, handed in by lan on Mar 1, 2027"]
    tab.click("Record the firing of Celadon")
    expect tab.is_visible("Celadon, tile 2")
  })
}

test "the withdrawal form says so if it will end a tile" with test_tabs {
  play(() => {
    here = Village.six_components()
    (id, is_waiting) = (here.approved_glaze("Celadon"), each(true, false))
    if is_waiting { _ = here.hand_in(id) }
    office = here.keeper.open_tab("/glazes/{id}")
    office.click("Withdraw the approval")
    expect office.screen().contains("This also ends tile 2, which is waiting.") == is_waiting
    office.type("Note for the potter", "It ran.")
    office.click("Withdraw it")
    office.click("Firings")
    expect office.is_visible("No tiles are waiting.")
  })
}

test "a keeper whose form was open through a withdrawal is told why it wasn't saved"
    with test_tabs {
  play(() => {
    (here, (second_keeper, _)) = (Village.six_components(), invited("tam", :keeper))
    id = here.approved_glaze("Jade")
    _ = here.hand_in(id)
    tab = second_keeper.open_tab("/firings")
    tab.click("Record the firing of Jade")
    tab.click("It passed")
    here.withdraw(id)
    tab.click("Save the verdict")
    expect tab.screen().contains("a withdrawal has ended it.")
    expect here.sheet(id).standing is :refused
  })
}

test "a potter reads each verdict, with what the tile was made of" with test_tabs {
  play(() => {
    here = Village.six_components()
    id = here.approved_glaze("Celadon")
    _ = here.hand_in(id)
    expect here.potter.open_tab("/glazes/{id}").texts(css(".standing-card button"))
      == ["Take the tile back"]

    here.deliver_ash(41)
    office = here.keeper.open_tab("/glazes/{id}")
    office.click("Withdraw the approval")
    office.type("Note for the potter", " ")
    office.click("Withdraw it")
    expect office.is_visible("Tell the potter why.")
    office.type("Note for the potter", "It ran onto the shelf.")
    office.click("Withdraw it")

    tab = here.potter.open_tab("/glazes/{id}")
    expect tab.texts(css(".verdicts strong")) == ["Approval withdrawn", "Tile 1 passed"]
    expect tab.is_visible("Refused") and tab.is_visible("It ran onto the shelf.")
    expect tab.texts(css(".verdicts small"))[1] == "Mar 1, 2027 · Kiln keeper"
    tab.click("What was in the tile")
    expect tab.texts(css("details div")) == ["Ash, batch 1: 400 g", "Clay, batch 1: 600 g"]
  })
}
