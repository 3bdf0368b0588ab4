import calls { Seen }
import tasks
import test_tabs { BrowserTab, css }
import server/scenarios { anonymous, becomes_true, kill, start, wait }
import ./account { joined }
import ./main { play }
import ./people { invited }
import ./tabs { rows_of }
import ./village { march, shed }
import ./firings

with scenarios

fn refusal_of(numbers: Str) -> Text {
  "The load wasn't saved. These buckets are unknown or not approved: {numbers}."
}

fn line(bucket: Int, glaze_name: Str = "Jade") -> LoadLine { LoadLine { bucket, glaze_name } }

test "a load is refused whole, naming each number that's unknown or not approved" {
  play(() => {
    (here, _) = shed()
    expect here.load([1, 2, 9]) fails e and e.message == refusal_of("2, 9")
    expect here.load([]) fails e and e.message == "Enter at least one bucket's number."

    (honey, runny) = (here.add_glaze("Honey"), here.add_glaze("Runny"))
    here.fire(runny, has_passed: false)
    numbers: List<Int> = [here.record_bucket(runny), here.record_bucket(honey), 3, 0, -1, 0]
    expect here.load(numbers) fails e and e.message == refusal_of("-1, 0, 4, 5")
    expect here.potter.send(Server.loads.list()).is_empty() and here.load([1]) == 1
  })
}

test "only a keeper records a load, and a visitor can't see them" {
  play(() => {
    (here, _) = shed()
    expect here.potter.send(Server.loads.record([1])) fails e and e.kind is :forbidden
    expect here.potter.send(Server.loads.look_up([1])) fails e and e.kind is :forbidden
    expect anonymous().send(Server.loads.list()) fails e and e.kind is :signed_out
  })
}

test "a load may have an empty bucket, counts a repeat once, and outlasts a withdrawal" {
  play(() => {
    ((here, jade), (second_keeper, _)) = (shed(), invited("tam", :keeper))
    here.potter.send(Server.buckets.set_empty(1, true))
    wait(9h)  // It's now March 2 in Vietnam, but not in UTC.
    expect here.load([3, 1, 3]) == 1
    expect here.buckets(jade).map(it => it.loads) == [[1], [], [1]]

    expect second_keeper.send(Server.loads.look_up([3, 9]))
      == [Label { number: 3, glaze_name: "Jade", standing: :approved, is_empty: false }]
    here.withdraw(jade)
    expect second_keeper.send(Server.loads.record([3])) fails e and e.message == refusal_of("3")
    expect here.potter.send(Server.loads.list())
      == [Load { number: 1, date: march(2), keeper: "Kiln keeper", lines: [line(1), line(3)] }]
  })
}

test "a load keeps its glazes' names through a rename, a deletion and a restart" {
  play(() => {
    ((here, jade), minh) = (shed(), joined("minh"))
    _ = here.load([1])
    here.rename(jade, "Pine")
    _ = here.load([3])
    here.delete(jade)
    kill()
    start([])
    expect minh.send(Server.loads.list()).map(it => (it.number, it.lines))
      == [(2, [line(3, "Pine")]), (1, [line(1)])]
    expect here.load([3]) fails e and e.message == refusal_of("3")

    next_door = here.with_potter(minh)
    expect next_door.record_bucket(next_door.add_glaze("Milk")) == 4
  })
}

test "of two loads and a withdrawal at once, just the loads that came first are saved" {
  play(() => {
    ((here, jade), (tam, _), (hoa, _)) = (shed(), invited("tam", :keeper), invited("hoa", :keeper))
    withdrawing = Server.firings.withdraw(jade, Seen.of(here.sheet(jade).verdicts[0]), "It ran.")
    attempts = [(tam, 1), (hoa, 3)]
    simulate(only: [], () => {
      won = tasks.map_index(3, i => {
        reply = if attempts.get(i) is some((keeper, bucket)) {
          keeper.post_call(Server.loads.record([bucket]))
        } else {
          here.keeper.post_call(withdrawing)
        }

        reply.status() == 200
      })

      saved = here.potter.send(Server.loads.list())
      expect won
        == [saved.any(it => it.lines == [line(1)]), saved.any(it => it.lines == [line(3)]), true]
      expect saved.reversed().map(it => it.number) == List.filled_by(saved.size, i => Int(i) + 1)
      expect here.load([1, 3]) fails e and e.message == refusal_of("1, 3")
    })
  })
}

test "a load is saved once, even if the server crashes or its disk fails" {
  play(() => {
    (here, _) = shed()
    same_call = here.keeper.with_header("idempotency-key", "first-load")
    _ = simulate(() => same_call.post_call(Server.loads.record([1, 3])))
    expect same_call.send(Server.loads.record([1, 3])) == 1
    expect here.potter.send(Server.loads.list()).map(it => it.lines) == [[line(1), line(3)]]
  })
}

// ## Through the page

fn chips(tab: BrowserTab) -> List<Text> { tab.texts(css(".chip .entered")) }

test "a keeper sees each bucket while entering a load, and everyone reads it back" with test_tabs {
  play(() => {
    (here, jade) = shed()
    here.potter.send(Server.buckets.set_empty(1, true))
    tab = here.keeper.open_tab("/loads")
    expect tab.is_visible("No loads have been recorded yet.")
    tab.click("Record a load")
    tab.click("Save the load")
    expect tab.has_text(css("form"), "Enter at least one bucket's number.")

    tab.type("Bucket numbers", "3")
    expect tab.texts(css("[role=option]")) == ["3 Jade Approved"]
    tab.type("Bucket numbers", "3, 2 9, 1, 3,")
    expect chips(tab)
      == ["3 Jade Approved", "2 Jade Needs retest", "9 Unknown", "1 Jade Approved Empty"]
    tab.click("Save the load")
    expect tab.has_text(css("form"), refusal_of("2, 9"))
    for number in [2, 9] { tab.click("Remove: {number}") }
    tab.click("Save the load")
    expect tab.address() == "/loads"

    here.rename(jade, "Pine")
    wait(9h)
    _ = here.load([3])
    next_door = joined("minh").open_tab("/loads")
    expect rows_of(next_door, "Kiln loads") == [
      "Load 2 | Mar 2, 2027 | Kiln keeper | 3 · Pine",
      "Load 1 | Mar 1, 2027 | Kiln keeper | 1 · Jade 3 · Jade",
    ]
    expect not next_door.is_visible("Record a load")
    expect here.potter.open_tab("/glazes/{jade}").texts(css(".buckets h3, .in-loads"))
      == ["Bucket 3", "In loads 1 and 2.", "Bucket 2", "Bucket 1", "In load 1."]
  })
}

test "a number that's still being typed is in the load, and a mistyped one stops it"
    with test_tabs {
  play(() => {
    (here, _) = shed()
    tab = here.keeper.open_tab("/loads/new")
    tab.type("Bucket numbers", "1, 3x")
    tab.click("Save the load")
    expect tab.has_text(css("form"), "“3x” isn't a bucket's number.")
    tab.click("Remove: 3x")
    tab.type("Bucket numbers", "3")
    tab.click("Save the load")
    expect here.potter.send(Server.loads.list()).map(it => it.lines) == [[line(1), line(3)]]
  })
}

test "a keeper who saw a bucket approved can't load it after a withdrawal" with test_tabs {
  play(() => {
    ((here, jade), (second_keeper, _)) = (shed(), invited("tam", :keeper))
    tab = second_keeper.open_tab("/loads/new")
    tab.type("Bucket numbers", "3,")
    expect chips(tab) == ["3 Jade Approved"]
    here.withdraw(jade)
    tab.click("Save the load")
    expect tab.has_text(css("form"), refusal_of("3"))
    expect becomes_true(15s, () => chips(tab) == ["3 Jade Refused"])
  })
}
