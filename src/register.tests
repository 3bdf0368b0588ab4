import calls { Seen }
import test_tabs { BrowserTab, css }
import server/scenarios { anonymous, becomes_true }
import ./account { joined }
import ./firings { Judgment }
import ./main { play }
import ./village { Village, pass }

with scenarios

fn names_under(tab: BrowserTab, wanted: Standing) -> List<Text> {
  tab.texts(css("section.is-{wanted.name} .name"))
}

test "a neighbor's open register shows which approvals a new batch ends" with test_tabs {
  play(() => {
    here = Village()
    _ = here.approved_glaze("Slip", ash: 100, clay: 900)
    _ = here.approved_glaze("Celadon")
    _ = here.add_glaze("Honey")
    runny = here.add_glaze("Runny")
    here.keeper.send(Server.firings.judge(runny, Seen.of(here.hand_in(runny)), Judgment {
      ..pass,
      has_passed: false,
    }))

    tab = joined("minh").open_tab("/")
    expect tab.texts(css("h2")) == ["Refused 1", "Approved 2", "Untested 1"]
    expect names_under(tab, :approved) == ["Celadon", "Slip"]

    // Celadon's lime falls by 2 points, and Slip's by half of one.
    here.deliver_ash(35)
    expect becomes_true(15s, () => tab.is_visible("1 of 4 glazes may go in the shared kiln today."))
    expect Standing.all.map(it => names_under(tab, it).join(","))
      == ["Celadon", "Runny", "Slip", "Honey"]
    expect Standing.all.all(it => tab.count(css("section.is-{it.name} .jar.is-{it.name}")) == 1)
    expect tab.count(css("main a")) == 0
  })
}

test "a neighbor is sent a name and a standing, and a visitor nothing" {
  play(() => {
    here = Village()
    id = here.approved_glaze("Celadon")
    public = Listing { name: "Celadon", standing: :approved, is_mine: false, id: none }
    expect joined("minh").send(Server.register.list()) == [public]
    expect here.keeper.send(Server.register.list()) == [Listing { ..public, id }]
    expect here.lan.send(Server.register.list()) == [Listing { ..public, id, is_mine: true }]
    expect anonymous().send(Server.register.list()) fails e and e.kind is :signed_out
  })
}

test "a glaze is found without typing its tone marks" with test_tabs {
  play(() => {
    here = Village()
    expect here.lan.open_tab("/").is_visible("No glazes have been entered yet.")
    for name in ["Men ngọc", "Men đỏ"] { _ = here.add_glaze(name) }
    tab = here.lan.open_tab("/")
    tab.type("Find a glaze", "men do")
    expect names_under(tab, :untested) == ["Men đỏ"]
    tab.type("Find a glaze", "lam")
    expect tab.is_visible("No glaze has that name.")
  })
}
