import test_tabs { BrowserTab, css }
import server/scenarios { anonymous, becomes_true }
import ./account { joined }
import ./main { play }
import ./village { Village, shed, village_of_four_glazes }
import ./buckets

with scenarios

fn names_under(tab: BrowserTab, wanted: Standing) -> List<Text> {
  tab.texts(css("section.is-{wanted.name} .name"))
}

test "a neighbor's open register shows which approvals a new batch ends" with test_tabs {
  play(() => {
    here = village_of_four_glazes()
    tab = joined("minh").open_tab("/")
    expect tab.texts(css("h2")) == ["Refused 1", "Approved 2", "Untested 1"]
    expect names_under(tab, :approved) == ["Celadon", "Slip"]

    // Celadon's lime falls by 2 points, and Slip's by half of one.
    here.deliver_ash(35)
    expect becomes_true(
      15s,
      () => tab.is_visible("1 of 4 glazes would be approved if mixed today."),
    )
    expect Standing.all.map(it => names_under(tab, it).join(","))
      == ["Celadon", "Runny", "Slip", "Honey"]
    expect Standing.all.all(it => tab.count(css("section.is-{it.name} .jar.is-{it.name}")) == 1)
    expect tab.count(css("main a")) == 0
  })
}

test "the menu leads back to the register" with test_tabs {
  play(() => {
    tab = Village.six_components().potter.open_tab("/materials")
    tab.click(css("nav a", text: "Register"))
    expect tab.texts(css("h1")) == ["Glaze register"]
    expect tab.texts(css("nav [aria-current=page]")) == ["Register"]
  })
}

test "a neighbor is sent a name and a standing, and a visitor nothing" {
  play(() => {
    here = Village.six_components()
    id = here.approved_glaze("Celadon")
    public = Listing { name: "Celadon", standing: :approved, is_mine: false, id: none }
    expect joined("minh").send(Server.register.list()) == [public]
    expect here.keeper.send(Server.register.list()) == [Listing { ..public, id }]
    expect here.potter.send(Server.register.list()) == [Listing { ..public, id, is_mine: true }]
    expect anonymous().send(Server.register.list()) fails e and e.kind is :signed_out
  })
}

test "a glaze is found without typing its tone marks" with test_tabs {
  play(() => {
    here = Village.six_components()
    expect here.potter.open_tab("/").is_visible("No glazes have been entered yet.")
    for name in ["Men ngọc", "Men đỏ"] { _ = here.add_glaze(name) }
    tab = here.potter.open_tab("/")
    tab.type("Find a glaze", "men do")
    expect names_under(tab, :untested) == ["Men đỏ"]
    tab.type("Find a glaze", "lam")
    expect tab.is_visible("No glaze has that name.")
  })
}

test "each standing has its own advice and its own jar, most urgent first" with test_tabs {
  play(() => {
    here = village_of_four_glazes()
    here.deliver_ash(35)
    tab = here.potter.open_tab("/")
    expect tab.texts(css("section hgroup p")) == [
      "Their approval doesn't cover them as they'd be mixed today. Use only their approved buckets.",
      "They failed a test, or the keeper withdrew their approval.",
      "They passed a test firing, and still match what was tested.",
      "They stay out of the kiln until a test tile has passed.",
    ]
    expect Standing.all.map(it => tab.count(css(".jar.is-{it.name} .glaze"))) == [1, 1, 1, 0]
    expect Standing.all.map(it => tab.count(css(".jar.is-{it.name} .drips"))) == [1, 1, 0, 0]

    tab.click("My glazes")
    expect tab.texts(css(".jars .name")) == ["Celadon", "Runny", "Slip", "Honey"]
  })
}

test "a neighbor sees the standing of each bucket that isn't empty, and nothing more"
    with test_tabs {
  play(() => {
    ((here, _), minh) = (shed(), joined("minh"))
    tab = minh.open_tab("/")
    expect names_under(tab, :needs_retest) == ["Jade"]
    expect tab.texts(css(".listed-buckets li"))
      == ["Bucket 1 Approved", "Bucket 2 Needs retest", "Bucket 3 Approved"]

    here.potter.send(Server.buckets.set_empty(1, true))
    expect becomes_true(15s, () => tab.count(css(".listed-buckets li")) == 2)
    in_use = [
      BucketListing { number: 2, standing: :needs_retest },
      BucketListing { number: 3, standing: :approved },
    ]
    expect minh.send(Server.register.list()) == [
      Listing { name: "Jade", standing: :needs_retest, is_mine: false, id: none, buckets: in_use },
    ]
  })
}

test "a bucket's whole number finds its glaze, unless it's empty" with test_tabs {
  play(() => {
    (here, _) = shed()
    (honey, _) = (here.add_glaze("Honey"), here.add_glaze("Slip 3"))
    for _ in 4..=12 { _ = here.record_bucket(honey) }
    here.potter.send(Server.buckets.set_empty(1, true))
    tab = joined("minh").open_tab("/")
    expect tab.texts(css("section.is-untested .listed-buckets li"))
      == List.filled_by(9, i => "Bucket {i + 4} Untested")
    for (search, found) in [("2", "Jade"), (" 12 ", "Honey"), ("3", "Jade,Slip 3"), ("1", "")] {
      tab.type("Find a glaze", search)
      expect tab.texts(css(".name")).join(",") == found
    }

    expect tab.is_visible("No glaze has that name, or a bucket in use with that number.")
  })
}

test "wherever a glaze's standing is shown, it's said to be for today's mix" with test_tabs {
  play(() => {
    (here, jade) = shed()
    tabs = ["/", "/glazes", "/glazes/{jade}", "/materials/{here.ash}"].map(
      it => here.potter.open_tab(it)
    )
    for tab in tabs + [here.keeper.open_tab("/firings")] {
      expect tab.is_visible(
        "A glaze's standing is for today's recipe and batches. A bucket goes by its own."
      )
    }
  })
}
