// Takes the steps under "Try it" in README.md. If this has to change, so do they.
import test_tabs { BrowserTab, css }
import server/scenarios
import ./account { signed_in }
import ./main { play }
import ./tabs { add_ingredient, rows_of }

fn add_material(tab: BrowserTab, name: Str, figures: [(Str, Str)]) {
  tab.click("Add a material")
  tab.type("Name", name)
  for (component, figure) in figures { tab.type(component, figure) }
  tab.click("Save the material")
}

test "the README's example goes from an empty book to an approval that a batch ends"
    with scenarios, test_tabs {
  play(() => {
    tab = signed_in("keeper").open_tab("/")
    tab.click("Materials")
    add_material(tab, "Ash", [("Silica", "20"), ("Alumina", "5"), ("Lime", "40")])
    add_material(tab, "Clay", [("Silica", "50"), ("Alumina", "25")])

    tab.click("My glazes")
    tab.click("New glaze")
    tab.type("Name", "Jade")
    for name in ["Ash", "Clay"] { add_ingredient(tab, name, "500") }
    tab.click("Save the recipe")
    standings = css(".standing-card h2, .buckets .standing")
    expect tab.texts(standings) == ["Untested"]
    expect tab.texts(css(".figures dd"))[..3] == ["35.00%", "15.00%", "20.00%"]

    tab.click("Hand in a test tile")
    tab.click("Hand it in")
    tab.click("Record the firing of Jade")
    tab.click("It passed")
    tab.click("Save the verdict")
    tab.click("Record a bucket")
    tab.click("Save the bucket")
    expect tab.is_visible("Bucket 1") and tab.texts(standings) == ["Approved", "Approved"]

    tab.click("Materials")
    tab.click("Ash")
    tab.click("Record a new batch")
    tab.type("Lime", "46")
    expect tab.texts(css(".forecast .name, .forecast .badge")) == ["Jade", "Would need a retest"]
    tab.click("Put this batch in use")

    tab.click("Register")
    tab.click(css("section.is-needs_retest a", text: "Jade"))
    expect rows_of(tab, "Makeup against the tested tile")[2]
      == "Lime | 20.00 | 23.00 | +3.00 | ±1.00 | Over by 2.00"
    expect tab.texts(standings) == ["Needs retest", "Approved"]
  })
}
