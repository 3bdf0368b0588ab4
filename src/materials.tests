import test_tabs { css }
import server/scenarios { anonymous }
import ./account { joined, signed_in }
import ./main { play }
import ./tabs { rows_of }
import ./village { Village, add_material, ash_analysis }

with scenarios

test "the keeper records a material, once its figures are possible" with test_tabs {
  play(() => {
    tab = signed_in("keeper").open_tab("/materials")
    expect tab.has_text(css("main"), "No materials have been recorded yet.")
    tab.click("Add a material")
    tab.type("Name", "Feldspar")
    tab.type("Silica", "88.5")
    tab.type("Alumina", "18")
    expect tab.is_visible("These add up to 106.50%.")
    tab.click("Save the material")
    expect tab.has_text(css("form"), "The components can't add up to more than 100%.")

    tab.type("Silica", "68.5")
    tab.click("Save the material")
    expect rows_of(tab, "Materials") == ["Feldspar | 68.50 | 18.00 | 0.00 | 0.00 | 0.00 | 0.00 | "]
  })
}

test "a potter reads the materials, and can't add one" with test_tabs {
  play(() => {
    lan = Village.six_components().potter
    tab = lan.open_tab("/materials")
    expect rows_of(tab, "Materials") == [
      "Ash | 20.00 | 5.00 | 40.00 | 4.00 | 10.00 | 1.00 | ",
      "Clay | 60.00 | 25.00 | 0.00 | 0.00 | 2.00 | 3.00 | ",
    ]
    expect not tab.is_visible("Add a material")
    expect add_material(lan, "Sand", ash_analysis) fails e and e.kind is :forbidden
    expect anonymous().send(Server.materials.list()) fails e and e.kind is :signed_out
  })
}

// The page refuses these before it sends them, so this writes the request itself.
test "the server takes an analysis of 100%, and no more" {
  play(() => {
    keeper = signed_in("keeper")
    others = `"silica":50,"alumina":20,"lime":10,"magnesia":10,"alkalis":5`
    for (iron, status) in [("5.01", 400), ("-0.01", 400), ("5", 200)] {
      body = `{"name":"Stone","batch":{"analysis":{` + others + `,"iron":` + iron + `}}}`
      expect keeper.post("/_calls/materials/add", body).status() == status
    }
  })
}

test "a new batch takes over, and the earlier one stays on record" with test_tabs {
  play(() => {
    tab = Village.six_components().keeper.open_tab("/materials")
    tab.click("Ash")
    tab.click("Record a new batch")
    tab.type("Where this batch came from", "Bakery")
    tab.type("Lime", "34.25")
    expect tab.is_visible("These add up to 74.25%.")
    tab.click("Put this batch in use")
    expect rows_of(tab, "Batches") == [
      "Batch 2 In use Mar 1, 2027 · Bakery Mark as mistyped | 20.00 | 5.00 | 34.25 | 4.00 | 10.00 | 1.00 | ",
      "Batch 1 Mar 1, 2027 Mark as mistyped | 20.00 | 5.00 | 40.00 | 4.00 | 10.00 | 1.00 | ",
    ]

    tab.click("Materials")
    expect rows_of(tab, "Materials")[0] == "Ash | 20.00 | 5.00 | 34.25 | 4.00 | 10.00 | 1.00 | "
  })
}

test "a batch from a screen that's out of date doesn't replace a newer one" {
  play(() => {
    here = Village.six_components()
    here.deliver_ash(30)
    late = Server.materials.add_batch(here.ash, Seen.of(1), NewBatch { analysis: ash_analysis })
    expect here.keeper.send(late) fails e and e.message.starts_with("Another batch has just been")
    expect here.potter.send(Server.materials.one(here.ash)).current().analysis.lime == 30
  })
}

test "the keeper renames a material and retires it" with test_tabs {
  play(() => {
    here = Village.six_components()
    tab = here.keeper.open_tab("/materials/{here.ash}")
    tab.click("Edit")
    tab.type("Name", "clay")
    tab.click("Save")
    expect tab.is_visible("There's already a material with that name.")
    tab.type("Name", "Wood ash")
    tab.click("Retired, so that it can't be added to a recipe")
    tab.click("Save")
    tab.click("Materials")
    expect tab.texts(css("tbody tr > :first-child")) == ["Clay", "Wood ash Retired"]
  })
}

test "a potter can't record a batch or edit a material" with test_tabs {
  play(() => {
    here = Village.six_components()
    tab = here.potter.open_tab("/materials/{here.ash}")
    expect not tab.is_visible("Record a new batch") and not tab.is_visible("Edit")
    tab.visit("/materials/{here.ash}/new-batch")
    expect tab.texts(css("h1")) == ["You don't have permission to do that."]

    batch = Server.materials.add_batch(here.ash, Seen.of(1), NewBatch { analysis: ash_analysis })
    expect here.potter.send(batch) fails e and e.kind is :forbidden
    saved = Details { name: "Ash", is_retired: false }
    retiring =
      Server.materials.update(here.ash, Edit.of(saved, Details { ..saved, is_retired: true }))
    expect here.potter.send(retiring) fails e and e.kind is :forbidden
  })
}

test "a material's page lists the glazes that have it, but not to a neighbor" with test_tabs {
  play(() => {
    here = Village.six_components()
    _ = here.approved_glaze("Celadon")
    (address, sand) = ("/materials/{here.ash}", add_material(here.keeper, "Sand", ash_analysis))
    expect rows_of(here.keeper.open_tab(address), "Glazes that have it")
      == ["Celadon | lan | Approved"]
    expect here.potter.open_tab(address).is_visible("Celadon")
    expect not here.potter.open_tab("/materials/{sand}").is_visible("Celadon")
    expect not joined("minh").open_tab(address).received_text().contains("Celadon")
  })
}
