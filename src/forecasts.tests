import test_tabs { BrowserTab, css }
import server/scenarios { becomes_true }
import ../share/components { usual_tolerance }
import ./main { play }
import ./village { Village, ash_analysis, shed }

with scenarios, test_tabs

fn forecast(tab: BrowserTab) -> List<Text> { tab.texts(css(".forecast .name, .forecast .badge")) }

test "the keeper sees which approvals a batch would end or bring back" {
  play(() => {
    here = Village.six_components()
    (celadon, slip) =
      (here.approved_glaze("Celadon"), here.approved_glaze("Slip", ash: 100, clay: 900))
    here.deliver_ash(35)
    tab = here.keeper.open_tab("/materials/{here.ash}/new-batch")
    expect tab.is_visible("No approval would change.")
    tab.type("Lime", "38")
    expect forecast(tab) == ["Celadon", "Would be approved again"]
    tab.type("Lime", "29")
    expect forecast(tab) == ["Slip", "Would need a retest"]
    expect here.sheet(slip).standing is :approved

    tab.click("Put this batch in use")
    expect [celadon, slip].all(id => here.sheet(id).standing is :needs_retest)
  })
}

test "a tighter tolerance ends the approvals that the keeper was warned of" {
  play(() => {
    here = Village.six_components()
    _ = (here.approved_glaze("Celadon"), here.approved_glaze("Slip", ash: 100, clay: 900))
    here.deliver_ash(38)
    tab = here.keeper.open_tab("/materials/tolerance")
    tab.type("Lime", "0.5")
    expect forecast(tab) == ["Celadon", "Would need a retest"]
    tab.click("Save the tolerance")
    for address in ["/", "/glazes"] {
      expect here.potter.open_tab(address).texts(css(".is-needs_retest .name")) == ["Celadon"]
    }
  })
}

test "a tolerance's forecast lists the buckets in use that a failed tile would come to cover" {
  play(() => {
    (here, jade) = shed()
    here.fire(jade, has_passed: false)
    tab = here.keeper.open_tab("/materials/tolerance")
    tab.type("Lime", "2.99")
    expect forecast(tab) == [] and tab.is_visible("No approval would change.")
    tab.type("Lime", "3")
    expect forecast(tab) == ["Bucket 1", "Would be refused", "Bucket 3", "Would be refused"]
    expect not tab.is_visible("No approval would change.")

    here.potter.send(Server.buckets.set_empty(1, true))
    expect becomes_true(15s, () => forecast(tab) == ["Bucket 3", "Would be refused"])
    expect tab.texts(css(".forecast small")) == ["Jade"]
  })
}

test "a bucket is forecast with its glaze for a tolerance, and never for a batch" {
  play(() => {
    (here, _) = shed()
    tab = here.keeper.open_tab("/materials/tolerance")
    tab.type("Lime", "3")
    expect forecast(tab) == ["Jade", "Would be approved again", "Bucket 2", "Would be approved"]
    tab.click("Save the tolerance")
    tab.click("Change the tolerance")
    tab.type("Lime", "1")
    expect forecast(tab) == ["Jade", "Would need a retest", "Bucket 2", "Would need a retest"]

    tab.visit("/materials/{here.ash}/new-batch")
    tab.type("Lime", "50")
    expect forecast(tab) == ["Jade", "Would need a retest"]
  })
}

test "a potter can't try out batches or tolerances" {
  play(() => {
    here = Village.six_components()
    expect here.potter.send(Server.forecasts.of_batch(here.ash, ash_analysis)) fails e
      and e.kind is :forbidden
    expect here.potter.send(Server.forecasts.of_tolerance(usual_tolerance)) fails e
      and e.kind is :forbidden
  })
}
