import test_tabs { css }
import server/scenarios { anonymous }
import ./account { signed_in }
import ./main { play }
import ./village { Village, add_material, ash_analysis, rows_of }

with scenarios

test "the keeper records a material, once its figures are possible" with test_tabs {
  play(() => {
    tab = signed_in("keeper").open_tab("/materials")
    expect tab.has_text(css("main"), "No materials have been recorded yet.")
    tab.click("Add a material")
    tab.type("Name", "Feldspar")
    tab.type("Silica", "88.5")
    tab.type("Alumina", "18")
    expect tab.is_visible("These add up to 106.50%.")
    tab.click("Save the material")
    expect tab.has_text(css("form"), "The components can't add up to more than 100%.")

    tab.type("Silica", "68.5")
    tab.click("Save the material")
    expect rows_of(tab, "Materials") == ["Feldspar | 68.50 | 18.00 | 0.00 | 0.00 | 0.00 | 0.00 | "]
  })
}

test "a potter reads the materials, and can't add one" with test_tabs {
  play(() => {
    lan = Village().lan
    tab = lan.open_tab("/materials")
    expect rows_of(tab, "Materials") == [
      "Ash | 20.00 | 5.00 | 40.00 | 4.00 | 10.00 | 1.00 | ",
      "Clay | 60.00 | 25.00 | 0.00 | 0.00 | 2.00 | 3.00 | ",
    ]
    expect not tab.is_visible("Add a material")
    expect add_material(lan, "Sand", ash_analysis) fails e and e.kind is :forbidden
    expect anonymous().send(Server.materials.list()) fails e and e.kind is :signed_out
  })
}

test "two materials can't share a name" {
  play(() => {
    expect add_material(Village().keeper, " ASH ", ash_analysis) fails e
      and e.message == "There's already a material with that name."
  })
}
