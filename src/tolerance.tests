import test_tabs
import server/scenarios
import ../share/components { Percentages, usual_tolerance }
import ./account { joined, signed_in }
import ./main { play }

with scenarios

test "the keeper sets each component's tolerance" with test_tabs {
  play(() => {
    tab = signed_in("keeper").open_tab("/materials")
    tab.click("Change the tolerance")
    for i, name in ["Silica", "Alumina", "Lime", "Magnesia", "Alkalis", "Iron"] {
      tab.type(name, "{i}.25")
    }

    tab.click("Save the tolerance")
    expect joined("lan").open_tab("/materials").texts(test_tabs.css(".figures dd"))
      == ["±0.25", "±1.25", "±2.25", "±3.25", "±4.25", "±5.25"]
  })
}

test "a potter can't widen the tolerance" with test_tabs {
  play(() => {
    lan = joined("lan")
    expect not lan.open_tab("/materials").is_visible("Change the tolerance")
    wider = Edit.of(usual_tolerance, Percentages { ..usual_tolerance, lime: 50 })
    expect lan.send(Server.tolerance.update(wider)) fails e and e.kind is :forbidden
  })
}
