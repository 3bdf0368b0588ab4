import test_tabs { css }
import server/scenarios
import ./account { joined }
import ./main { play }
import ./village { Village, rows_of }

with scenarios, test_tabs

test "a potter reads their recipe, and scales it for a bucket" {
  play(() => {
    here = Village()
    _ = here.add_glaze("Celadon")
    here.deliver_ash(35)
    tab = here.lan.open_tab("/")
    tab.click("Celadon")
    expect tab.texts(css(".figures dd"))
      == ["44.00%", "17.00%", "14.00%", "1.60%", "5.20%", "2.20%"]
    expect rows_of(tab, "Ingredients") == ["Ash | 2 | 400 g", "Clay | 1 | 600 g"]
    tab.type("Grams to mix", "2501")
    expect rows_of(tab, "Ingredients")
      == ["Ash | 2 | 400 g | 1,000.4 g", "Clay | 1 | 600 g | 1,500.6 g"]
    expect tab.is_visible("As written, it makes 1,000 g.")
  })
}

test "each component is shown beside the tested tile's" {
  play(() => {
    here = Village()
    id = here.approved_glaze("Celadon")
    here.reweigh(id, 360, 640)
    tab = here.lan.open_tab("/glazes/{id}")
    expect rows_of(tab, "Makeup against the tested tile") == [
      "Silica | 44.00 | 45.60 | +1.60 | ±2.00 | Within",
      "Alumina | 17.00 | 17.80 | +0.80 | ±1.00 | Within",
      "Lime | 16.00 | 14.40 | −1.60 | ±1.00 | Over by 0.60",
      "Magnesia | 1.60 | 1.44 | −0.16 | ±0.50 | Within",
      "Alkalis | 5.20 | 4.88 | −0.32 | ±0.50 | Within",
      "Iron | 2.20 | 2.28 | +0.08 | ±0.50 | Within",
    ]
    expect tab.attribute(css(".over .gauge > span"), "style") == "left: 10%;"
  })
}

test "a shift that's over by less than the figures show says so" {
  play(() => {
    here = Village()
    id = here.approved_glaze("Celadon")
    here.deliver_ash(42.51)
    expect rows_of(here.lan.open_tab("/glazes/{id}"), "Makeup against the tested tile")[2]
      == "Lime | 16.00 | 17.00 | +1.00 | ±1.00 | Just over"
  })
}

test "the keeper can only read a glaze, and a neighbor who has its address gets nothing" {
  play(() => {
    here = Village()
    address = "/glazes/{here.add_glaze("Celadon", ash: 417.3)}"
    office = here.keeper.open_tab(address)
    expect office.is_visible("This is lan's private recipe.") and office.is_visible("417.3 g")
    expect not office.is_visible("Edit the recipe") and not office.is_visible("Delete")

    next_door = joined("minh").open_tab(address)
    expect next_door.is_visible("Only its potter and the keeper can open this glaze.")
    expect not next_door.received_text().contains("417.3")
  })
}

test "a potter deletes a glaze, which frees its name" {
  play(() => {
    here = Village()
    tab = here.lan.open_tab("/glazes/{here.approved_glaze("Celadon")}")
    tab.click("Delete")
    tab.click(css("dialog button", text: "Delete"))
    expect tab.address() == "/glazes" and tab.count(css(".jars li")) == 0
    expect here.sheet(here.add_glaze("Celadon")).standing is :untested
  })
}
