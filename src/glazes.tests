import test_tabs { css }
import server/scenarios
import ./account { joined }
import ./main { play }
import ./tabs { add_ingredient, rows_of }
import ./village { Village }

with scenarios, test_tabs

test "a potter reads their recipe, and scales it for a bucket" {
  play(() => {
    here = Village.six_components()
    _ = here.add_glaze("Celadon")
    here.deliver_ash(35)
    tab = here.potter.open_tab("/")
    tab.click("Celadon")
    expect tab.texts(css(".figures dd"))
      == ["44.00%", "17.00%", "14.00%", "1.60%", "5.20%", "2.20%"]
    expect rows_of(tab, "Ingredients") == ["Ash | 2 | 400 g", "Clay | 1 | 600 g"]
    tab.type("Grams to mix", "2501")
    expect rows_of(tab, "Ingredients")
      == ["Ash | 2 | 400 g | 1,000.4 g", "Clay | 1 | 600 g | 1,500.6 g"]
    expect tab.is_visible("As written, it makes 1,000 g.")
  })
}

test "a scaled weight is rounded to 0.1 g, even if that leaves nothing" {
  play(() => {
    here = Village.three_components()
    jade = here.add_glaze("Jade")
    here.remix(jade, [(here.ash, 500), (here.clay, 500), (here.add_borax(), 0.1)])
    tab = here.potter.open_tab("/glazes/{jade}")
    tab.type("Grams to mix", "100")
    expect tab.texts(css(".weighing strong")) == ["50 g", "50 g", "0 g"]
    tab.type("Grams to mix", "10001")
    expect tab.texts(css(".weighing strong")) == ["5,000 g", "5,000 g", "1 g"]
  })
}

test "each component is shown beside the tested tile's" {
  play(() => {
    here = Village.six_components()
    id = here.approved_glaze("Celadon")
    here.reweigh(id, 360, 640)
    tab = here.potter.open_tab("/glazes/{id}")
    expect rows_of(tab, "Makeup against the tested tile") == [
      "Silica | 44.00 | 45.60 | +1.60 | ±2.00 | Within",
      "Alumina | 17.00 | 17.80 | +0.80 | ±1.00 | Within",
      "Lime | 16.00 | 14.40 | −1.60 | ±1.00 | Over by 0.60",
      "Magnesia | 1.60 | 1.44 | −0.16 | ±0.50 | Within",
      "Alkalis | 5.20 | 4.88 | −0.32 | ±0.50 | Within",
      "Iron | 2.20 | 2.28 | +0.08 | ±0.50 | Within",
    ]
    expect tab.attribute(css(".over .gauge > span"), "style") == "left: 10%;"
  })
}

test "a shift that's over by less than the figures show says so" {
  play(() => {
    here = Village.six_components()
    id = here.approved_glaze("Celadon")
    here.deliver_ash(42.51)
    expect rows_of(here.potter.open_tab("/glazes/{id}"), "Makeup against the tested tile")[2]
      == "Lime | 16.00 | 17.00 | +1.00 | ±1.00 | Just over"
  })
}

test "the keeper can only read a glaze, and a neighbor who has its address gets nothing" {
  play(() => {
    here = Village.six_components()
    address = "/glazes/{here.add_glaze("Celadon", ash: 417.3)}"
    office = here.keeper.open_tab(address)
    expect office.is_visible("This is lan's private recipe.") and office.is_visible("417.3 g")
    expect not office.is_visible("Edit the recipe") and not office.is_visible("Delete")

    next_door = joined("minh").open_tab(address)
    expect next_door.is_visible("Only its potter and the keeper can open this glaze.")
    expect not next_door.received_text().contains("417.3")
  })
}

test "a potter deletes a glaze, which frees its name unless it was judged" {
  play(() => {
    here = Village.six_components()
    (id, is_judged) = (here.add_glaze("Celadon"), each(false, true))
    if is_judged { here.fire(id) }
    tab = here.potter.open_tab("/glazes/{id}")
    tab.click("Delete")
    for warning in ["its buckets", "Loads keep their lines.", "its name can't be used again."] {
      expect tab.has_text(css("dialog"), warning)
    }

    tab.click(css("dialog button", text: "Delete"))
    expect tab.address() == "/glazes" and tab.count(css(".jars li")) == 0

    tab.click("New glaze")
    tab.type("Name", "Celadon")
    add_ingredient(tab, "Ash", "100")
    tab.click("Save the recipe")
    expect tab.is_visible("That name has been used before. Choose another.") == is_judged
    expect tab.is_visible("Untested") != is_judged
  })
}

test "a potter hands in a tile, and takes it back" {
  play(() => {
    here = Village.six_components()
    id = here.add_glaze("Celadon")
    expect not here.keeper.open_tab("/glazes/{id}").is_visible("Hand in a test tile")
    tab = here.potter.open_tab("/glazes/{id}")
    tab.click("Hand in a test tile")
    tab.click("Hand it in")
    expect tab.is_visible("Tile 1 was handed in on Mar 1, 2027, and is waiting for the keeper.")
    expect here.potter.open_tab("/glazes").is_visible("Tile 1 is waiting to be fired")
    tab.click("Take the tile back")
    tab.click("Take it back")
    expect here.sheet(id).tile is none and tab.is_visible("Hand in a test tile")
  })
}
