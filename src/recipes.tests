import test_tabs { css }
import server/scenarios { anonymous, kill, start, wait }
import ./account { joined }
import ./glazes
import ./main { play }
import ./tabs { add_ingredient }
import ./village { Village, add_material, clay_analysis }

with scenarios

test "only its potter and the keeper can read a recipe" {
  play(() => {
    here = Village.six_components()
    (id, minh) = (here.add_glaze("Celadon"), joined("minh"))
    for reader in [here.potter, here.keeper] {
      expect reader.send(Server.glazes.one(id)).written == here.recipe("Celadon")
    }

    expect minh.send(Server.glazes.one(id)) fails e and e.kind is :forbidden
    expect minh.send(Server.recipes.to_edit(id)) fails e and e.kind is :forbidden
    expect minh.send(Server.glazes.mine()).is_empty()
    expect anonymous().send(Server.glazes.one(id)) fails e and e.kind is :signed_out
  })
}

test "neither a neighbor nor the keeper can change or delete a recipe" {
  play(() => {
    here = Village.six_components()
    (id, saved) = (here.add_glaze("Celadon"), here.recipe("Celadon"))
    for other in [joined("minh"), here.keeper] {
      change = Server.recipes.update(id, Edit.of(saved, here.recipe("Mine now")))
      expect other.send(change) fails e and e.kind is :forbidden
      expect other.send(Server.recipes.delete(id, Seen.of(saved))) fails e and e.kind is :forbidden
    }
  })
}

test "a recipe can't have an unknown material, or the same one twice" {
  play(() => {
    here = Village.six_components()
    ash = Ingredient { material_id: here.ash, grams: 10 }
    twice = Written { name: "Ash", ingredients: [ash, ash] }
    expect here.potter.send(Server.recipes.add(twice)) fails e
      and e.message == "Ash is in the recipe twice."
    unknown = Written { name: "Gold", ingredients: [Ingredient { material_id: "gold", grams: 1 }] }
    expect here.potter.send(Server.recipes.add(unknown)) fails e
      and e.message == "There's no such material."
  })
}

test "a retired material stays in a recipe, and can't go into a new one" {
  play(() => {
    here = Village.six_components()
    id = here.add_glaze("Celadon")
    here.retire_ash()
    here.reweigh(id, 450, 550)
    expect here.add_glaze("Honey") fails e and e.message == "Ash has been retired."
  })
}

test "a recipe isn't changed or deleted from a screen that's out of date" {
  play(() => {
    here = Village.six_components()
    (id, was) = (here.add_glaze("Celadon"), here.recipe("Celadon"))
    here.reweigh(id, 450, 550)
    expect here.potter.send(Server.recipes.update(id, Edit.of(was, here.recipe("Jade")))) fails e
      and e.code == "changed_elsewhere"
    expect here.potter.send(Server.recipes.delete(id, Seen.of(was))) fails e
      and e.code == "changed_elsewhere"
  })
}

test "a glaze is added once, even if it's sent again after the server is killed" {
  play(() => {
    here = Village.six_components()
    same_call = here.potter.with_header("idempotency-key", "first-glaze")
    id = same_call.send(Server.recipes.add(here.recipe("Celadon")))
    kill()
    start([])
    expect same_call.send(Server.recipes.add(here.recipe("Celadon"))) == id
    expect here.potter.send(Server.glazes.mine()).size == 1
  })
}

// ## Through the page

test "a potter sees a recipe's makeup while typing it, and it's saved once" with test_tabs {
  play(() => {
    tab = Village.six_components().potter.open_tab("/glazes")
    tab.click("New glaze")
    tab.type("Name", "Celadon")
    add_ingredient(tab, "Ash", "400")
    add_ingredient(tab, "Clay", "600")
    expect tab.is_visible("1,000 g in all")
    expect tab.texts(css(".figures dt"))
      == ["Silica", "Alumina", "Lime", "Magnesia", "Alkalis", "Iron"]
    expect tab.texts(css(".figures dd"))
      == ["44.00%", "17.00%", "16.00%", "1.60%", "5.20%", "2.20%"]
    expect tab.attribute(css(".makeup-bar .of-lime"), "style") == "width: 16%;"

    tab.set_network(:lost_reply(1))
    tab.click("Save the recipe")
    wait(45s)
    tab.click("My glazes")
    expect tab.texts(css(".jars .name")) == ["Celadon"] and tab.is_visible("Untested")
  })
}

test "a mistake in a recipe is explained" with test_tabs {
  play(() => {
    here = Village.six_components()
    _ = here.add_glaze("Celadon")
    tab = here.potter.open_tab("/glazes/new")
    tab.type("Name", "Celadon")
    tab.click("Save the recipe")
    expect tab.has_text(css("form"), "A recipe needs from 1 to 20 materials.")
    add_ingredient(tab, "Ash", "0")
    tab.click("Save the recipe")
    expect tab.is_visible("Enter a weight from 0.1 to 100,000 grams.")
    tab.type("Grams of Ash", "0.5")
    tab.click("Save the recipe")
    expect tab.is_visible("The register already has a glaze with that name.")
  })
}

test "a potter takes an ingredient out of a recipe" with test_tabs {
  play(() => {
    here = Village.six_components()
    id = here.add_glaze("Celadon")
    tab = here.potter.open_tab("/glazes/{id}/edit")
    tab.click("Remove Ash")
    tab.click("Save the recipe")
    expect here.sheet(id).written.ingredients == [Ingredient { material_id: here.clay, grams: 600 }]
  })
}

test "suggested weights bring a lapsed approval back, once they're saved" with test_tabs {
  play(() => {
    here = Village.six_components()
    id = here.approved_glaze("Celadon")
    here.deliver_ash(44)
    tab = here.potter.open_tab("/glazes/{id}/edit")
    expect tab.is_visible("With these weights, it needs a retest.")
    tab.click("Suggest weights")
    expect (tab.value("Grams of Ash"), tab.value("Grams of Clay")) == ("375.0", "625.0")
    expect tab.is_visible("With these weights, the approval holds.")
    expect here.sheet(id).standing is :needs_retest
    tab.click("Save the recipe")
    expect here.sheet(id).standing is :approved
  })
}

test "suggested weights go to the right lines, in an order that the tile didn't have"
    with test_tabs {
  play(() => {
    here = Village.six_components()
    id = here.approved_glaze("Celadon")
    here.deliver_ash(44)
    tab = here.potter.open_tab("/glazes/{id}/edit")
    tab.click("Remove Ash")
    add_ingredient(tab, "Ash", "800")
    tab.type("Grams of Clay", "1200")
    tab.click("Suggest weights")
    expect (tab.value("Grams of Ash"), tab.value("Grams of Clay")) == ("750.0", "1250.0")
    tab.click("Save the recipe")
    expect here.sheet(id).standing is :approved
  })
}

test "a potter is told when no weights can be suggested" with test_tabs {
  play(() => {
    here = Village.six_components()
    id = here.approved_glaze("Celadon")
    here.deliver_ash(10)
    tab = here.potter.open_tab("/glazes/{id}/edit")
    tab.click("Suggest weights")
    expect tab.is_visible("The book found no weights that would do. Hand in a new tile.")
    expect tab.value("Grams of Ash") == "400.0"
  })
}

test "a potter works in Vietnamese, with a decimal comma" with test_tabs {
  play(() => {
    here = Village.six_components()
    (id, _) = (here.add_glaze("Men ngọc"), here.add_glaze("Men lam"))
    tab = here.potter.open_tab("/glazes/{id}")
    tab.click("Tiếng Việt")
    tab.click("Sửa bài men")
    tab.type("Số gam Ash", "400,5")
    expect tab.is_visible("Tổng cộng 1.000,5 g")
    tab.type("Tên", "Men lam")
    tab.click("Lưu bài men")
    expect tab.is_visible("Trong sổ đã có men mang tên này.")
    tab.type("Tên", "Men ngọc")
    tab.click("Lưu bài men")
    expect here.sheet(id).written == here.recipe("Men ngọc", ash: 400.5)

    tab.visit("/firings")
    expect tab.is_visible("Bạn không có quyền làm việc này.")
  })
}

test "a potter isn't offered a material that's retired or already in the recipe" with test_tabs {
  play(() => {
    here = Village.six_components()
    here.retire_ash()
    for name in ["Kaolin", "Feldspar"] { _ = add_material(here.keeper, name, clay_analysis) }
    tab = here.potter.open_tab("/glazes/new")
    add_ingredient(tab, "Clay", "100")
    tab.type("Add a material", "a")
    expect tab.texts(css("[role=option]")) == ["Feldspar", "Kaolin"]
  })
}
