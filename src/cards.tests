// The card at the top of a glaze's page: its advice, and what it says has changed.
import calls { Edit }
import test_tabs { css }
import server/scenarios
import ../share/recipe { Ingredient }
import ./main { play }
import ./recipes { Written }
import ./village { Village, add_material, clay_analysis, shed, village_of_four_glazes }

with scenarios, test_tabs

test "a card has its own advice for each standing" {
  play(() => {
    here = village_of_four_glazes()
    here.deliver_ash(35)
    tab = here.potter.open_tab("/glazes")
    for (name, advice) in [
      ("Celadon", "Its makeup has moved past the tolerance."),
      ("Runny", "Keep a mix made today out of the kiln until a new tile passes."),
      ("Slip", "A mix made today may go in the shared kiln."),
      ("Honey", "A mix made today stays out of the kiln until a test tile has passed."),
    ] {
      tab.click(name)
      expect tab.has_text(css(".standing-card"), advice)
      tab.back()
    }
  })
}

test "a card's advice is for a mix made today, whatever the buckets' standings" {
  play(() => {
    (here, jade) = shed()
    tab = here.potter.open_tab("/glazes/{jade}")
    card = css(".standing-card")
    expect tab.has_text(card, "past the tolerance. Keep a mix made today out of the kiln until")
    expect tab.texts(css(".buckets .standing")) == ["Approved", "Needs retest", "Approved"]

    here.fire(jade, has_passed: false)
    here.reweigh(jade, 450, 550)
    here.fire(jade)
    tab.reload()
    expect tab.has_text(card, "A mix made today may go in the shared kiln.")
    expect tab.texts(css(".buckets .standing")) == ["Approved", "Refused", "Approved"]

    here.tolerate_lime(3)
    here.reweigh(jade, 480, 520)
    here.fire(jade)
    here.reweigh(jade, 500, 500)
    tab.reload()
    expect tab.has_text(card, "withdrawn. Keep a mix made today out of the kiln until")

    here.remix(jade, [(here.ash, 500)])
    tab.reload()
    expect tab.has_text(card, "that passed. Keep a mix made today out of the kiln until")
  })
}

test "a potter is told what has changed since their tile was mixed" {
  play(() => {
    here = Village.six_components()
    id = here.approved_glaze("Celadon")
    here.deliver_ash(30)
    kaolin = Ingredient {
      material_id: add_material(here.keeper, "Kaolin", clay_analysis),
      grams: 600,
    }

    changed = Written {
      name: "Celadon",
      ingredients: [Ingredient { material_id: here.ash, grams: 410 }, kaolin],
    }

    _ = here.potter.send(Server.recipes.update(id, Edit.of(here.recipe("Celadon"), changed)))

    tab = here.potter.open_tab("/glazes/{id}")
    expect tab.texts(css(".standing-card h2")) == ["Needs retest"]
    expect tab.texts(css(".changes li")) == [
      "Ash went from batch 1 to batch 2.",
      "Ash went from 400 g to 410 g.",
      "Kaolin was added.",
      "Clay was taken out.",
    ]
  })
}

test "a card that says the makeup has moved leads its potter to suggested weights" {
  play(() => {
    here = Village.six_components()
    (id, link) =
      (here.approved_glaze("Celadon"), "Edit the recipe, and the book can suggest weights")
    expect not here.potter.open_tab("/glazes/{id}").is_visible(link)
    here.deliver_ash(44)
    expect not here.keeper.open_tab("/glazes/{id}").is_visible(link)
    tab = here.potter.open_tab("/glazes/{id}")
    tab.click(link)
    expect tab.is_visible("Suggest weights")

    here.remix(id, [(here.ash, 400)])
    expect not here.potter.open_tab("/glazes/{id}").is_visible(link)
  })
}

test "listing the same ingredients in another order isn't called a change" {
  play(() => {
    here = Village.six_components()
    (id, saved) = (here.approved_glaze("Celadon"), here.recipe("Celadon"))
    reordered = Written { ..saved, ingredients: saved.ingredients.reversed() }
    _ = here.potter.send(Server.recipes.update(id, Edit.of(saved, reordered)))
    expect not here.potter.open_tab("/glazes/{id}").is_visible("Since tile 1 was mixed:")
  })
}

test "changes are announced exactly when there are some to list" {
  set_time_limit(2m)
  play(() => {
    here = Village.six_components()
    (id, saved) = (here.approved_glaze("Celadon"), here.recipe("Celadon"))
    (is_restocked, is_reweighed) = (each(false, true), each(false, true))
    if is_restocked { here.deliver_ash(40) }
    var written = here.recipe("Celadon", ash: if is_reweighed { 401 } else { 400 })
    if each(false, true) { written.ingredients = written.ingredients.reversed() }
    _ = here.potter.send(Server.recipes.update(id, Edit.of(saved, written)))

    tab = here.potter.open_tab("/glazes/{id}")
    expect tab.count(css(".changes li")) == [is_restocked, is_reweighed].count(it => it)
    expect tab.is_visible("Since tile 1 was mixed:") == (is_restocked or is_reweighed)
  })
}
