// A recipe can be within tolerance of its passed tile, and still need a retest.
import calls { Edit }
import test_tabs { css }
import server/scenarios
import ../share/components { Percentages }
import ../share/mix { Grams }
import ../share/standing { Standing }
import ./account { joined }
import ./main { play }
import ./register { Listing }
import ./tabs { add_ingredient }
import ./village { Village, widest_tolerance }
import ./forecasts
import ./tolerance

with scenarios, test_tabs

test "a material that the tile didn't have ends the approval, until it's taken out" {
  play(() => {
    here = Village.three_components()
    (id, _) = (here.approved_glaze("Honey"), here.add_borax())
    tab = here.potter.open_tab("/glazes/{id}/edit")
    add_ingredient(tab, "Borax", "30")
    expect tab.texts(css(".outlook strong")) == ["With these materials, it needs a retest."]
    expect tab.count(css(".over")) == 0 and not tab.is_visible("Suggest weights")

    tab.click("Save the recipe")
    expect here.standings(id).glaze is :needs_retest
    expect tab.has_text(
      css(".standing-card"),
      "Its materials aren't those of the tile that passed.",
    )
    expect tab.texts(css(".changes li")) == ["Borax was added."]
    expect joined("minh").send(Server.register.list())
      == [Listing { name: "Honey", standing: :needs_retest, is_mine: false, id: none }]

    here.remix(id, [(here.clay, 250), (here.ash, 250)])
    expect here.standings(id).glaze is :approved
  })
}

test "no tolerance makes up for a material that's been taken out" {
  play(() => {
    here = Village.three_components()
    id = here.add_glaze("Milk")
    here.remix(id, [(here.ash, 500), (here.clay, 500), (here.add_borax(), 10)])
    here.fire(id)
    here.reweigh(id, 500, 500)
    expect here.standings(id).glaze is :needs_retest
    expect here.potter.open_tab("/glazes/{id}").texts(css(".changes li"))
      == ["Borax was taken out."]

    expect here.keeper.send(Server.forecasts.of_tolerance(widest_tolerance)).glazes.is_empty()
    saved = here.keeper.send(Server.tolerance.current())
    _ = here.keeper.send(Server.tolerance.update(Edit.of(saved, widest_tolerance)))
    expect here.standings(id).glaze is :needs_retest

    here.fire(id)
    expect here.standings(id).glaze is :approved
  })
}

test "the keeper is warned of a waiting tile whose glaze has gained a material" {
  play(() => {
    here = Village.three_components()
    id = here.add_glaze("Honey")
    _ = here.hand_in(id)
    here.remix(id, [(here.ash, 500), (here.clay, 500), (here.add_borax(), 30)])
    expect here.keeper.open_tab("/firings").has_text(css(".tiles"), "it will need a retest.")
  })
}

// Tile 1, of this much ash in a kilogram, fails or is withdrawn. Tile 2, of equal weights, passes.
fn mended_glaze(here: Village, ash: Grams, was_withdrawn: Bool = false) -> Text {
  id = here.add_glaze("Moss", ash, 1000 - ash)
  here.fire(id, has_passed: was_withdrawn)
  if was_withdrawn { here.withdraw(id) }
  here.reweigh(id, 500, 500)
  here.fire(id)
  id
}

test "the makeup of a failed or withdrawn tile needs a retest, until a tile of it passes" {
  play(() => {
    here = Village.three_components()
    id = mended_glaze(here, ash: 520, was_withdrawn: each(false, true))
    expect here.standings(id).glaze is :approved
    here.reweigh(id, 520, 480)
    expect here.standings(id).glaze is :needs_retest
    expect here.potter.open_tab("/glazes/{id}").has_text(css(".standing-card"), "that of tile 1,")
    here.reweigh(id, 260, 240)
    expect here.standings(id).glaze is :needs_retest
    here.reweigh(id, 510, 490)
    expect here.standings(id).glaze is :approved

    here.reweigh(id, 520, 480)
    here.fire(id)
    expect here.standings(id).glaze is :approved
    here.reweigh(id, 500, 500)
    expect here.standings(id).glaze is :approved
  })
}

test "the outlook warns of a failed tile's weights, and the search goes on past them" {
  play(() => {
    here = Village.three_components()
    tab = here.potter.open_tab("/glazes/{mended_glaze(here, ash: 510)}/edit")
    tab.type("Grams of Ash", "510")
    tab.type("Grams of Clay", "490")
    expect tab.texts(css(".outlook strong")) == ["With these weights, it needs a retest."]

    // From here, steps of 5 g first come within half the tolerance at 510 g.
    tab.type("Grams of Ash", "550")
    tab.type("Grams of Clay", "450")
    tab.click("Suggest weights")
    expect (tab.value("Grams of Ash"), tab.value("Grams of Clay")) == ("505.0", "495.0")
    expect tab.texts(css(".outlook strong")) == ["With these weights, the approval holds."]
  })
}

test "a forecast lists a glaze that a batch would give a failed tile's makeup" {
  play(() => {
    here = Village.three_components()
    id = mended_glaze(here, ash: 520)

    // Half of this and half of the clay have 34.4% silica, 14.6 alumina and 20.8 lime.
    ash = Percentages { silica: 18.8, alumina: 4.2, lime: 41.6 }
    forecast = here.keeper.send(Server.forecasts.of_batch(here.ash, ash))
    expect forecast.map(it => (it.id, it.standing)) == [(id, Standing.needs_retest)]
  })
}

test "the keeper is warned if a pass would leave a glaze at a failed tile's makeup" {
  play(() => {
    here = Village.three_components()
    id = mended_glaze(here, ash: 520)
    is_retrial = each(false, true)
    if is_retrial { here.reweigh(id, 520, 480) }
    _ = here.hand_in(id)
    here.reweigh(id, 520, 480)
    expect here.keeper.open_tab("/firings").screen().contains("it will need a retest.")
      != is_retrial
  })
}
