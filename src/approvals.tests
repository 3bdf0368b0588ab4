// A recipe can be within tolerance of its passed tile, and still need a retest.
import calls { Edit }
import test_tabs { css }
import server/scenarios
import ../share/components { Percentages }
import ../share/standing { Standing }
import ./account { joined }
import ./main { play }
import ./recipes { add_ingredient }
import ./register { Listing }
import ./village { Village }
import ./forecasts
import ./glazes
import ./tolerance

with scenarios, test_tabs

// The standing of Lan's only glaze, which has to be the same wherever it's shown.
fn agreed_standing(here: Village, id: Str) -> Standing {
  standing = here.sheet(id).standing
  expect here.lan.send(Server.register.list()).map(it => it.standing) == [standing]
  expect here.lan.send(Server.glazes.mine()).map(it => it.standing) == [standing]
  expect here.keeper.send(Server.glazes.summaries(none)).map(it => it.standing) == [standing]
  standing
}

test "a material that the tile didn't have ends the approval, until it's taken out" {
  play(() => {
    here = Village.plain()
    (id, _) = (here.approved_glaze("Honey", ash: 500, clay: 500), here.add_borax())
    tab = here.lan.open_tab("/glazes/{id}/edit")
    add_ingredient(tab, "Borax", "30")
    expect tab.texts(css(".outlook strong")) == ["With these materials, it needs a retest."]
    expect tab.count(css(".over")) == 0 and not tab.is_visible("Suggest weights")

    tab.click("Save the recipe")
    expect agreed_standing(here, id) is :needs_retest
    expect tab.has_text(
      css(".standing-card"),
      "Its materials aren't those of the tile that passed.",
    )
    expect tab.texts(css(".changes li")) == ["Borax was added."]
    expect joined("minh").send(Server.register.list())
      == [Listing { name: "Honey", standing: :needs_retest, is_mine: false, id: none }]

    here.remix(id, [(here.clay, 250), (here.ash, 250)])
    expect agreed_standing(here, id) is :approved
  })
}

test "no tolerance makes up for a material that's been taken out" {
  play(() => {
    here = Village.plain()
    id = here.add_glaze("Milk")
    here.remix(id, [(here.ash, 500), (here.clay, 500), (here.add_borax(), 10)])
    here.fire(id)
    here.reweigh(id, 500, 500)
    expect agreed_standing(here, id) is :needs_retest
    expect here.lan.open_tab("/glazes/{id}").texts(css(".changes li")) == ["Borax was taken out."]

    widest = Percentages {
      silica: 100,
      alumina: 100,
      lime: 100,
      magnesia: 100,
      alkalis: 100,
      iron: 100,
    }

    expect here.keeper.send(Server.forecasts.of_tolerance(widest)).is_empty()
    saved = here.keeper.send(Server.tolerance.current())
    _ = here.keeper.send(Server.tolerance.update(Edit.of(saved, widest)))
    expect agreed_standing(here, id) is :needs_retest

    here.fire(id)
    expect agreed_standing(here, id) is :approved
  })
}

test "the keeper is warned of a waiting tile whose glaze has gained a material" {
  play(() => {
    here = Village.plain()
    id = here.add_glaze("Honey", ash: 500, clay: 500)
    _ = here.hand_in(id)
    here.remix(id, [(here.ash, 500), (here.clay, 500), (here.add_borax(), 30)])
    expect here.keeper.open_tab("/firings").has_text(css(".tiles"), "it will need a retest.")
  })
}
