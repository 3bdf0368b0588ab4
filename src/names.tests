import calls { Edit, Seen }
import tasks
import test_tabs
import server/scenarios { kill, start }
import ./account { joined, signed_in }
import ./firings
import ./main { play }
import ./materials { Details }
import ./register
import ./village { Village, add_material, ash_analysis }
import ./recipes

with scenarios

const used = "That name has been used before. Choose another."
const glaze_has_it = "The register already has a glaze with that name."
const material_has_it = "There's already a material with that name."
const no_name = "Enter a name of up to 60 characters."

// ## What counts as a name, and as the same one

test "a tone mark makes a different name" {
  play(() => {
    here = Village.six_components()
    expect here.add_glaze("Men rạn") != here.add_glaze("Men rắn")
  })
}

test "a name is the same whether or not a keyboard joins its tone marks to their letters" {
  play(() => {
    here = Village.six_components()
    _ = here.add_glaze("Men ng\u{1ecd}c")
    expect here.add_glaze("Men ngo\u{323}c") fails e and e.message == glaze_has_it
  })
}

test "a name that reads the same as a neighbor's is refused" {
  play(() => {
    here = Village.six_components()
    _ = joined("minh").send(Server.recipes.add(here.recipe("Men hỏa biến đỏ")))
    for name in [
      "Men hoả biến đỏ",  // Keyboards differ on which vowel takes the tone mark.
      "Men\u{a0}hỏa biến đỏ",
      "Men hỏa biến đỏ\u{200b}",
      "Men hỏa biến \u{d0}ỏ",
    ] {
      expect here.add_glaze(name) fails e and e.message == glaze_has_it
    }

    expect here.add_glaze("\u{200b}") fails e and e.message == no_name
  })
}

test "two materials can't share a name" {
  play(() => {
    expect add_material(Village.six_components().keeper, " ASH ", ash_analysis) fails e
      and e.message == material_has_it
  })
}

test "a material's name can't read the same as another's, or be invisible" {
  play(() => {
    keeper = signed_in("keeper")
    _ = add_material(keeper, "Thủy tinh", ash_analysis)
    expect add_material(keeper, "Thuỷ tinh", ash_analysis) fails e and e.message == material_has_it
    expect add_material(keeper, "\u{200b}", ash_analysis) fails e and e.message == no_name
  })
}

test "a blank Braille character in a name counts as a space" {
  play(() => {
    here = Village.three_components()
    next_door = here.neighbor("minh")
    for name in ["Jade", "Men lam"] { _ = here.add_glaze(name) }
    expect next_door.add_glaze("\u{2800}") fails e and e.message == no_name
    for name in ["Jade\u{2800}", "Men\u{2800}lam"] {
      expect next_door.add_glaze(name) fails e and e.message == glaze_has_it
    }

    id = next_door.add_glaze("Menlam")
    expect next_door.rename(id, "\u{2800}") fails e and e.message == no_name
    expect add_material(here.keeper, "\u{2800}", ash_analysis) fails e and e.message == no_name
    expect add_material(here.keeper, "Ash\u{2800}", ash_analysis) fails e
      and e.message == material_has_it
  })
}

test "a name has up to 60 characters" with test_tabs {
  play(() => {
    here = Village.three_components()
    for (tab, save) in [
      (here.potter.open_tab("/glazes/{here.add_glaze("Jade")}/edit"), "Save the recipe"),
      (here.keeper.open_tab("/materials/new"), "Save the material"),
    ] {
      tab.type("Name", "ọ".repeat(61))
      tab.click(save)
      expect tab.is_visible(no_name)
      tab.type("Name", "ọ".repeat(60))
      tab.click(save)
      expect not tab.is_visible(save) and tab.is_visible("ọ".repeat(60))
    }
  })
}

// ## Who gets a name, and keeps it

test "of three potters who choose the same name at once, one gets it" {
  play(() => {
    here = Village.six_components()
    potters = [here.potter, joined("minh"), joined("hoa")]
    names = ["Men ngọc", "MEN NGỌC", " men  ngọc"]
    simulate(only: [], () => {
      replies =
        tasks.map_index(3, i => potters[i].post_call(Server.recipes.add(here.recipe(names[i]))))
      expect replies.count(reply => reply.status() == 200) == 1
    })
  })
}

test "a glaze can't be renamed to a neighbor's name, and keeps its approval under a new one" {
  play(() => {
    here = Village.six_components()
    (id, saved) = (here.approved_glaze("Celadon"), here.recipe("Celadon"))
    _ = joined("minh").send(Server.recipes.add(here.recipe("Honey")))
    expect here.potter.send(Server.recipes.update(id, Edit.of(saved, here.recipe("honey")))) fails e
      and e.message == glaze_has_it
    _ = here.potter.send(Server.recipes.update(id, Edit.of(saved, here.recipe("Jade"))))
    expect here.sheet(id).standing is :approved
    expect here.add_glaze("Celadon") fails e and e.message.contains("has been used")
  })
}

fn edit_material(here: Village, id: Str, name: Str, is_retired: Bool = false) {
  saved = here.keeper.send(Server.materials.one(id))
  was = Details { name: saved.name, is_retired: saved.is_retired }
  _ = here.keeper.send(Server.materials.update(id, Edit.of(was, Details { name, is_retired })))
}

test "a material frees a name by a rename and not by retiring, and a glaze may share it" {
  play(() => {
    here = Village.three_components()
    jade = here.approved_glaze("Jade")
    edit_material(here, here.ash, "Wood ash")
    _ = add_material(here.keeper, "Ash", ash_analysis)
    expect here.sheet(jade).standing is :approved

    edit_material(here, here.clay, "Clay", is_retired: true)
    expect add_material(here.keeper, "CLAY", ash_analysis) fails e and e.message == material_has_it
    edit_material(here, here.clay, "CLAY")
    _ = here.add_glaze("Clay")
    _ = add_material(here.keeper, "Jade", ash_analysis)
    expect here.potter.send(Server.materials.list()).map(it => it.name)
      == ["Wood ash", "CLAY", "Ash", "Jade"]
  })
}

test "a judged glaze's names stay its own after it's renamed or deleted" {
  play(() => {
    here = Village.three_components()
    next_door = here.neighbor("minh")
    (runny, calm) = (here.add_glaze("Runny"), here.approved_glaze("Calm"))
    here.fire(runny, has_passed: false)
    here.delete(runny)
    expect next_door.potter.send(Server.register.list()).map(it => it.name) == ["Calm"]
    for _ in 0..2 {
      expect here.rename(calm, "Runny") fails e and e.message == used
      expect next_door.add_glaze("RUNNY") fails e and e.message == used
      kill()
      start([])
    }

    here.rename(calm, "Still")
    expect next_door.add_glaze("Calm") fails e and e.message == used
    here.rename(calm, "Calm")
    expect next_door.add_glaze("Still") fails e and e.message == used
  })
}

test "a name that a glaze gave up before its first verdict is free" {
  play(() => {
    here = Village.three_components()
    next_door = here.neighbor("minh")
    id = here.add_glaze("Trial")
    here.potter.send(Server.firings.take_back(id, Seen.of(here.hand_in(id))))
    here.rename(id, "Dawn")
    here.fire(id)
    next_door.delete(next_door.add_glaze("Trial"))
    expect here.sheet(here.add_glaze("Trial")).standing is :untested
  })
}

test "no neighbor gets a judged glaze's name by asking for it as it's given up" {
  play(() => {
    (here, minh) = (Village.six_components(), joined("minh"))
    id = here.approved_glaze("Calm")
    simulate(only: [], () => {
      _ = tasks.map_index(2, i => {
        if i == 0 {
          here.delete(id)
        } else {
          expect minh.send(Server.recipes.add(here.recipe("Calm"))) fails e and e.kind is :invalid
        }
      })
    })
  })
}

// ## Against a plain model

// Each of two potters has at most one glaze at a time.
type Potter = lan | minh
type Word = jade | moss | milk

// `name` adds their glaze if they have none, and otherwise renames it.
type Deed = name(Word, in_capitals: Bool) | judge(has_passed: Bool) | delete
type Steps = List<(Potter, Deed)> where 8 <= it.size <= 20

data ModelGlaze { id: Text, word: Word, is_judged: Bool = false }

// `owners` has the glaze that each name belongs to for good.
data Model { glazes: Map<Potter, ModelGlaze> = Map(), owners: Map<Word, Text> = Map() }

fn Model.is_free(self, word: Word, id: Str) -> Bool {
  (@owners.get(word) is none or @owners.get(word) == id)
    and @glazes.all((_, glaze) => glaze.word != word or glaze.id == id)
}

// Returns the glaze's id, or none if the name is refused.
fn try_name(here: Village, id: Str?, name: Str) -> Text? {
  {
    own_id = id else return here.add_glaze(name)
    here.rename(own_id, name)
    Text(own_id)
  } catch refusal {
    expect refusal.kind is :invalid
    none
  }
}

fn Model.play(edit self, here: Village, potter: Potter, deed: Deed) {
  own = copy @glazes.get(potter)
  match deed {
    :name(word, in_capitals) => {
      name: Text = if in_capitals { word.name.upper_ascii() } else { word.name }
      named = try_name(here, own?.id, name)
      expect (named is not none) == @is_free(word, own?.id else "")
      id = named else return
      @glazes[potter] = ModelGlaze { id, word, is_judged: own?.is_judged else false }
    }
    :judge(has_passed) => {
      glaze = own else return
      here.fire(glaze.id, has_passed)
      @glazes[potter] = ModelGlaze { ..glaze, is_judged: true }
    }
    :delete => here.delete((@glazes.swap_remove(potter) else return).id)
  }

  if @glazes.get(potter) is some(glaze) and glaze.is_judged { @owners[glaze.word] = glaze.id }
}

test "a name is refused just if another glaze bears it, or has borne it while judged" (
  steps: Steps,
) {
  set_time_limit(5m)
  play(() => {
    here = Village.six_components()
    homes = [here, here.neighbor("minh")]
    opening: [(Potter, Deed)] = [
      (:lan, :name(:jade, false)), (:lan, :judge(false)), (:minh, :name(:moss, false)),
    ]
    var model = Model {}
    for (potter, deed) in opening + steps { model.play(homes[Int(potter)], potter, deed) }
    for word in Word.all {
      expect (try_name(here, none, word.name) is not none) == model.is_free(word, "")
    }
  })
}
