// A recipe's name, notes and ingredients, as fields.
import editing { Draft }
import icons { Icon }
import locale
import messages
import text_search
import widgets/combobox
import ../../share/material { Material, material_name }
import ../../src/recipes { Written }
import ./layout { Field }

table Say              | text: Literal? {
  name                 | `Name`
  notes                | `Notes on mixing and dipping`
  ingredients          | `Ingredients`
  grams_of(name: Text) | `Grams of {name}`
  remove(name: Text)   | `Remove {name}`
  add                  | `Add a material`
  no_stock             | `The keeper hasn't recorded any materials yet.`
  no_match             | `There's no such material to add. The keeper can record one.`
}

Say is translated

pub view RecipeFields(stock: List<Material>, edit recipe: Draft<Written>) {
  live unused =
    stock.filter(it => not @recipe.ingredients.any(line => line.material_id.text() == it.id))

  fn add(id: Str) {
    @recipe.ingredients.add().material_id.set(id)
    Window.focus("grams-{@recipe.ingredients.size - 1}")
  }

  <div class="card columns">
    <div class="stack">
      <Field label={say(:name)} value={edit @recipe.name} required/>
      <label>{say(:notes)} <textarea value={edit @recipe.notes}></textarea></label>
    </div>
    <div class="stack ingredients" role="group" aria-label={say(:ingredients)}>
      <strong>{say(:ingredients)}</strong>
      for i, line in @recipe.ingredients {
        name = material_name(stock, line.material_id.text())
        <div class="ingredient">
          <span>{name}</span>
          <label class="input">
            <input
              id="grams-{i}"
              aria-label={say(:grams_of(name))}
              inputmode="decimal"
              required
              value={edit @recipe.ingredients[i].grams}
            />
            <span>"g"</span>
          </label>
          <button
            type="button"
            class="ghost icon"
            aria-label={say(:remove(name))}
            on.click={_ = @recipe.ingredients.remove(i)}
          >
            <Icon name={icons.x}/>
          </button>
        </div>
      }
      if stock.is_empty() {
        <p class="muted">{say(:no_stock)}</p>
      } else {
        <MaterialPicker choices={@unused.filter(it => not it.is_retired)} on.pick={add(value)}/>
      }
    </div>
  </div>
}

view MaterialPicker(choices: List<Material>, on.pick: Text) {
  var typed = ""
  live options = matching(choices, @typed)

  <combobox.Combobox
    aria-label={say(:add)}
    placeholder={say(:add)}
    mode={:auto_highlight}
    text={@typed}
    options={@options}
    no_options={say(:no_match)}
    on.input={@typed = value}
    on.pick={
      @typed = ""
      on.pick(value.id)
    }
  >
    view row(option) { {option.name} }
  </combobox.Combobox>
}

fn matching(choices: [Material], typed: Str) -> List<Material> {
  var found = choices.filter(choice => text_search.contains(choice.name, typed.trim()))
  locale.sort_by(edit found, choice => choice.name)
  found
}
