// What a recipe comes to as it's being typed, and what saving it would do to its approval.
import editing { Draft }
import icons { Icon }
import messages
import ../../share/material { Material }
import ../../share/mix { Mix, Portion, makeup_of }
import ../../share/rebalance { rebalance }
import ../../share/standing { lapse_of, standing_of }
import ../../src/glazes { Sheet }
import ../../src/recipes { Written }
import ./comparison { MakeupReport }
import ./makeup { Figures, MakeupBar, in_grams }
import ./standings { grounds_of }

table Say             | text: Literal? {
  makeup              | `Makeup`
  total(weight: Text) | `{weight} in all`
  incomplete          | `This is worked out once each ingredient has a weight.`
  holds               | `With these weights, the approval holds.`
  lapses              | `With these weights, it needs a retest.`
  other_materials     | `With these materials, it needs a retest.`
  marked_tile         | `Its tile had a mistyped batch, so it needs a retest whatever the weights.`
  suggest             | `Suggest weights`
  none_found          | `The book found no weights that would do. Hand in a new tile.`
}

Say is translated

// `saved` is none for a new glaze.
pub view RecipeOutlook(stock: List<Material>, edit recipe: Draft<Written>, saved: Sheet? = none) {
  live typed = typed_mix(stock, @recipe)
  live total = @typed.map(portions => in_grams(portions.sum(it => it.grams)))

  <div class="card stack">
    <hgroup>
      <h2>{say(:makeup)}</h2>
      <p>
        {say(if @total is some(total) { :total(total) } else { :incomplete })}
      </p>
    </hgroup>
    if @typed is some(typed) {
      if saved is some(sheet) {
        <ApprovalOutlook
          typed={typed}
          sheet={sheet}
          on.suggest={for i, portion in value { @recipe.ingredients[i].grams.set(portion.grams) }}
        />
        <MakeupReport today={typed} sheet={sheet}/>
      } else {
        <MakeupBar makeup={makeup_of(typed)}/>
        <Figures of={makeup_of(typed)} unit="%"/>
      }
    }
  </div>
}

view ApprovalOutlook(typed: Mix, sheet: Sheet, on.suggest: Mix) {
  var tried_in_vain: Mix? = none
  live outlook = standing_of(typed, grounds_of(sheet))
  live lapse = lapse_of(typed, grounds_of(sheet))

  fn suggest() {
    match rebalance(typed, grounds_of(sheet)) {
      some(suggested) => on.suggest(suggested)
      none => @tried_in_vain = typed
    }
  }

  <div class="row outlook" role="status">
    if @outlook is :approved { <strong class="success">{say(:holds)}</strong> }
    if @lapse is some(:marked_tile) {
      <strong class="warning">{say(:marked_tile)}</strong>
    } else if @lapse is some(:other_materials) {
      <strong class="warning">{say(:other_materials)}</strong>
    } else if @outlook is :needs_retest {
      <strong class="warning">{say(:lapses)}</strong>
      <button type="button" on.click={suggest()}><Icon name={icons.scale}/>{say(:suggest)}</button>
      if @tried_in_vain == typed { <p class="muted">{say(:none_found)}</p> }
    }
  </div>
}

// A makeup that left out an unfinished line would mislead, so that gives none.
fn typed_mix(stock: [Material], recipe: Draft<Written>) -> Mix? {
  var portions = List<Portion>()
  for line in recipe.ingredients {
    stocked = try stock.first_where(it => it.id == line.material_id.text())
    portions.push(stocked.weigh_out(try line.grams.value()))
  }

  Mix.of(portions)
}
