// What a recipe comes to, as it's being typed.
import editing { Draft }
import messages
import ../../share/material { Material }
import ../../share/mix { Mix, Portion, makeup_of }
import ../../src/recipes { Written }
import ./makeup { Figures, MakeupBar, in_grams }

table Say             | text: Literal? {
  makeup              | `Makeup`
  total(weight: Text) | `{weight} in all`
  incomplete          | `This is worked out once each ingredient has a weight.`
}

Say is translated

pub view RecipeOutlook(stock: List<Material>, recipe: Draft<Written>) {
  live typed = typed_mix(stock, recipe)

  <div class="card stack">
    <hgroup>
      <h2>{say(:makeup)}</h2>
      <p>
        if @typed is some(typed) {
          {say(:total(in_grams(typed.sum(it => it.grams))))}
        } else {
          {say(:incomplete)}
        }
      </p>
    </hgroup>
    if @typed is some(typed) {
      <MakeupBar makeup={makeup_of(typed)}/>
      <Figures of={makeup_of(typed)} unit="%"/>
    }
  </div>
}

// A makeup that left out an unfinished line would mislead, so that gives none.
fn typed_mix(stock: [Material], recipe: Draft<Written>) -> Mix? {
  var portions = List<Portion>()
  for line in recipe.ingredients {
    stocked = try stock.first_where(it => it.id == line.material_id.text())
    portions.push(stocked.weigh_out(try line.grams.value()))
  }

  Mix.of(portions)
}
