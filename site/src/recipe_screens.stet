// Where a potter writes a new recipe, or changes one.
import editing { Draft }
import messages
import router
import ../../src/glazes
import ../../src/materials
import ../../src/recipes { Written }
import ./layout { Heading, Shell }
import ./recipe_fields { RecipeFields }
import ./recipe_outlook { RecipeOutlook }

table Say                | text: Literal? {
  new_title              | `New glaze`
  edit_title(name: Text) | `Edit {name}`
  about                  | `Neighbors see the name. The rest is only for you and the keeper.`
  save                   | `Save the recipe`
  cancel                 | `Cancel`
}

Say is translated

view NewRecipeScreen() at "/glazes/new" in Shell {
  live stock = await Server.materials.list()
  var draft = Draft<Written>.blank()

  <Heading title={say(:new_title)} about={say(:about)}/>
  <form
    class="recipe-form"
    edits={edit @draft}
    key={1}
    on.submit={
      id = await Server.recipes.add(form)
      router.push("/glazes/{id}")
    }
  >
    <RecipeFields stock={@stock} recipe={edit @draft}/>
    <RecipeOutlook stock={@stock} recipe={edit @draft}/>
    <Buttons on.cancel={router.push("/glazes")}/>
  </form>
}

view EditRecipeScreen(id: Text) at "/glazes/{id}/edit" in Shell {
  live stock = await Server.materials.list()
  live saved = await Server.recipes.to_edit(id)
  live sheet = await Server.glazes.one(id)
  var draft = Draft.of(@saved)

  <Heading title={say(:edit_title(@saved.name))} about={say(:about)}/>
  <form
    class="recipe-form"
    edits={edit @draft}
    key={id}
    on.submit={
      await Server.recipes.update(id, form)
      router.push("/glazes/{id}")
    }
  >
    <RecipeFields stock={@stock} recipe={edit @draft}/>
    <RecipeOutlook stock={@stock} recipe={edit @draft} saved={@sheet}/>
    <Buttons on.cancel={router.push("/glazes/{id}")}/>
  </form>
}

view Buttons(on.cancel) {
  <footer>
    <button type="button" on.click={on.cancel()}>{say(:cancel)}</button>
    <button class="primary">{say(:save)}</button>
  </footer>
}
