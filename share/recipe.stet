// What a potter writes down for a glaze.
import ./mix { Grams, max_ingredients }
import ./words { Note }

pub data Ingredient { key material_id: Text, grams: Grams }

pub type Ingredients = List<Ingredient>
  where 1 <= it.size <= max_ingredients, "A recipe needs from 1 to 20 materials."

pub data Recipe { ingredients: Ingredients, notes: Note }

pub fn Recipe.uses(self, material_id: Str) -> Bool {
  @ingredients.any(ingredient => ingredient.material_id == material_id)
}
