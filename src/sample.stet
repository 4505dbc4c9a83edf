// A dozen dinners and their ingredients, for an editor to start from.
import calls
import server/backend { Staff, Tx }
import ./catalog { Recipe, Use, Uses, name_key }
import ./sample_ingredients
import ./sample_recipes
import ./state { IngredientTable, RecipeTable, State }

export mutation load(_: Staff, edit db: State, edit tx: Tx) {
  if db.ingredients.size() > 0 {
    fail calls.invalid("The sample can only be loaded while there are no ingredients.")
  }

  fill(edit db.ingredients, edit db.recipes, edit tx)
}

fn fill(edit ingredients: IngredientTable, edit recipes: RecipeTable, edit tx: Tx) {
  for ingredient in sample_ingredients.all { ingredients.insert(tx.new_id(), ingredient) }
  for recipe in sample_recipes.all { recipes.insert(tx.new_id(), with_ids(ingredients, recipe)) }
}

fn with_ids(ingredients: IngredientTable, recipe: Recipe) -> Recipe {
  uses = recipe.uses.map(use => Use { ..use, ingredient_id: id_of(ingredients, use.ingredient_id) })
  Recipe { ..recipe, uses: Uses(uses) }
}

fn id_of(ingredients: IngredientTable, name: Str) -> Text {
  claim ingredients.row(result) is not none

  ingredients.all_with_key(it => it.name, name_key(name)).keys().first()
    else panic("the sample has every ingredient")
}
