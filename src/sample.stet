// A dozen dinners and their ingredients, for an editor to start from.
import calls
import unicode
import server/backend { Staff, Tx }
import ./catalog { Recipe, Use, Uses }
import ./sample_ingredients
import ./sample_recipes
import ./state { State }

export mutation load(_: Staff, edit db: State, edit tx: Tx) {
  if db.ingredients.size() > 0 {
    fail calls.invalid("The sample can only be loaded while there are no ingredients.")
  }

  for ingredient in sample_ingredients.all { db.ingredients.insert(tx.new_id(), ingredient) }
  for recipe in sample_recipes.all { db.recipes.insert(tx.new_id(), with_ids(db, recipe)) }
}

fn with_ids(db: State, recipe: Recipe) -> Recipe {
  uses = recipe.uses.map(use => Use { ..use, ingredient_id: id_of(db, use.ingredient_id) })
  Recipe { ..recipe, uses: Uses(uses) }
}

fn id_of(db: State, name: Str) -> Text {
  (id, _) = db.ingredients.find(it => it.name, unicode.name_key(name))
    else panic("the sample has every ingredient")
  id
}
