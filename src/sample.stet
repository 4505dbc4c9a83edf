// A dozen dinners and their ingredients, for an editor to start from.
import calls
import server/backend { Staff, Tx }
import ./catalog { Use, Uses }
import ./sample_ingredients
import ./sample_recipes
import ./state { State }

export mutation load(_: Staff, edit db: State, edit tx: Tx) {
  if db.ingredients.size() > 0 {
    fail calls.invalid("The sample can only be loaded while there are no ingredients.")
  }

  var ids = Map<Text, Text>()  // by name
  for ingredient in sample_ingredients.all {
    id = tx.new_id()
    ids[ingredient.label.name] = id
    db.ingredients.insert(id, ingredient)
  }

  for sample in sample_recipes.all {
    var recipe = copy sample
    recipe.uses = Uses(sample.uses.map(use => Use {
      ..use,
      ingredient_id: ids.get(use.ingredient_id) else panic("the sample has every ingredient"),
    }))

    db.recipes.insert(tx.new_id(), recipe)
  }
}
