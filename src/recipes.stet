// The recipes, as editors change them. Shoppers read them through menu.stet.
import calls { Edit, Seen }
import server/backend { Staff, Tx }
import ./catalog { Recipe }
import ./state { State }

pub data ListedRecipe { key id: Text, recipe: Recipe }

export query one(_: Staff, db: State, id: Text) -> ListedRecipe {
  ListedRecipe { id, recipe: find(db, id) }
}

// allow(mass-assignment): an editor sets every field of a recipe.
export mutation add(_: Staff, edit db: State, edit tx: Tx, recipe: Recipe) -> Text {
  id = tx.new_id()
  check_ingredients_exist(db, recipe)
  db.recipes.insert(id, recipe)
  id
}

// allow(mass-assignment): an editor sets every field of a recipe.
export mutation update(_: Staff, edit db: State, id: Text, change: Edit<Recipe>) -> Recipe {
  recipe = change.over(find(db, id))
  check_ingredients_exist(db, recipe)
  db.recipes.put(id, recipe)
  recipe
}

// This doesn't ask whether it's in anyone's basket, since a refusal would give that away.
// allow(mass-assignment): what was seen is only compared.
export mutation remove(_: Staff, edit db: State, seen: Seen<ListedRecipe>) {
  id = seen.value.id
  recipe = db.recipes.get(id) else return
  seen.check_unchanged(ListedRecipe { id, recipe })
  db.recipes.remove(id)
}

pub fn find(db: State, id: Str) -> Recipe {
  db.recipes.get(id) else fail calls.not_found("That recipe has been removed.")
}

fn check_ingredients_exist(db: State, recipe: Recipe) {
  if not recipe.uses.all(it => db.ingredients.has(it.ingredient_id)) {
    fail calls.invalid(
      "One of these ingredients has just been removed. Take it out, and save again."
    )
  }
}
