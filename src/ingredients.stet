// The ingredients and their packs, as editors see and change them.
import calls { Edit, Seen }
import extra/text_order
import server/backend { Staff, Tx }
import ./catalog { Ingredient }
import ./state { State }

pub data ListedIngredient { key id: Text, ingredient: Ingredient }

export query list(_: Staff, db: State) -> List<ListedIngredient> {
  var listed =
    db.ingredients.all().map(row => ListedIngredient { id: row.key(), ingredient: row.value() })
  text_order.sort_by(edit listed, it => it.ingredient.label.name)
  listed
}

export query one(_: Staff, db: State, id: Text) -> ListedIngredient {
  ListedIngredient { id, ingredient: find(db, id) }
}

// allow(mass-assignment): an editor sets every field of an ingredient.
export mutation add(_: Staff, edit db: State, edit tx: Tx, ingredient: Ingredient) -> Text {
  id = tx.new_id()
  check_name_is_free(db, id, ingredient)
  db.ingredients.insert(id, ingredient)
  id
}

// allow(mass-assignment): an editor sets every field but the unit, which is checked.
export mutation update(_: Staff, edit db: State, id: Text, change: Edit<Ingredient>) -> Ingredient {
  saved = find(db, id)
  ingredient = change.over(saved)
  if ingredient.label.unit != saved.label.unit {
    fail calls.invalid(
      "An ingredient's unit can't change, since recipes and cupboards count in it."
    )
  }

  check_name_is_free(db, id, ingredient)
  db.ingredients.put(id, ingredient)
  ingredient
}

// allow(mass-assignment): what was seen is only compared.
export mutation remove(_: Staff, edit db: State, seen: Seen<ListedIngredient>) {
  id = seen.value.id
  ingredient = db.ingredients.get(id) else return
  seen.check_unchanged(ListedIngredient { id, ingredient })
  check_is_unused(db, id)
  db.ingredients.remove(id)
}

fn find(db: State, id: Str) -> Ingredient {
  db.ingredients.get(id) else fail calls.not_found("That ingredient has been removed.")
}

fn check_name_is_free(db: State, id: Str, ingredient: Ingredient) {
  (other_id, other) = db.ingredients.find(it => it.name, ingredient.name_key()) else return
  if other_id != id {
    fail calls.invalid(
      "There's already an ingredient called {other.label.name}.",
      field: "label.name",
    )
  }
}

fn check_is_unused(db: State, id: Str) {
  count = db.recipes.count_by(it => it.ingredient, id)
  if count == 0 { return }
  first = db.recipes.all_with_key(it => it.ingredient, id).limit(1).values()[0]
  others = if count > 1 { " and {count - 1} more" } else { "" }
  fail calls.invalid("It's used in {first.title}{others}. Take it out of every recipe first.")
}
