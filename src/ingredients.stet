// The ingredients and their packs, as editors see and change them.
import calls
import extra/text_order
import server/backend { Staff, Tx }
import ./catalog { Ingredient }
import ./state { State }

pub data ListedIngredient { key id: Text, ingredient: Ingredient }

export query list(_: Staff, db: State) -> List<ListedIngredient> {
  var listed =
    db.ingredients.all().map(row => ListedIngredient { id: row.key(), ingredient: row.value() })
  text_order.sort_by(edit listed, it => it.ingredient.label.name)
  listed
}

// allow(mass-assignment): an editor sets every field of an ingredient.
export mutation add(_: Staff, edit db: State, edit tx: Tx, ingredient: Ingredient) -> Text {
  id = tx.new_id()
  check_name_is_free(db, id, ingredient)
  db.ingredients.insert(id, ingredient)
  id
}

fn check_name_is_free(db: State, id: Str, ingredient: Ingredient) {
  (other_id, other) = db.ingredients.find(it => it.name, ingredient.name_key()) else return
  if other_id != id {
    fail calls.invalid(
      "There's already an ingredient called {other.label.name}.",
      field: "label.name",
    )
  }
}
