// The ingredients and their packs, as editors see and change them.
import calls { Edit, Seen }
import extra/text_order
import server/backend { Staff, Tx }
import ../share/labels { Label }
import ./catalog { Ingredient, name_key }
import ./state { State }

pub data ListedIngredient { key id: Text, ingredient: Ingredient }

export query list(_: Staff, db: State) -> List<ListedIngredient> {
  var listed =
    db.ingredients.all().map(row => ListedIngredient { id: row.key(), ingredient: row.value() })
  text_order.sort_by(edit listed, it => it.ingredient.label.name)
  listed
}

export query one(_: Staff, db: State, id: Text) -> ListedIngredient {
  ListedIngredient { id, ingredient: find(db, id) }
}

// allow(mass-assignment): an editor sets every field of an ingredient.
export mutation add(_: Staff, edit db: State, edit tx: Tx, ingredient: Ingredient) -> Text {
  id = tx.new_id()
  check_names(db, id, ingredient.label, none)
  db.ingredients.insert(id, ingredient)
  id
}

// allow(mass-assignment): an editor sets every field but the unit, which is checked.
export mutation update(_: Staff, edit db: State, id: Text, change: Edit<Ingredient>) -> Ingredient {
  saved = find(db, id)
  ingredient = change.over(saved)
  if ingredient.label.unit != saved.label.unit {
    fail calls.invalid(
      "An ingredient's unit can't change, since recipes and cupboards count in it."
    )
  }

  check_names(db, id, ingredient.label, saved.label)
  db.ingredients.put(id, ingredient)
  ingredient
}

// allow(mass-assignment): what was seen is only compared.
export mutation remove(_: Staff, edit db: State, seen: Seen<ListedIngredient>) {
  id = seen.value.id
  ingredient = db.ingredients.get(id) else return
  seen.check_unchanged(ListedIngredient { id, ingredient })
  check_is_unused(db, id)
  db.ingredients.remove(id)
}

fn find(db: State, id: Str) -> Ingredient {
  db.ingredients.get(id) else fail calls.not_found("That ingredient has been removed.")
}

// A name that `was` there already is let through, since an earlier release took more of them.
fn check_names(db: State, id: Str, label: Label, was: Label?) {
  if label.singular is some(singular) and was?.singular != label.singular {
    check_not_empty(singular, "label.singular")
  }

  if was?.name == some(label.name) { return }
  check_not_empty(label.name, "label.name")
  for row in db.ingredients.all_with_key(it => it.name, name_key(label.name)) {
    if row.key() != id {
      fail calls.invalid(
        "There's already an ingredient called {row.value().label.name}.",
        field: "label.name",
      )
    }
  }
}

fn check_not_empty(name: Str, field: Str) {
  if name_key(name).is_empty() {
    fail calls.invalid("Enter a name of up to 60 characters.", field: field)
  }
}

fn check_is_unused(db: State, id: Str) {
  count = db.recipes.count_by(it => it.ingredient, id)
  if count == 0 { return }
  first = db.recipes.all_with_key(it => it.ingredient, id).limit(1).values()[0]
  others = if count > 1 { " and {count - 1} more" } else { "" }
  fail calls.invalid("It's used in {first.title}{others}. Take it out of every recipe first.")
}
