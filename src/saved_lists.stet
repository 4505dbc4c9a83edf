// Saving a basket as final, and what its shopper can do with it afterward.
import calls { Seen }
import server/backend { Now, Tx, User }
import server/private_rows { Private }
import ../share/limits { max_saved_lists }
import ./access
import ./basket
import ./catalog { Pounds }
import ./choices { Dinner }
import ./needs { Meal }
import ./plan
import ./shopping_list { ListedDinner, ShoppingList }
import ./state { SavedList, State }

pub data Summary { key id: Text, saved_at: Moment, dinners: List<ListedDinner>, total: Pounds }

// `meals` has the recipes as they were, so that she can cook what she bought for.
pub data Final { saved_at: Moment, list: ShoppingList, meals: List<Meal>, ticks: List<Text> }

// The list is worked out again here, and only saved if it's the one that she saw. Returns its id.
export mutation save(user: User, edit db: State, edit tx: Tx, seen: Seen<ShoppingList>) -> Text {
  choices = access.choices(db, user)
  if choices.dinners.is_empty() {
    fail calls.invalid("Your basket is empty. If you've just saved it, it's under Saved.")
  }

  if choices.dinners.first_where(it => not db.recipes.has(it.recipe_id)) is some(removed) {
    fail calls.invalid("{removed.title} is no longer on the menu. Take it out first.")
  }

  if db.saved_lists.count_under(user.id) >= max_saved_lists {
    fail calls.invalid("You have {max_saved_lists} saved lists. Delete an old one first.")
  }

  meals = plan.meals(db, choices)
  lines = plan.lines(db, meals, choices, tx.now)
  seen.check_unchanged(ShoppingList(meals, lines), message: has_changed)

  id = tx.new_id()
  db.saved_lists.insert((user.id, id), Private(user.id, SavedList {
    saved_at: tx.now,
    meals,
    lines,
  }))

  db.baskets.remove(user.id)
  id
}

const has_changed = "Your list has changed since you saw it. Look it over, and then save again."

// The newest comes first.
export query all(user: User, db: State) -> List<Summary> {
  db.saved_lists.all().under(user.id).reversed().keys().map(((_, id)) => {
    saved = access.saved_list(db, user, id)
    ShoppingList { dinners, total, .. } = ShoppingList(saved.meals, saved.lines)
    Summary { id, saved_at: saved.saved_at, dinners, total }
  })
}

// This reads nothing that an editor can change.
export query one(user: User, db: State, id: Text) -> Final {
  SavedList { saved_at, meals, lines } = access.saved_list(db, user, id)
  Final { saved_at, list: ShoppingList(meals, lines), meals, ticks: access.ticks(db, user, id) }
}

export mutation set_ticked(
  user: User,
  edit db: State,
  ingredient_id: Text,
  id: Text,
  is_ticked: Bool,
) {
  lines = access.saved_list(db, user, id).lines
  if not lines.any(line => line.ingredient_id == ingredient_id and not line.purchases.is_empty()) {
    fail calls.invalid("That isn't on this list.")
  }

  var ticks = access.ticks(db, user, id).filter(it => it != ingredient_id)
  if is_ticked { ticks.push(ingredient_id) }
  db.ticks.put((user.id, id), Private(user.id, ticks))
}

// Adds a list's dinners to her basket. Any whose recipe has gone is added too, so that she's told.
export mutation cook_again(user: User, edit db: State, id: Text) {
  dinners = access.saved_list(db, user, id).meals.map(meal => Dinner {
    recipe_id: meal.recipe_id,
    title: meal.recipe.title,
    servings: meal.servings,
  })

  basket.add_dinners(edit db, user, dinners)
}

// An id is enough here, since what she saw can't have changed.
export mutation delete(user: User, edit db: State, id: Text) {
  _ = access.saved_list(db, user, id)
  db.saved_lists.remove((user.id, id))
  db.ticks.remove((user.id, id))
}
