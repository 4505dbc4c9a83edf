// Saving a basket as final, and what its shopper can do with it afterward.
import calls { Seen }
import server/backend { Now, Tx, User }
import server/private_rows { Private }
import ../share/limits { max_saved_lists }
import ../share/packs { Packs, Pounds }
import ./access
import ./basket
import ./choices { Dinner }
import ./corrections
import ./needs { Meal }
import ./plan { Line }
import ./remembered
import ./remembered_amounts { has_leftovers, has_undone }
import ./shopping_list { ListedDinner, ShoppingList }
import ./state { IngredientTable, SavedList, State }

pub data Summary { key id: Text, saved_at: Moment, dinners: List<ListedDinner>, total: Pounds }

// `meals` has the recipes as they were, so that she can cook what she bought for. `ticks` is what
// her first `press_count` presses have left ticked. `packs` is what the page makes suggestions
// from, by ingredient id. They're today's if the list was saved before its own were kept.
pub data Final {
  saved_at: Moment,
  list: ShoppingList,
  meals: List<Meal>,
  packs: Map<Text, Packs>,
  are_packs_todays: Bool,
  ticks: List<Text>,
  press_count: Int,
}

// The list is worked out again here, and only saved if it's the one that she saw. Returns its id.
export mutation save(user: User, edit db: State, edit tx: Tx, seen: Seen<ShoppingList>) -> Text {
  spec was = old db

  // It's saved if it's the whole of her basket as it stands, and she has room for it.
  claim if basket.current(user, was, tx.now) returns shown {
    succeeds
      == (seen.value == shown.list
        and not shown.list.dinners.is_empty()
        and shown.removed.is_empty()
        and was.saved_lists.count_in(:under(user.id)) < 500)
  }

  // What's saved is the list that she saw, with the recipes that it was worked out from.
  claim if succeeds {
    saved = access.saved_list(db, user, result)
    ShoppingList(saved.meals, saved.lines) == seen.value
      and saved.meals == plan.meals(was, access.choices(was, user))
      and saved.saved_at == tx.now
  }

  // It keeps all of each ingredient's packs, as they were.
  claim if succeeds {
    saved = access.saved_list(db, user, result)
    saved.packs is some(kept) and every line in saved.lines {
      was.ingredients.row(line.ingredient_id) is some(ingredient)
        and kept.get(line.ingredient_id) == some(ingredient.packs)
    }
  }

  // What it leaves is remembered, and her other amounts are kept.
  claim if succeeds {
    (before, after) = (access.remembered(was, user), access.remembered(db, user))
    has_leftovers(before, after, was.ingredients, result, seen.value.lines, tx.now)
      and every id: Text {
        seen.value.lines.any(line => line.ingredient_id == id)
          or remembered.is_kept(was, user, after, id, tx.now)
      }
  }

  // That's worked out from nothing of anyone else's, which privacy.stet needs to know.
  claim if succeeds {
    after = remembered.tidied(was, user, tx.now)
      .after_list(was.ingredients, result, seen.value.lines, tx.now)
    identical(db.remembered.row(user.id), some(Private(user.id, after)))
  }

  // It takes no other list's place, and her answers go with the basket, so they aren't used twice.
  claim if succeeds {
    was.saved_lists.row((user.id, result)) is none
      and db.saved_lists.differs_only_at(was.saved_lists, (user.id, result))
      and db.baskets.row(user.id) is none
      and access.only_basket_differs(
        State { ..was, saved_lists: db.saved_lists, remembered: db.remembered },
        db,
        user,
      )
      and db.remembered.differs_only_at(was.remembered, user.id)
  } else {
    identical(db, was)
  }

  choices = access.choices(db, user)
  if choices.dinners.is_empty() {
    fail calls.invalid("Your basket is empty. If you've just saved it, it's under Saved.")
  }

  if plan.removed(db, choices).first() is some(removed) {
    fail calls.invalid("{removed.title} is no longer on the menu. Take it out first.")
  }

  if db.saved_lists.count_under(user.id) >= max_saved_lists {
    fail calls.invalid("You have {max_saved_lists} saved lists. Delete an old one first.")
  }

  meals = plan.meals(db, choices)
  lines = plan.lines(db, meals, choices, tx.now)
  seen.check_unchanged(ShoppingList(meals, lines), message: has_changed)

  packs = packs_on_sale(db.ingredients, lines)
  prove every line in lines {
    db.ingredients.row(line.ingredient_id) is some(ingredient)
      and line.label.name == ingredient.label.name
      and packs.get(line.ingredient_id) == some(ingredient.packs)
  }

  id = tx.new_id()
  left = remembered.tidied(db, user, tx.now).after_list(db.ingredients, id, lines, tx.now)
  access.save_remembered_and_basket(edit db, user, left, none)

  // allow(slow-guard): each save checks on purpose that the list covers its dinners.
  access.add_saved_list(edit db, user, id, SavedList { saved_at: tx.now, meals, lines, packs })
  id
}

const has_changed = "Your list has changed since you saw it. Look it over, and then save again."

// Leaves out an ingredient that has been renamed, since it may now be something else.
fn packs_on_sale(ingredients: IngredientTable, lines: [Line]) -> Map<Text, Packs> {
  claim every id: Text {
    if ingredients.row(id) is some(ingredient)
        and lines.any(
          line => line.ingredient_id == id and line.label.name == ingredient.label.name
        ) {
      result.get(id) == some(ingredient.packs)
    } else {
      not result.has(id)
    }
  }

  var packs = Map<Text, Packs>()
  for line in lines {
    if ingredients.get(line.ingredient_id) is some(ingredient)
        and ingredient.label.name == line.label.name {
      packs[line.ingredient_id] = ingredient.packs
    }
  }

  packs
}

// The newest comes first.
export query all(user: User, db: State) -> List<Summary> {
  spec ids = access.saved_list_ids(db, user)
  claim succeeds and result.size == ids.size and every i, id in ids {
    access.saved_list(db, user, id) returns saved and identical(result[i], summary(id, saved))
  }

  access.saved_list_ids(db, user).map(id => {
    summary(id, access.saved_list(db, user, id) catch _ { panic("its key was just found") })
  })
}

fn summary(id: Str, saved: SavedList) -> Summary {
  spec list = ShoppingList(saved.meals, saved.lines)
  claim result.id == id and result.saved_at == saved.saved_at
  claim result.dinners == list.dinners and result.total == list.total

  ShoppingList { dinners, total, .. } = ShoppingList(saved.meals, saved.lines)
  Summary { id, saved_at: saved.saved_at, dinners, total }
}

// This reads nothing that an editor can change, apart from the packs for a list that has none kept.
// site/src/presses.stet also calls it by its address.
export query one(user: User, db: State, id: Text) -> Final {
  claim succeeds == (db.saved_lists.row((user.id, id)) is not none)
  claim if succeeds {
    saved = access.saved_list(db, user, id)
    result.list == ShoppingList(saved.meals, saved.lines)
      and result.meals == saved.meals
      and result.saved_at == saved.saved_at
      and result.ticks == access.ticks(db, user, id)
      and result.press_count == access.press_count(db, user, id)
  }

  claim if succeeds {
    saved = access.saved_list(db, user, id)
    if saved.packs is some(kept) {
      result.packs == kept and not result.are_packs_todays
    } else {
      result.packs == packs_on_sale(db.ingredients, saved.lines) and result.are_packs_todays
    }
  }

  SavedList { saved_at, meals, lines, packs } = access.saved_list(db, user, id)
  Final {
    saved_at,
    list: ShoppingList(meals, lines),
    meals,
    are_packs_todays: packs is none,
    packs: packs else packs_on_sale(db.ingredients, lines),
    ticks: access.ticks(db, user, id),
    press_count: access.press_count(db, user, id),
  }
}

// Returns the `press_count` from which `one` has this press. The page calls it by its address, in
// site/src/presses.stet.
export mutation set_ticked(
  user: User,
  edit db: State,
  ingredient_id: Text,
  id: Text,
  is_ticked: Bool,
) -> Int {
  claim if succeeds {
    every other: Text {
      access.ticks(db, user, id).has(other)
        == if other == ingredient_id {
          is_ticked
        } else {
          access.ticks(old db, user, id).has(other)
        }
    }
  }

  claim if succeeds {
    result == access.press_count(db, user, id)
      and result == access.press_count(old db, user, id) + 1
  }

  claim identical(db, State { ..old db, ticks: db.ticks, press_counts: db.press_counts })
  claim if succeeds {
    db.ticks.differs_only_at(old db.ticks, (user.id, id))
      and db.press_counts.differs_only_at(old db.press_counts, (user.id, id))
  }

  lines = access.saved_list(db, user, id).lines
  if not lines.any(line => line.ingredient_id == ingredient_id and not line.purchases.is_empty()) {
    fail calls.invalid("That isn't on this list.")
  }

  var ticks = access.ticks(db, user, id).filter(it => it != ingredient_id)
  if is_ticked { ticks.push(ingredient_id) }
  count = access.press_count(db, user, id) + 1
  access.save_ticks(edit db, user, id, ticks, count)
  count
}

// Adds a list's dinners to her basket. Any whose recipe has gone is added too, so that she's told.
export mutation cook_again(user: User, edit db: State, id: Text) {
  // Each of its recipes is in her basket, for as many people as it was.
  claim if succeeds {
    meals = access.saved_list(old db, user, id).meals
    every meal in meals {
      any dinner in access.choices(db, user).dinners {
        dinner.recipe_id == meal.recipe_id and any cooked in meals {
          cooked.recipe_id == dinner.recipe_id and cooked.servings == dinner.servings
        }
      }
    }
  }

  // Her other dinners stay as they were, and nothing else is added.
  claim if succeeds {
    meals = access.saved_list(old db, user, id).meals
    every other: Dinner {
      meals.any(meal => meal.recipe_id == other.recipe_id)
        or access.choices(db, user).dinners.has(other)
          == access.choices(old db, user).dinners.has(other)
    }
  }

  // Last time's answers aren't counted on again.
  claim if succeeds {
    identical(access.choices(db, user).answers, access.choices(old db, user).answers)
      and access.only_basket_differs(old db, db, user)
  }

  dinners = access.saved_list(db, user, id).meals.map(meal => Dinner {
    recipe_id: meal.recipe_id,
    title: meal.recipe.title,
    servings: meal.servings,
  })

  basket.add_dinners(edit db, user, dinners)
}

// An id is enough here, since what she saw can't have changed. If she didn't use the list, what it
// did to her remembered amounts is taken back, and so are her answers that count on more than that
// leaves.
export mutation delete(user: User, edit db: State, now: Now, id: Text, was_unused: Bool = false) {
  claim succeeds == ((old db).saved_lists.row((user.id, id)) is not none)
  claim db.saved_lists.row((user.id, id)) is none
  claim if succeeds {
    identical(db, State {
      ..old db,
      saved_lists: db.saved_lists,
      ticks: db.ticks,
      press_counts: db.press_counts,
      remembered: if was_unused { db.remembered } else { old db.remembered },
      baskets: if was_unused { db.baskets } else { old db.baskets },
    })
      and db.baskets.differs_only_at(old db.baskets, user.id)
      and db.remembered.differs_only_at(old db.remembered, user.id)
      and db.saved_lists.differs_only_at(old db.saved_lists, (user.id, id))
      and db.ticks.differs_only_at(old db.ticks, (user.id, id))
      and db.press_counts.differs_only_at(old db.press_counts, (user.id, id))
  }

  claim if succeeds and was_unused {
    has_undone(access.remembered(old db, user), access.remembered(db, user), id)
  }

  // Her basket counts on no more than each amount that's put back, and her other answers stay.
  claim if succeeds and was_unused {
    (was, after) = (access.choices(old db, user), access.choices(db, user))
    after.dinners == was.dinners and every ingredient_id: Text {
      if was.answers.get(ingredient_id) is some(it)
          and access.remembered(old db, user).entries.get(ingredient_id) is some(entry)
          and entry.name == it.name
          and entry.undo is some(undo)
          and undo.list_id == id
          and it.stock.at_least
            > (if now < undo.remembered.deadline { undo.remembered.amount } else { 0 }) {
        not after.answers.has(ingredient_id)
      } else {
        after.answers.get(ingredient_id) == was.answers.get(ingredient_id)
      }
    }
  }

  _ = access.saved_list(db, user, id)
  access.remove_saved_list(edit db, user, id)
  if was_unused { corrections.apply(edit db, user, :didnt_use(id), now) }
}
