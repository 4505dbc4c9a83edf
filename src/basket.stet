// The basket that a shopper is filling. Each has one, and no export takes another's id.
import calls
import server/backend { Now, User }
import ../share/limits { max_dinners }
import ../share/packs { pence_for }
import ./access
import ./catalog { Servings }
import ./choices { Dinner, has_added }
import ./plan { Line }
import ./recipes
import ./shopping_list { ShoppingList }
import ./state { State }

// `removed` has the dinners that the list leaves out, since an editor has removed their recipes.
// `to_ask` has the lines that have a question, in the order to ask them.
pub data Basket { list: ShoppingList, removed: List<Dinner>, to_ask: List<Line> }

export query current(user: User, db: State, now: Now) -> Basket {
  spec hers = access.choices(db, user)
  spec her_meals = plan.meals(db, hers)

  // So all that's proved in plan.stet is true of what she's sent.
  claim succeeds
    and result.list == ShoppingList(her_meals, plan.lines(db, her_meals, hers, now))
    and result.to_ask == plan.to_ask_about(result.list.lines)

  // No dinner drops out without her being told, and she's only told if it has.
  claim succeeds and every dinner in hers.dinners {
    result.removed.has(dinner) != any listed in result.list.dinners {
      listed.recipe_id == dinner.recipe_id and listed.servings == dinner.servings
    }
  }

  claim succeeds and every dinner in result.removed { hers.dinners.has(dinner) }

  // The total is what the till will ask for those packs.
  claim succeeds
    and result.list.total.units == result.list.lines.sum(line => pence_for(line.purchases))

  choices = access.choices(db, user)
  meals = plan.meals(db, choices)
  lines = plan.lines(db, meals, choices, now)
  Basket {
    list: ShoppingList(meals, lines),
    removed: plan.removed(db, choices),
    to_ask: plan.to_ask_about(lines),
  }
}

// Adds the dinner, or changes its servings if it's there already.
export mutation choose(user: User, edit db: State, recipe_id: Text, servings: Servings) {
  spec before = access.choices(old db, user)
  claim succeeds == ((old db).recipes.row(recipe_id) is not none and before.has_room_for(recipe_id))
  claim if succeeds {
    after = access.choices(db, user)
    (any dinner in after.dinners {
      dinner.recipe_id == recipe_id and dinner.servings == servings
    })
      and (every other: Dinner {
        other.recipe_id == recipe_id or after.dinners.has(other) == before.dinners.has(other)
      })
      and identical(after.answers, before.answers)
      and access.only_basket_differs(old db, db, user)
  }

  dinner = Dinner { recipe_id, title: recipes.find(db, recipe_id).title, servings }
  add_dinners(edit db, user, [dinner])
}

pub fn add_dinners(edit db: State, user: User, dinners: [Dinner]) {
  spec before = access.choices(old db, user)
  claim if succeeds {
    has_added(before, access.choices(db, user), dinners)
      and access.only_basket_differs(old db, db, user)
  } else {
    identical(db, old db)
  }

  var choices = access.choices(db, user)
  if not choices.choose_all(dinners) {
    fail calls.invalid("A basket holds {max_dinners} dinners. Save this one, or take a dinner out.")
  }

  access.save_choices(edit db, user, choices)
}

export mutation take_out(user: User, edit db: State, recipe_id: Text) {
  spec before = access.choices(old db, user)
  claim access.choices(db, user).dinners == before.dinners.filter(it => it.recipe_id != recipe_id)
  claim identical(access.choices(db, user).answers, before.answers)
  claim access.only_basket_differs(old db, db, user)

  var choices = access.choices(db, user)
  choices.take_out(recipe_id)
  access.save_choices(edit db, user, choices)
}
