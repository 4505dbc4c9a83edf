// The basket that a shopper is filling. Each has one, and no export takes another's id.
import calls
import server/backend { Now, User }
import ../share/limits { max_dinners }
import ./access
import ./catalog { Servings }
import ./choices { Dinner }
import ./plan { Line }
import ./recipes
import ./shopping_list { ShoppingList }
import ./state { State }

// `removed` has the dinners that the list leaves out, since an editor has removed their recipes.
// `to_ask` has the lines that have a question, in the order to ask them.
pub data Basket { list: ShoppingList, removed: List<Dinner>, to_ask: List<Line> }

export query current(user: User, db: State, now: Now) -> Basket {
  choices = access.choices(db, user)
  meals = plan.meals(db, choices)
  lines = plan.lines(db, meals, choices, now)
  Basket {
    list: ShoppingList(meals, lines),
    removed: choices.dinners.filter(dinner => not db.recipes.has(dinner.recipe_id)),
    to_ask: plan.to_ask_about(lines),
  }
}

// Adds the dinner, or changes its servings if it's there already.
export mutation choose(user: User, edit db: State, recipe_id: Text, servings: Servings) {
  dinner = Dinner { recipe_id, title: recipes.find(db, recipe_id).title, servings }
  add_dinners(edit db, user, [dinner])
}

pub fn add_dinners(edit db: State, user: User, dinners: [Dinner]) {
  var choices = access.choices(db, user)
  for dinner in dinners {
    if not choices.choose(dinner) {
      fail calls.invalid(
        "A basket holds {max_dinners} dinners. Save this one, or take a dinner out."
      )
    }
  }

  access.save_choices(edit db, user, choices)
}

export mutation take_out(user: User, edit db: State, recipe_id: Text) {
  var choices = access.choices(db, user)
  choices.take_out(recipe_id)
  access.save_choices(edit db, user, choices)
}
