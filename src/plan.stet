// Turns a shopper's choices into a shopping list, at today's prices.
import ../share/labels { Label }
import ../share/packs {
  PackTable, Pounds, Purchase, amount_in, nothing_is_cheaper, nothing_leaves_less, pence_for,
}
import ./catalog { Aisle, Ingredient }
import ./choices { Choices, Dinner }
import ./cupboard { Amount, Question, Stock }
import ./needs { Meal, parts_needed, parts_per_unit }
import ./state { State }

// What to do about one ingredient. `purchases` is empty if the cupboard has enough.
pub data Line {
  key ingredient_id: Text,
  label: Label,
  aisle: Aisle,
  need: Amount,
  stock: Stock,
  purchases: List<Purchase>,
  cost: Pounds,
  leftover: Int,
  question: Question?,
}

// Leaves out any dinner whose recipe has been removed.
pub fn meals(db: State, choices: Choices) -> List<Meal> {
  claim every dinner in choices.dinners {
    if db.recipes.row(dinner.recipe_id) is some(recipe) {
      any meal in result {
        meal.recipe_id == dinner.recipe_id
          and meal.servings == dinner.servings
          and identical(meal.recipe, recipe)
      }
    }
  }

  claim result.size == choices.dinners.count(dinner => db.recipes.row(dinner.recipe_id) is not none)

  // Each meal is one of her dinners, and none is planned twice.
  claim every i, meal in result {
    (any dinner in choices.dinners {
      dinner.recipe_id == meal.recipe_id and dinner.servings == meal.servings
    })
      and identical(db.recipes.row(meal.recipe_id), some(meal.recipe))
      and every j in 0..i { result[j].recipe_id != meal.recipe_id }
  }

  choices.dinners.filter_map(dinner => Meal {
    recipe_id: dinner.recipe_id,
    recipe: try db.recipes.get(dinner.recipe_id),
    servings: dinner.servings,
  })
}

// The dinners that `meals` leaves out.
pub fn removed(db: State, choices: Choices) -> List<Dinner> {
  choices.dinners.filter(dinner => not db.recipes.has(dinner.recipe_id))
}

pub fn lines(db: State, meals: [Meal], choices: Choices, now: Moment) -> List<Line> {
  // Every ingredient of every meal is on the list, once.
  claim every meal in meals {
    every use in meal.recipe.uses {
      any line in result { line.ingredient_id == use.ingredient_id }
    }
  }

  claim every i, line in result {
    every j in 0..i { result[j].ingredient_id != line.ingredient_id }
  }

  // Nothing else is on it.
  claim every line in result { is_used(meals, line.ingredient_id) }

  // Nobody runs short, counting only the stock that she has confirmed.
  claim every line in result {
    (choices.stock(line.ingredient_id, line.label.name, now).at_least + amount_in(line.purchases))
        * parts_per_unit
      >= parts_needed(meals, line.ingredient_id)
  }

  // Nobody overpays, has more left over than the price requires, or is sent for a pack that isn't
  // on the shelf.
  claim every line in result {
    line.need == needs.total(meals, line.ingredient_id)
      and line.stock == choices.stock(line.ingredient_id, line.label.name, now)
      and db.ingredients.row(line.ingredient_id) is some(ingredient)
      and is_cheapest(line, ingredient)
  }

  // So the proofs about line_for's questions, below, are about these lines.
  claim every line in result {
    db.ingredients.row(line.ingredient_id) is some(ingredient)
      and identical(line, line_for(line.ingredient_id, ingredient, line.need, line.stock))
  }

  ingredient_ids(meals).map(id => one_line(db, meals, choices, now, id))
}

spec fn is_used(meals: [Meal], ingredient_id: Str) -> Bool {
  any meal in meals {
    any use in meal.recipe.uses { use.ingredient_id == ingredient_id }
  }
}

// The question on one ingredient's line, without working out the others.
pub fn question_about(
  db: State,
  meals: [Meal],
  choices: Choices,
  now: Moment,
  id: Str,
) -> Question? {
  claim if lines(db, meals, choices, now) returns all {
    (every line in all { line.ingredient_id != id or line.question == result })
      and (result is none or any line in all { line.ingredient_id == id })
  }

  if not db.ingredients.has(id) { return none }
  one_line(db, meals, choices, now, id).question
}

fn one_line(db: State, meals: [Meal], choices: Choices, now: Moment, id: Str) -> Line {
  ingredient = db.ingredients.get(id) else panic("an invariant keeps a recipe's ingredients")
  line_for(id, ingredient, needs.total(meals, id), choices.stock(id, ingredient.label.name, now))
}

fn ingredient_ids(meals: [Meal]) -> List<Text> {
  claim every meal in meals {
    every use in meal.recipe.uses { result.has(use.ingredient_id) }
  }

  claim every i, id in result {
    is_used(meals, id) and every j in 0..i { result[j] != id }
  }

  var ids = List<Text>()
  for use in meals.flat_map(meal => meal.recipe.uses) {
    if not ids.has(use.ingredient_id) { ids.push(use.ingredient_id) }
  }

  ids
}

spec fn is_cheapest(line: Line, ingredient: Ingredient) -> Bool {
  missing = max(0, line.need - line.stock.at_least)
  line.purchases.all(it => ingredient.packs.has(it.pack) and it.count >= 1)
    and line.cost.units == pence_for(line.purchases)
    and nothing_is_cheaper(ingredient.packs, missing, line.cost.units)
    and nothing_leaves_less(ingredient.packs, missing, line.cost.units, amount_in(line.purchases))
}

fn line_for(ingredient_id: Str, ingredient: Ingredient, need: Amount, stock: Stock) -> Line {
  claim result.ingredient_id == ingredient_id and result.need == need and result.stock == stock
  claim result.label == ingredient.label and result.aisle == ingredient.aisle
  claim result.leftover == stock.at_least + amount_in(result.purchases) - need
  claim result.leftover >= 0
  claim is_cheapest(result, ingredient)

  table = PackTable(ingredient.packs, need)
  missing = max(0, need - stock.at_least)
  purchases = table.cheapest(missing)
  Line {
    ingredient_id,
    label: ingredient.label,
    aisle: ingredient.aisle,
    need,
    stock,
    purchases,
    cost: Pounds.units(table.pence(missing)),
    leftover: stock.at_least + purchases.sum(it => it.count * it.pack.size) - need,
    question: cupboard.best_question(table, need, stock),
  }
}

// No question is pointless: the answer isn't known yet, and a yes takes just what was promised off
// the list's own price.
pub proof fn a_yes_saves_money(id: Str, ingredient: Ingredient, need: Amount, stock: Stock) {
  spec before = line_for(id, ingredient, need, stock)
  claim if before.question is some(question) {
    question.pence_saved > 0
      and question.amount > stock.at_least
      and stock.allows(question.amount)
      and line_for(id, ingredient, need, stock.after(:at_least(question.amount))).cost.units
        == before.cost.units - question.pence_saved
  }
}

// Counting the cupboard exactly couldn't save more than the question offers. So once the questions
// run out, it couldn't save a penny.
pub proof fn no_saving_is_missed(
  id: Str,
  ingredient: Ingredient,
  need: Amount,
  stock: Stock,
  counted: Amount,
) {
  spec before = line_for(id, ingredient, need, stock)
  claim if stock.allows(counted) {
    line_for(id, ingredient, need, Stock { at_least: counted }).cost.units
      >= before.cost.units - before.pence_to_save()
  }
}

pub fn Line.pence_to_save(self) -> Int {
  claim if @question is some(question) { result == question.pence_saved } else { result == 0 }

  @question?.pence_saved else 0
}

// The lines that have a question, starting with the one that could save the most.
pub fn to_ask_about(all: [Line]) -> List<Line> {
  claim is_permutation(result, all.filter(line => line.question is not none))
  claim every i in 1..result.size { result[i - 1].pence_to_save() >= result[i].pence_to_save() }

  all.filter(line => line.question is not none).sorted_by(line => -line.pence_to_save())
}
