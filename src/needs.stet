// How much of an ingredient some dinners need in all.
//
// Scaling a recipe gives fractions, such as a third of a lemon. Rounding each one would buy too
// much or too little, so they're added up exactly, and only the total is rounded.
import ./catalog { Recipe, Servings }
import ./cupboard { Amount }

// A recipe, and how many people she's cooking it for.
pub data Meal { key recipe_id: Text, recipe: Recipe, servings: Servings }

// Any number that a recipe may serve goes into this exactly. So one serving of any ingredient is a
// whole number of parts.
const parts_per_hundredth = 27_720
pub const parts_per_unit = 100 * parts_per_hundredth

claim every serves: Servings { parts_per_hundredth % serves == 0 }

pub spec fn parts_needed(meals: [Meal], ingredient_id: Str) -> Int {
  meals.sum(meal => {
    hundredths = meal.recipe.uses.sum(use => if use.ingredient_id == ingredient_id {
      use.amount.hundredths
    } else {
      0
    })

    hundredths * meal.servings * parts_per_hundredth / meal.recipe.serves
  })
}

pub fn total(meals: [Meal], ingredient_id: Str) -> Amount {
  // It's enough, and one unit less wouldn't be.
  claim result * parts_per_unit >= parts_needed(meals, ingredient_id)
  claim (result - 1) * parts_per_unit < parts_needed(meals, ingredient_id)

  Amount(meals.sum(meal => parts_in(meal, ingredient_id)).ceil_div(parts_per_unit))
}

// The claims above count in parts, as the code does. This says what that comes to in the recipe's
// own terms: one dinner needs its amount times servings ÷ serves, rounded up.
pub proof fn scales_to_servings(meal: Meal, ingredient_id: Str) {
  spec hundredths =
    meal.recipe.uses.filter(it => it.ingredient_id == ingredient_id).sum(it => it.amount.hundredths)
  claim if total([meal], ingredient_id) returns need {
    need * 100 * meal.recipe.serves >= hundredths * meal.servings
      and (need - 1) * 100 * meal.recipe.serves < hundredths * meal.servings
  }
}

fn parts_in(meal: Meal, ingredient_id: Str) -> Int {
  hundredths: Int = meal.recipe.uses
    .filter(use => use.ingredient_id == ingredient_id)
    .sum(use => use.amount.hundredths)
  hundredths * meal.servings * parts_per_hundredth / meal.recipe.serves
}
