import ../share/limits { max_dinners, max_servings }
import ./helpers/kitchen { fried_rice, omelette, use }

fn lemon_meal(lemons: Str, serves: Servings, servings: Servings) -> Meal {
  Meal {
    recipe_id: "",
    recipe: Recipe { title: "Tart", serves, uses: [use("lemons", lemons)] },
    servings,
  }
}

test "each recipe is scaled to its own servings" {
  meals = [
    Meal { recipe_id: "1", recipe: omelette(), servings: 3 },
    Meal { recipe_id: "2", recipe: fried_rice(), servings: 6 },
  ]
  expect total(meals, "eggs") == 12  // 7½ and 4½
  expect total(meals, "rice") == 900
  expect total(meals, "saffron") == 0
}

test "only an ingredient's total need is rounded, and always up" {
  third = lemon_meal("1", 3, 1)
  expect total([third, third, third], "lemons") == 1
  expect total([third, third, third, lemon_meal("0.01", 11, 1)], "lemons") == 2
}

test "the largest basket's need is still an amount" {
  expect total(List.filled(max_dinners, lemon_meal("5000", 1, max_servings)), "lemons") == 840_000
}
