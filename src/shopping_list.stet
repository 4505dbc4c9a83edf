// A shopping list as the page is sent it.
import ./catalog { Dish, Pounds, Servings }
import ./needs { Meal }
import ./plan { Line }

pub data ListedDinner { key recipe_id: Text, title: Text, dish: Dish, servings: Servings }

pub data ShoppingList { dinners: List<ListedDinner>, lines: List<Line>, total: Pounds }

pub fn ShoppingList.new(meals: [Meal], lines: [Line]) -> ShoppingList {
  dinners = meals.map(meal => ListedDinner {
    recipe_id: meal.recipe_id,
    title: meal.recipe.title,
    dish: meal.recipe.dish,
    servings: meal.servings,
  })

  ShoppingList { dinners, lines, total: lines.sum(line => line.cost) }
}
