// A shopping list as the page is sent it.
import ../share/packs { Pounds }
import ./catalog { Dish, Servings }
import ./needs { Meal }
import ./plan { Line }

pub data ListedDinner { key recipe_id: Text, title: Text, dish: Dish, servings: Servings }

pub data ShoppingList { dinners: List<ListedDinner>, lines: List<Line>, total: Pounds }

pub fn ShoppingList.new(meals: [Meal], lines: [Line]) -> ShoppingList {
  claim result.lines == lines and result.total.units == lines.sum(line => line.cost.units)
  claim result.dinners.size == meals.size and every i, dinner in result.dinners {
    dinner.recipe_id == meals[i].recipe_id
      and dinner.title == meals[i].recipe.title
      and dinner.servings == meals[i].servings
  }

  dinners = meals.map(meal => ListedDinner {
    recipe_id: meal.recipe_id,
    title: meal.recipe.title,
    dish: meal.recipe.dish,
    servings: meal.servings,
  })

  ShoppingList { dinners, lines, total: lines.sum(line => line.cost) }
}
