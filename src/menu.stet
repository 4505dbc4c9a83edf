// The recipes and ingredients, as everyone who is signed in may read them.
import extra/text_order
import server/backend { User }
import ../share/labels { Label }
import ./catalog { Dish, Recipe }
import ./recipes
import ./state { State }

// `ingredients` has their names.
pub data Card {
  key id: Text,
  title: Text,
  summary: Text,
  dish: Dish,
  is_vegetarian: Bool,
  minutes: Int,
  serves: catalog.Servings,
  ingredients: List<Text>,
}

// `labels` has one for each of the recipe's ingredients, by id.
pub data LabeledRecipe { recipe: Recipe, labels: Map<Text, Label> }

export query cards(_: User, db: State) -> List<Card> {
  var all = db.recipes.all().map(row => card(db, row.key(), row.value()))
  text_order.sort_by(edit all, it => it.title)
  all
}

fn card(db: State, id: Str, recipe: Recipe) -> Card {
  Recipe { title, summary, dish, is_vegetarian, minutes, serves, uses, .. } = recipe
  ingredients = uses.map(use => Text(db.ingredient_for(use).label.name))
  Card { id, title, summary, dish, is_vegetarian, minutes, serves, ingredients }
}

export query recipe(_: User, db: State, id: Text) -> LabeledRecipe {
  found = recipes.find(db, id)
  labels = Map.of(found.uses, use => (use.ingredient_id, db.ingredient_for(use).label))
  LabeledRecipe { recipe: found, labels }
}

pub data LabeledIngredient { key id: Text, label: Label }

export query ingredients(_: User, db: State) -> List<LabeledIngredient> {
  var all =
    db.ingredients.all().map(row => LabeledIngredient { id: row.key(), label: row.value().label })
  text_order.sort_by(edit all, it => it.label.name)
  all
}
