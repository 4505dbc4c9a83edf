// A recipe as a cook reads it, for any number of servings.
import ../../share/labels { Label }
import ../../src/catalog { Recipe }

pub view RecipeText(recipe: Recipe, labels: Map<Text, Label>, servings: Int) {
  live steps: List<Text> = recipe.method.lines().filter(it => not it.is_blank()).map(it => Text(it))

  <div class="recipe-text">
    <div class="stack">
      <h3>"Ingredients for {servings}"</h3>
      <ul class="amounts">
        for use in recipe.uses {
          label = labels.get(use.ingredient_id) else panic("the server sends every label")
          <li>{use.amount.for_cook(label, recipe.serves, servings)}</li>
        }
      </ul>
    </div>
    if not @steps.is_empty() {
      <div class="stack">
        <h3>"Method"</h3>
        <ol class="method">
          for i, step in @steps key i { <li>{step}</li> }
        </ol>
      </div>
    }
  </div>
}

pub view Facts(minutes: Int, is_vegetarian: Bool) {
  <p class="chips">
    <span class="badge">"{minutes} min"</span>
    if is_vegetarian { <span class="badge success">"Vegetarian"</span> }
  </p>
}
