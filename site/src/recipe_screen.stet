// One recipe, for everyone to read.
import ../../src/basket
import ../../src/menu
import ./dinner_controls { DinnerControls, chosen_servings, likely_servings }
import ./dish_picture { DishPicture }
import ./layout { Shell }
import ./recipe_text { Facts, RecipeText }

view RecipeScreen(id: Text) at "/dinners/{id}" in Shell {
  live labeled = await Server.menu.recipe(id)
  live basket = await Server.basket.current()
  live recipe = @labeled.recipe
  live servings = chosen_servings(@basket, id) else likely_servings(@basket, @recipe.serves)

  <title>{@recipe.title}</title>
  <div class="recipe-heading">
    <DishPicture dish={@recipe.dish}/>
    <div class="stack">
      <h1>{@recipe.title}</h1>
      <p class="muted">{@recipe.summary}</p>
      <Facts minutes={@recipe.minutes} is_vegetarian={@recipe.is_vegetarian}/>
      <DinnerControls
        basket={@basket}
        recipe_id={id}
        title={@recipe.title}
        serves={@recipe.serves}
      />
    </div>
  </div>
  <RecipeText recipe={@recipe} labels={@labeled.labels} servings={@servings}/>
}
