// One recipe, for everyone to read.
import ../../src/menu
import ./dish_picture { DishPicture }
import ./layout { Shell }
import ./recipe_text { Facts, RecipeText }

view RecipeScreen(id: Text) at "/dinners/{id}" in Shell {
  live labeled = await Server.menu.recipe(id)
  live recipe = @labeled.recipe

  <title>{@recipe.title}</title>
  <div class="recipe-heading">
    <DishPicture dish={@recipe.dish}/>
    <div class="stack">
      <h1>{@recipe.title}</h1>
      <p class="muted">{@recipe.summary}</p>
      <Facts minutes={@recipe.minutes} is_vegetarian={@recipe.is_vegetarian}/>
    </div>
  </div>
  <RecipeText recipe={@recipe} labels={@labeled.labels} servings={@recipe.serves}/>
}
