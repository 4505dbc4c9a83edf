// The screens where an editor writes a recipe or changes one.
import calls
import drafts
import editing { Draft }
import router
import ../../share/labels { capitalized }
import ../../src/catalog { Dish, Recipe }
import ../../src/ingredients { ListedIngredient }
import ../../src/recipes { ListedRecipe }
import ./dish_picture { DishPicture }
import ./editor_parts { EditorFooter, RemoveButton, finish }
import ./layout { Field, Shell }
import ./use_fields { Adding, IngredientDialog, UseFields }

view NewRecipe() at "/recipes/new" in Shell {
  live known = await Server.ingredients.list()
  var draft = Draft<Recipe>.blank()
  var adding = Adding {}

  <title>"New recipe"</title>
  <h1>"New recipe"</h1>
  <form
    class="editor"
    edits={edit @draft}
    key={1}
    on.submit={
      @adding.check_is_done()
      _ = await Server.recipes.add(form)
      form.reset()
      finish("Recipe added", "/recipes")
    }
  >
    <drafts.Autosave name="recipe"/>
    <RecipeFormBody draft={edit @draft} adding={edit @adding} known={@known}/>
  </form>
  <IngredientDialog uses={edit @draft.uses} adding={edit @adding}/>
}

view EditRecipe(id: Text) at "/recipes/{id}" in Shell {
  live listed = await Server.recipes.one(id)
  live known = await Server.ingredients.list()
  var draft = Draft.of(@listed.recipe)
  var adding = Adding {}

  <title>{@listed.recipe.title}</title>
  <h1>{@listed.recipe.title}</h1>
  <form
    class="editor"
    edits={edit @draft}
    key={id}
    on.submit={
      @adding.check_is_done()
      await Server.recipes.update(id, form)
      finish("Recipe saved", "/recipes")
    }
  >
    <drafts.Autosave name="recipe"/>
    <RecipeFormBody draft={edit @draft} adding={edit @adding} known={@known}>
      <RemoveButton
        listed={@listed}
        name={@listed.recipe.title}
        detail="Shoppers who have picked it will be told. Saved lists keep their copy."
        on.remove={
          await Server.recipes.remove(value)
          finish("Recipe removed", "/recipes")
        }
      >
        "Remove recipe"
      </RemoveButton>
    </RecipeFormBody>
  </form>
  <IngredientDialog uses={edit @draft.uses} adding={edit @adding}/>
}

// `children` are more buttons for its footer.
view RecipeFormBody(
  edit draft: Draft<Recipe>,
  edit adding: Adding,
  known: [ListedIngredient],
  children: view(),
) {
  <Field label="Title" value={edit @draft.title} required/>
  <Field label="Summary" hint="A sentence for the menu." value={edit @draft.summary}/>
  <div class="recipe-facts">
    <DishPicture dish={@draft.dish.value() else Dish.pasta}/>
    <div>
      <label>
        "Picture"
        <select value={edit @draft.dish}>
          for dish in Dish.all {
            <option value={dish.name}>{capitalized(dish.name)}</option>
          }
        </select>
      </label>
    </div>
    <Field label="Serves" inputmode="numeric" value={edit @draft.serves} required/>
    <Field label="Minutes" inputmode="numeric" value={edit @draft.minutes} required/>
  </div>
  <label><input type="checkbox" checked={edit @draft.is_vegetarian}/>"Vegetarian"</label>
  <UseFields uses={edit @draft.uses} adding={edit @adding} known={known}/>
  <div>
    <label>"Method" <textarea rows="5" value={edit @draft.method}></textarea></label>
    <small class="hint">"Put each step on a line of its own."</small>
  </div>
  <EditorFooter on.cancel={router.push("/recipes")}>children()</EditorFooter>
}
