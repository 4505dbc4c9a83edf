// The screens where an editor writes a recipe or changes one.
import calls
import drafts
import editing { Draft }
import router
import widgets/dialog
import widgets/toasts
import ../../share/labels { capitalized }
import ../../src/catalog { Dish, Recipe }
import ../../src/ingredients { ListedIngredient }
import ../../src/recipes { ListedRecipe }
import ./dish_picture { DishPicture }
import ./ingredient_form { NewIngredientForm }
import ./layout { Field, SaveAndCancel, Shell }
import ./use_fields { UseFields, add_use, check_all_added }

view NewRecipe() at "/recipes/new" in Shell {
  live known = await Server.ingredients.list()
  var draft = Draft<Recipe>.blank()
  var search = ""
  var is_inventing = false

  <title>"New recipe"</title>
  <h1>"New recipe"</h1>
  <form
    class="editor"
    edits={edit @draft}
    key={1}
    on.submit={
      check_all_added(@search)
      _ = await Server.recipes.add(form)
      form.reset()
      finish("Recipe added")
    }
  >
    <drafts.Autosave name="recipe"/>
    <RecipeFields
      draft={edit @draft}
      search={edit @search}
      known={@known}
      on.invent={@is_inventing = true}
    />
    <footer>
      <SaveAndCancel
        on.click={
          form.reset()
          router.push("/recipes")
        }
      />
    </footer>
  </form>
  if @is_inventing {
    <IngredientDialog on.add={add_use(edit @draft.uses, value)} on.close={@is_inventing = false}/>
  }
}

view EditRecipe(id: Text) at "/recipes/{id}" in Shell {
  live listed = await Server.recipes.one(id)
  live known = await Server.ingredients.list()
  var draft = Draft.of(@listed.recipe)
  var search = ""
  var is_inventing = false

  <title>{@listed.recipe.title}</title>
  <h1>{@listed.recipe.title}</h1>
  <form
    class="editor"
    edits={edit @draft}
    key={id}
    on.submit={
      check_all_added(@search)
      await Server.recipes.update(id, form)
      finish("Recipe saved")
    }
  >
    <drafts.Autosave name="recipe"/>
    <RecipeFields
      draft={edit @draft}
      search={edit @search}
      known={@known}
      on.invent={@is_inventing = true}
    />
    <footer>
      <SaveAndCancel
        on.click={
          form.reset()
          router.push("/recipes")
        }
      />
      <RemoveButton listed={@listed}/>
    </footer>
  </form>
  if @is_inventing {
    <IngredientDialog on.add={add_use(edit @draft.uses, value)} on.close={@is_inventing = false}/>
  }
}

fn finish(message: Str) {
  toasts.show(message, kind: :success)
  router.push("/recipes")
}

view RecipeFields(
  edit draft: Draft<Recipe>,
  edit search: Text,
  known: [ListedIngredient],
  on.invent,
) {
  <Field label="Title" value={edit @draft.title} required/>
  <Field label="Summary" hint="A sentence for the menu." value={edit @draft.summary}/>
  <div class="recipe-facts">
    <DishPicture dish={@draft.dish.value() else Dish.pasta}/>
    <div>
      <label>
        "Picture"
        <select value={edit @draft.dish}>
          for dish in Dish.all {
            <option value={dish.name}>{capitalized(dish.name)}</option>
          }
        </select>
      </label>
    </div>
    <Field label="Serves" inputmode="numeric" value={edit @draft.serves} required/>
    <Field label="Minutes" inputmode="numeric" value={edit @draft.minutes} required/>
  </div>
  <label><input type="checkbox" checked={edit @draft.is_vegetarian}/>"Vegetarian"</label>
  <UseFields uses={edit @draft.uses} search={edit @search} known={known} on.invent={on.invent()}/>
  <div>
    <label>"Method" <textarea rows="5" value={edit @draft.method}></textarea></label>
    <small class="hint">"Put each step on a line of its own."</small>
  </div>
}

// Adds an ingredient without leaving the recipe. `on.add` is given its id.
view IngredientDialog(on.add: Text, on.close) {
  <dialog.Dialog class="roomy" aria-label="New ingredient" on.close={on.close()}>
    <h2>"New ingredient"</h2>
    <NewIngredientForm
      on.add={
        on.add(value)
        on.close()
      }
      on.cancel={on.close()}
    />
  </dialog.Dialog>
}

view RemoveButton(listed: ListedRecipe) {
  live decision = calls.deciding_on(listed)

  <button
    type="button"
    class="ghost danger end"
    on.click={
      if await dialog.confirm(
        "Remove {listed.recipe.title}?",
        detail: "Shoppers who have picked it will be told. Saved lists keep their copy.",
        accept: "Remove",
        is_destructive: true,
      ) {
        await Server.recipes.remove(@decision.seen)
        finish("Recipe removed")
      }
    }
  >
    "Remove recipe"
  </button>
}
