// The screens where an editor adds an ingredient or changes one.
import calls
import drafts
import editing { Draft }
import icons { Icon }
import router
import ../../share/labels { Unit }
import ../../share/limits { max_packs }
import ../../share/packs { Packs }
import ../../src/catalog { Aisle, Ingredient }
import ../../src/ingredients { ListedIngredient }
import ./editor_parts { EditorFooter, RemoveButton, finish }
import ./layout { Field, Shell }

view NewIngredient() at "/ingredients/new" in Shell {
  <title>"New ingredient"</title>
  <h1>"New ingredient"</h1>
  <NewIngredientForm
    on.add={finish("Ingredient added", "/ingredients")}
    on.cancel={router.push("/ingredients")}
  />
}

// `on.add` is given the new ingredient's id.
pub view NewIngredientForm(on.add: Text, on.cancel) {
  var draft = Draft<Ingredient>.blank().preset((edit new) => { _ = new.packs.add() })

  <form
    class="editor"
    edits={edit @draft}
    key={1}
    on.submit={
      id = await Server.ingredients.add(form)
      form.reset()
      await on.add(id)
    }
  >
    <drafts.Autosave name="ingredient"/>
    <IngredientFormBody draft={edit @draft} is_new={true} on.cancel={on.cancel()}/>
  </form>
}

view EditIngredient(id: Text) at "/ingredients/{id}" in Shell {
  live listed = await Server.ingredients.one(id)
  var draft = Draft.of(@listed.ingredient)

  <title>{@listed.ingredient.label.title()}</title>
  <h1>{@listed.ingredient.label.title()}</h1>
  <form
    class="editor"
    edits={edit @draft}
    key={id}
    on.submit={
      await Server.ingredients.update(id, form)
      finish("Ingredient saved", "/ingredients")
    }
  >
    <drafts.Autosave name="ingredient"/>
    <IngredientFormBody draft={edit @draft} is_new={false} on.cancel={router.push("/ingredients")}>
      <RemoveButton
        listed={@listed}
        name={@listed.ingredient.label.name}
        on.remove={
          await Server.ingredients.remove(value)
          finish("Ingredient removed", "/ingredients")
        }
      >
        "Remove ingredient"
      </RemoveButton>
    </IngredientFormBody>
  </form>
}

// `children` are more buttons for its footer.
view IngredientFormBody(edit draft: Draft<Ingredient>, is_new: Bool, on.cancel, children: view()) {
  live unit = @draft.label.unit.value() else Unit.grams

  <div class="columns">
    <Field
      label="Name"
      hint="As it goes in a sentence, such as eggs or Parmesan."
      value={edit @draft.label.name}
      required
    />
    <div>
      <label>
        "Aisle"
        <select value={edit @draft.aisle}>
          for aisle in Aisle.all { <option value={aisle.name}>{aisle.title}</option> }
        </select>
      </label>
    </div>
  </div>
  <div class="columns">
    <div>
      <label>
        "Unit"
        <select value={edit @draft.label.unit} disabled={not is_new}>
          for choice in Unit.all { <option value={choice.name}>{choice.title}</option> }
        </select>
      </label>
      <small class="hint">"Every recipe and pack uses it, so it can't be changed later."</small>
    </div>
    if @unit is :items {
      <Field label="Name for one" hint="Such as egg." value={edit @draft.label.singular}/>
    } else {
      <div></div>
    }
  </div>
  <div class="columns">
    <Field
      label="Keeps for"
      hint="In days. Left empty, that's 3 for meat and fish, 10 for fruit and veg, dairy and bakery, and 180 for other aisles."
      inputmode="numeric"
      value={edit @draft.keeps_for}
    />
    <div></div>
  </div>
  <PackFields packs={edit @draft.packs} unit={@unit}/>
  <EditorFooter on.cancel={on.cancel()}>children()</EditorFooter>
}

view PackFields(edit packs: Draft<Packs>, unit: Unit) {
  <fieldset class="rows">
    <legend>"Packs on the shelf"</legend>
    for i, _ in @packs key i {
      <div class="form-row">
        <div>
          <span class="input">
            <input
              aria-label="Size of pack {i + 1}"
              placeholder="Size"
              inputmode="numeric"
              value={edit @packs[i].size}
              required
            />
            <span>{unit.symbol}</span>
          </span>
        </div>
        <div>
          <span class="input">
            <span>"£"</span>
            <input
              aria-label="Price of pack {i + 1}"
              placeholder="Price"
              inputmode="decimal"
              value={edit @packs[i].price}
              required
            />
          </span>
        </div>
        // Rows go by position, so a double click's second half would remove the next pack.
        <button
          type="button"
          class="ghost icon"
          aria-label="Remove pack {i + 1}"
          disabled={@packs.size == 1}
          on.click={if event.click_count <= 1 { _ = @packs.remove(i) }}
        >
          <Icon name={icons.x}/>
        </button>
      </div>
    }
    <div>
      <button type="button" disabled={@packs.size >= max_packs} on.click={_ = @packs.add()}>
        <Icon name={icons.plus}/>"Add a pack size"
      </button>
    </div>
  </fieldset>
}
