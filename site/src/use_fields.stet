// The part of a recipe's form that lists its ingredients.
import calls
import editing { Draft }
import icons { Icon }
import widgets/combobox { Combobox }
import widgets/dialog
import ../../share/labels { Label }
import ../../src/catalog { Uses }
import ../../src/ingredients { ListedIngredient }
import ./ingredient_form { NewIngredientForm }
import ./name_search { offered_for }

// How far an editor has got with the next ingredient. They've typed `search`, and may have opened
// the dialog for one that the kitchen doesn't have yet.
pub data Adding { search: Text = "", is_dialog_open: Bool = false }

// A name that has only been typed isn't in the recipe, so no shopper would buy it. A form that has
// UseFields calls this before it saves.
pub fn Adding.check_is_done(self) {
  if not @search.is_blank() {
    fail calls.invalid(
      "This isn't added yet. Pick it from the list, press New ingredient, or clear it.",
      field: "search",
    )
  }
}

fn add_use(edit uses: Draft<Uses>, ingredient_id: Text) {
  uses.add().ingredient_id.set(ingredient_id)
}

pub view UseFields(edit uses: Draft<Uses>, edit adding: Adding, known: [ListedIngredient]) {
  live unused = known.filter(it => not @uses.any(use => use.ingredient_id.value() == it.id))
  live offered = offered_for(@adding.search, @unused, it => it.ingredient.label.name)

  <fieldset class="rows" form-part={edit @uses}>
    <legend>"Ingredients"</legend>
    for i, use in @uses {
      label = label_of(known, use.ingredient_id.text())
      <div class="form-row">
        <span class="row-name">{label.title()}</span>
        <div>
          <span class="input">
            <input
              aria-label="Amount of {label.name}"
              inputmode="decimal"
              value={edit @uses[i].amount}
              required
            />
            <span>{label.unit.symbol}</span>
          </span>
        </div>
        <button
          type="button"
          class="ghost icon"
          aria-label="Take out {label.name}"
          on.click={_ = @uses.remove(i)}
        >
          <Icon name={icons.x}/>
        </button>
      </div>
    }
    <div class="form-row">
      <div>
        <Combobox
          aria-label="Add an ingredient"
          placeholder="Add an ingredient…"
          name="search"
          mode={:auto_highlight}
          text={@adding.search}
          options={@offered}
          on.input={@adding.search = value}
          on.pick={
            add_use(edit @uses, value.id)
            @adding.search = ""
          }
        >
          view row(listed) { {listed.ingredient.label.title()} }
        </Combobox>
      </div>
      <button type="button" on.click={@adding = Adding { search: "", is_dialog_open: true }}>
        <Icon name={icons.plus}/>"New ingredient"
      </button>
    </div>
  </fieldset>
}

// Adds an ingredient without leaving the recipe. It has a form, so draw it outside the recipe's.
pub view IngredientDialog(edit uses: Draft<Uses>, edit adding: Adding) {
  fn close() { @adding.is_dialog_open = false }

  if @adding.is_dialog_open {
    <dialog.Dialog class="roomy" aria-label="New ingredient" on.close={close()}>
      <h2>"New ingredient"</h2>
      <NewIngredientForm
        on.add={
          add_use(edit @uses, value)
          close()
        }
        on.cancel={close()}
      />
    </dialog.Dialog>
  }
}

// Another editor may remove an ingredient while it's only in this form.
fn label_of(known: [ListedIngredient], id: Str) -> Label {
  known.first_where(it => it.id == id)?.ingredient.label
    else Label { name: "a removed ingredient", unit: :items }
}
