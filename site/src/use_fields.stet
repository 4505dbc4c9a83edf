// The part of a recipe's form that lists its ingredients.
import calls
import editing { Draft }
import icons { Icon }
import widgets/combobox { Combobox }
import ../../share/labels { Label }
import ../../src/catalog { Uses }
import ../../src/ingredients { ListedIngredient }
import ./name_search { offered_for }

// A name that has only been typed isn't in the recipe, so no shopper would buy it. A form that has
// UseFields calls this before it saves.
pub fn check_all_added(search: Str) {
  if not search.is_blank() {
    fail calls.invalid(
      "This isn't added yet. Pick it from the list, press New ingredient, or clear it.",
      field: "search",
    )
  }
}

pub fn add_use(edit uses: Draft<Uses>, ingredient_id: Text) {
  uses.add().ingredient_id.set(ingredient_id)
}

// `on.invent` asks for an ingredient that isn't `known` yet.
pub view UseFields(
  edit uses: Draft<Uses>,
  edit search: Text,
  known: [ListedIngredient],
  on.invent,
) {
  live unused = known.filter(it => not @uses.any(use => use.ingredient_id.value() == it.id))
  live offered = offered_for(@search, @unused, it => it.ingredient.label.name)

  <fieldset class="rows" form-part={edit @uses}>
    <legend>"Ingredients"</legend>
    for i, use in @uses {
      label = label_of(known, use.ingredient_id.text())
      <div class="form-row">
        <span class="row-name">{label.title()}</span>
        <div>
          <span class="input">
            <input
              aria-label="Amount of {label.name}"
              inputmode="decimal"
              value={edit @uses[i].amount}
              required
            />
            <span>{label.unit.symbol}</span>
          </span>
        </div>
        <button
          type="button"
          class="ghost icon"
          aria-label="Take out {label.name}"
          on.click={_ = @uses.remove(i)}
        >
          <Icon name={icons.x}/>
        </button>
      </div>
    }
    <div class="form-row">
      <div>
        <Combobox
          aria-label="Add an ingredient"
          placeholder="Add an ingredient…"
          name="search"
          mode={:auto_highlight}
          text={@search}
          options={@offered}
          on.input={@search = value}
          on.pick={
            add_use(edit @uses, value.id)
            @search = ""
          }
        >
          view row(listed) { {listed.ingredient.label.title()} }
        </Combobox>
      </div>
      <button
        type="button"
        on.click={
          @search = ""
          on.invent()
        }
      >
        <Icon name={icons.plus}/>"New ingredient"
      </button>
    </div>
  </fieldset>
}

// Another editor may remove an ingredient while it's only in this form.
fn label_of(known: [ListedIngredient], id: Str) -> Label {
  known.first_where(it => it.id == id)?.ingredient.label
    else Label { name: "a removed ingredient", unit: :items }
}
