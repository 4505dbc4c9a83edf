// What's remembered of a shopper's cupboard, and the form with which she corrects it.
import calls { Seen }
import icons { Icon }
import locale
import widgets/combobox { Combobox }
import ../../share/labels { capitalized }
import ../../src/catalog { Aisle }
import ../../src/cupboard { Amount }
import ../../src/menu { LabeledIngredient }
import ../../src/remembered { Named, ListedAmount }
import ./name_search { offered_for }

pub view RememberedCupboard(amounts: [ListedAmount], known: [LabeledIngredient]) {
  live sorted = in_name_order(amounts)

  <div class="remembered stack" tabindex="-1">
    <hgroup>
      <h2 class="list-heading">"What we remember"</h2>
      <p>
        "What you should have to spare. These only count once you've confirmed them for a basket."
      </p>
    </hgroup>
    if amounts.is_empty() {
      <p class="muted">"Nothing yet. When you save a list, its leftovers will be here."</p>
    }
    for aisle in Aisle.all if amounts.any(it => it.aisle == aisle) {
      <div class="aisle">
        <h3>{aisle.title}</h3>
        <ul>
          for item in @sorted if item.aisle == aisle { <RememberedRow item={item}/> }
        </ul>
      </div>
    }
    <EntryForm known={known}/>
  </div>
}

fn in_name_order(amounts: [ListedAmount]) -> List<ListedAmount> {
  var sorted: List<ListedAmount> = amounts
  locale.sort_by(edit sorted, it => it.label.name)
  sorted
}

fn enter(ingredient_id: Str, name: Str, amount: Amount) {
  // allow(unchecked-edit): a rename takes away her row or her match, so she can't miss one.
  await Server.remembered.enter(Seen.of(Named { ingredient_id, name }), amount)
}

view RememberedRow(item: ListedAmount) {
  <li class="line">
    <span class="item">
      <span class="name">{item.label.phrase(item.spare.amount)}</span>
      " "
      <small class="why">"Until {locale.date_time(item.spare.deadline)}"</small>
    </span>
    <button
      class="ghost icon"
      aria-label="Remove {item.label.name}"
      on.click={await enter(item.ingredient_id, item.label.name, 0)}
    >
      <Icon name={icons.x}/>
    </button>
  </li>
}

view EntryForm(known: [LabeledIngredient]) {
  var search = ""
  live offered = offered_for(@search, known, it => it.label.name)

  // This goes by the words in the field, so an ingredient that's renamed is no longer the one
  // meant.
  live meant = known.first_where(it => it.label.title().trim() == capitalized(@search).trim())

  fn enter_typed(amount: Amount) {
    ingredient =
      @meant else fail calls.invalid("Pick an ingredient from the list.", field: "search")
    await enter(ingredient.id, ingredient.label.name, amount)
  }

  // allow(unchecked-edit): its fields start empty.
  <form
    class="entry"
    data-never-store=""
    on.submit={
      await enter_typed(form)
      form.reset()
      @search = ""
    }
  >
    <div>
      <label for="entry-ingredient">"Add or correct an ingredient"</label>
      <Combobox
        id="entry-ingredient"
        name="search"
        mode={:auto_highlight}
        text={@search}
        options={@offered}
        on.input={@search = value}
        on.pick={@search = value.label.title()}
      >
        view row(ingredient) { {ingredient.label.title()} }
      </Combobox>
    </div>
    <div>
      <label for="entry-amount">"Amount to spare"</label>
      <label class="input">
        <input
          id="entry-amount"
          aria-label="Amount to spare"
          name="amount"
          inputmode="numeric"
          autocomplete="off"
          required
        />
        <span>{@meant?.label.unit.symbol else ""}</span>
      </label>
    </div>
    <button>"Remember"</button>
  </form>
}
