// The sheet on which a shopper checks all of her basket's ingredients at once.
import calls
import icons { Icon }
import router
import widgets/dialog
import ../../src/cupboard { Amount }
import ../../src/sheet { Row, SeenRow }
import ./cupboard_screen { CupboardLayout }
import ./money { pence }

// It has an address of its own, so that Back closes it.
view SheetScreen() at "/cupboard/all" in CupboardLayout {
  live rows = await Server.sheet.rows()

  <title>"Check them all at once"</title>
  <dialog.Sheet
    side={:right}
    class="check-all"
    aria-label="Check them all at once"
    on.close={close()}
  >
    <header>
      <h2>"How much do you have to spare?"</h2>
      <button class="ghost icon" aria-label="Close" on.click={close()}>
        <Icon name={icons.x}/>
      </button>
    </header>
    if @rows.is_empty() {
      <p class="empty">"There's nothing left to check."</p>
    } else {
      <SheetForm rows={@rows}/>
    }
  </dialog.Sheet>
}

fn close() { router.return_to("/cupboard") }

data Entered { ingredient_id: Text, amount: Amount? }

// What becomes of the rows that she has left empty.
type Rest = still_asked | has_none

view SheetForm(rows: [Row]) {
  var typed_in = Set<Text>()
  live shown = rows.map(row => SeenRow {
    ingredient_id: row.ingredient_id,
    name: row.label.name,
    recent_need: row.recent_need,
    best_guess: row.best_guess,
  })

  // A change may arrive while she's at the cupboard. If it's to a row that her press would record,
  // that press is stopped. A new price or order isn't such a change.
  live all_rows = calls.deciding_on(@shown.sorted_by(it => it.ingredient_id))
  live filled_rows = calls.deciding_on(
    @shown
      .filter(it => it.best_guess > 0 or @typed_in.has(it.ingredient_id))
      .sorted_by(it => it.ingredient_id)
  )

  fn confirm(boxes: List<Entered>, rest: Rest) {
    var amounts = Map<Text, Amount>()
    for box in boxes {
      if box.amount is some(amount) {
        amounts[box.ingredient_id] = amount
      } else if rest is :has_none {
        amounts[box.ingredient_id] = 0
      }
    }

    match rest {
      :still_asked => await Server.sheet.confirm(@filled_rows.seen, amounts)
      :has_none => await Server.sheet.confirm(@all_rows.seen, amounts)
    }

    close()
  }

  // Nothing is stored, since this week's typing mustn't come back in next week's boxes.
  // allow(unchecked-edit): the boxes only start as guesses, and each row is checked as seen.
  <form data-never-store="" on.submit={await confirm(form)}>
    <p class="muted">"Leave out what you still need for dinners that you haven't cooked yet."</p>
    <ul>
      // A row starts afresh if what it's asking changes.
      for i, row in rows key (row.ingredient_id, row.label.name, row.recent_need) {
        <SheetRow row={row} position={i} on.type={_ = @typed_in.add(row.ingredient_id)}/>
      }
    </ul>
    // These come after the last row, so that she passes each box on her way to them.
    <footer>
      <button class="primary" name="rest" value="still_asked">"Confirm these"</button>
      <button name="rest" value="has_none">"Confirm these, and I have none of the rest"</button>
    </footer>
  </form>
}

view SheetRow(row: Row, position: Int, on.type) {
  live unit = row.label.unit

  <li class="line">
    <span class="item">
      <span class="name">{row.label.title()}</span>
      " "
      <small class="why">
        "Need {@unit.amount(row.need)}. Could save {pence(row.pence_saved)}."
      </small>
      if row.recent_need > 0 {
        " "
        <small class="recent">"Your recent lists need {@unit.amount(row.recent_need)}."</small>
      }
    </span>
    <input type="hidden" name="boxes[{position}].ingredient_id" value={row.ingredient_id}/>
    <div class="box">
      <label class="input">
        // Enter would confirm boxes that she hasn't come to yet.
        <input
          aria-label="{row.label.title()} to spare"
          name="boxes[{position}].amount"
          inputmode="numeric"
          autocomplete="off"
          value={if row.best_guess > 0 { "{row.best_guess}" } else { "" }}
          on.input={on.type()}
          on.keydown={if event.key == "Enter" { event.prevent_default() }}
        />
        <span>{@unit.symbol}</span>
      </label>
    </div>
  </li>
}
