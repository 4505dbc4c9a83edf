// The "Sold out?" button on a saved list's item, and the suggestions that it shows.
import ../../share/labels { Label, capitalized }
import ../../share/packs { Packs, Pounds }
import ../../share/sold_out { Suggestion }
import ../../src/plan { Line }
import ./list_parts { describe, describe_size }
import ./money { money }

// Only a list that was saved before its packs were kept has today's, or none.
pub view SoldOut(line: Line, packs: read Packs?, are_todays: Bool) {
  var is_open = false

  <button
    class="sold-out ghost screen-only"
    aria-label="Sold out? {line.label.title()}"
    aria-expanded={@is_open}
    on.click={@is_open = not @is_open}
  >
    "Sold out?"
  </button>
  if @is_open {
    <div class="suggestions screen-only">
      if packs is some(known) {
        <Suggestions line={line} packs={known}/>
        if are_todays {
          <p><small>"This goes by today's packs and prices."</small></p>
        }
      } else {
        <p>
          "This has been renamed or removed since you saved the list, so we don't know its other sizes."
        </p>
      }
    </div>
  }
}

view Suggestions(line: Line, packs: Packs) {
  live all = sold_out.suggestions(packs, line.purchases, line.need, line.stock.at_least)

  for suggestion in @all {
    <SuggestionText suggestion={suggestion} label={line.label}/>
  }
}

view SuggestionText(suggestion: Suggestion, label: Label) {
  <p>
    <small>"{capitalized(describe_size(suggestion.sold_out, label))} sold out:"</small>
    " "
    if suggestion.replacement is some(it) {
      packs = it.purchases.map(purchase => describe(purchase, label)).join(" + ")
      leftover = if it.leftover == 0 { "none" } else { label.unit.amount(it.leftover) }
      <span>
        "Buy "
        <strong>{packs}</strong>
        " for {money(it.cost)}, which {compared(it.extra)} and leaves {leftover}."
      </span>
    } else {
      <span>"There's no other size."</span>
    }
  </p>
}

fn compared(extra: Pounds) -> Text {
  if extra == 0 { return "costs the same" }
  if extra > 0 { "is {money(extra)} more" } else { "is {money(-extra)} less" }
}
