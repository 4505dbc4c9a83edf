// The "Sold out?" button on a saved list's item, and the suggestions that it shows.
import ../../share/labels { Label, capitalized }
import ../../share/packs { Packs }
import ../../share/sold_out { Suggestion }
import ../../src/plan { Line }
import ./list_parts { describe, describe_size }
import ./money { money }

pub view SoldOut(line: Line, packs: Packs) {
  var is_open = false

  <button
    class="sold-out ghost screen-only"
    aria-label="Sold out? {line.label.title()}"
    aria-expanded={@is_open}
    on.click={@is_open = not @is_open}
  >
    "Sold out?"
  </button>
  if @is_open { <Suggestions line={line} packs={packs}/> }
}

view Suggestions(line: Line, packs: Packs) {
  live all = sold_out.suggestions(packs, line.purchases, line.need, line.stock.at_least)

  <div class="suggestions screen-only">
    for suggestion in @all {
      <SuggestionText suggestion={suggestion} label={line.label}/>
    }
  </div>
}

view SuggestionText(suggestion: Suggestion, label: Label) {
  <p>
    <small>"{capitalized(describe_size(suggestion.sold_out, label))} sold out:"</small>
    " "
    if suggestion.replacement is some(it) {
      packs = it.purchases.map(purchase => describe(purchase, label)).join(" + ")
      extra = if it.extra == 0 { "costs the same" } else { "is {money(it.extra)} more" }
      leftover = if it.leftover == 0 { "none" } else { label.unit.amount(it.leftover) }
      <span>
        "Buy "
        <strong>{packs}</strong>
        " for {money(it.cost)}, which {extra} and leaves {leftover}."
      </span>
    } else {
      <span>"There's no other size."</span>
    }
  </p>
}
