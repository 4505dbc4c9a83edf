// The parts of a shopping list, which look the same before and after it's saved.
import locale
import ../../share/labels { Label }
import ../../share/packs { Purchase }
import ../../src/catalog { Aisle }
import ../../src/plan { Line }
import ./money { money }

pub fn by_name(lines: [Line]) -> List<Line> {
  var sorted: List<Line> = lines
  locale.sort_by(edit sorted, line => line.label.name)
  sorted
}

pub fn to_buy(lines: [Line]) -> List<Line> {
  by_name(lines.filter(line => not line.purchases.is_empty()))
}

// What to buy, aisle by aisle. `row` draws each line's `<li>`.
pub view Aisles(lines: [Line], row: view(Line)) {
  live buying = to_buy(lines)

  if @buying.is_empty() {
    <p class="empty">"There's nothing to buy. Your cupboard has it all."</p>
  }
  for aisle in Aisle.all if @buying.any(line => line.aisle == aisle) {
    <div class="aisle">
      <h2>{aisle.title}</h2>
      <ul>
        for line in @buying if line.aisle == aisle { row(line) }
      </ul>
    </div>
  }
}

// The spaces don't show, but a notice that quotes the line needs them.
pub view LineText(line: Line) {
  <span class="item">
    <span class="name">{line.label.title()}</span>
    " "
    <small class="why">{why(line)}</small>
  </span>
  " "
  <span class="packs">
    for i, purchase in line.purchases key i {
      <span>
        if i > 0 { " + " } {describe(purchase, line.label)}
      </span>
    }
  </span>
  " "
  <span class="price">{money(line.cost)}</span>
}

fn why(line: Line) -> Text {
  (unit, has) = (line.label.unit, line.stock.at_least)
  "Need {unit.amount(line.need)}" + (if has > 0 { ", have {unit.amount(has)}" } else { "" })
}

// Such as "2 × 500 g" or "1 × pack of 6".
pub fn describe(purchase: Purchase, label: Label) -> Text {
  "{purchase.count} × {describe_size(purchase.pack.size, label)}"
}

pub fn describe_size(size: Int, label: Label) -> Text {
  match (label.unit, size) {
    (:items, 1) => "single"
    (:items, _) => "pack of {size}"
    (unit, _) => unit.amount(size)
  }
}

// What she has already, and what there will be to spare.
pub view Remainders(lines: [Line]) {
  live sorted = by_name(lines)
  live owned =
    @sorted.filter(line => line.purchases.is_empty()).map(line => line.label.phrase(line.need))
  live leftovers =
    @sorted.filter(line => line.leftover > 0).map(line => line.label.phrase(line.leftover))

  if not @owned.is_empty() {
    <h2 class="list-heading">"From your cupboard"</h2>
    <ul class="tags owned">
      for text in @owned { <li>{text}</li> }
    </ul>
  }
  <h2 class="list-heading">"Expected leftovers"</h2>
  if @leftovers.is_empty() {
    <p class="muted">"None. These dinners use up everything."</p>
  } else {
    <ul class="tags leftovers">
      for text in @leftovers { <li>{text}</li> }
    </ul>
  }
}
