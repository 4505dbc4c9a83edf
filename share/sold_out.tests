import ./packs { Pack, Price, by_trying_everything }

fn pack(size: PackSize, price: Price) -> Pack { Pack { size, price } }

// The suggestions for an item that buys the cheapest packs, as a list's does.
fn for_item(packs: Packs, need: Size, stock: Size = 0) -> List<Suggestion> {
  suggestions(packs, PackTable(packs, need).cheapest(max(0, need - stock)), need, stock)
}

fn in_short(suggestion: Suggestion) -> Text {
  it = suggestion.replacement else return "no {suggestion.sold_out}: nothing"
  packs = it.purchases.map(purchase => "{purchase.count} × {purchase.pack.size}").join(" + ")
  "no {suggestion.sold_out}: {packs} for {it.cost}, {it.extra} more, {it.leftover} over"
}

test "each size that's bought gets a suggestion, smallest first, however the packs are listed" {
  packs: Packs = [pack(15, 3.40), pack(12, 2.85), pack(6, 1.65)]
  expect for_item(packs, 18).map(in_short)
    == ["no 6: 2 × 12 for 5.70, 1.20 more, 6 over", "no 12: 3 × 6 for 4.95, 0.45 more, 0 over"]
}

test "her stock counts toward a suggestion's need, and toward its leftover" {
  packs: Packs = [pack(6, 1.65), pack(12, 2.85)]
  expect for_item(packs, 8, stock: 3).map(in_short) == ["no 6: 1 × 12 for 2.85, 1.20 more, 7 over"]
  expect for_item(packs, 8, stock: each(8, 9)).is_empty()
}

test "a size is sold out at every price" {
  expect for_item([pack(7, 1.20), pack(7, 1.50)], 7).map(in_short) == ["no 7: nothing"]

  packs: Packs = [pack(5, 1.00), pack(4, 1.00), pack(7, 1.20), pack(7, 1.50)]
  both = [Purchase { pack: packs[2], count: 1 }, Purchase { pack: packs[3], count: 1 }]
  expect suggestions(packs, both, 14, 0).map(in_short)
    == ["no 7: 2 × 5 + 1 × 4 for 3.00, 0.30 more, 0 over"]
}

type Small = Int where 1 <= it <= 9

test "each suggestion is the one that trying everything finds" (
  sizes: [Small; 4],
  pence: [Small; 4],
  count: Small,
  third_of_need: Small,
  stock: Small,
) {
  packs = Packs(List.filled_by(1 + count % 4, i => pack(sizes[i], Price(Pounds.units(pence[i])))))
  (need, missing) = (3 * third_of_need, 3 * third_of_need - stock)
  planned = PackTable(packs, need).cheapest(max(0, missing))
  found = suggestions(packs, planned, need, stock)

  var bought_sizes = List<Int>()
  for size in 1..=9 {
    if planned.any(it => it.pack.size == size) { bought_sizes.push(size) }
  }

  expect found.map(it => Int(it.sold_out)) == bought_sizes
  for suggestion in found {
    others = packs.filter(it => it.size != suggestion.sold_out)
    expect (suggestion.replacement is none) == others.is_empty()
    instead = suggestion.replacement else continue
    (least, holds) = by_trying_everything(others, missing)
    expect instead.purchases.all(it => others.has(it.pack))
    expect instead.purchases.sum(it => it.count * it.pack.size) == holds
    expect instead.purchases.sum(it => it.count * it.pack.price.units) == least
    expect instead.cost.units == least and instead.leftover == holds - missing
    expect instead.extra.units == least - by_trying_everything(packs, missing).0
  }
}
