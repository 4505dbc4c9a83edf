const eggs: Packs = [Pack { size: 6, price: 1.50 }, Pack { size: 12, price: 2.60 }]

// Each purchase as a count and a pack's size.
fn bought(packs: Packs, amount: Size) -> List<(Int, Int)> {
  PackTable(packs, amount).cheapest(amount).map(it => (it.count, Int(it.pack.size)))
}

test "eggs come in whichever boxes cost least" {
  expect bought(eggs, 0).is_empty()
  expect bought(eggs, each(1, 6)) == [(1, 6)]
  expect bought(eggs, each(7, 12)) == [(1, 12)]
  expect bought(eggs, 13) == [(1, 6), (1, 12)]
  expect bought(eggs, 19) == [(2, 12)]
}

test "the best value for money isn't always the cheapest" {
  packs: Packs = [Pack { size: 500, price: 2.00 }, Pack { size: 300, price: 1.30 }]
  expect bought(packs, 600) == [(2, 300)]
}

test "a larger pack is bought if it costs less, but not if it costs the same" {
  small = Pack { size: 250, price: 1.00 }
  expect bought([small, Pack { size: 400, price: 0.99 }], 100) == [(1, 400)]
  expect bought([Pack { size: 400, price: 1.00 }, small], 100) == [(1, 250)]
}

type Small = Int where 1 <= it <= 9

// Tries every count of every pack, and returns the least cost and then the least size.
pub fn by_trying_everything(packs: [Pack], amount: Int) -> (Int, Int) {
  if amount <= 0 { return (0, 0) }
  pack = packs.first() else return (1_000_000, 0)
  var outcomes = List<(Int, Int)>()
  for count in 0..=amount.ceil_div(pack.size) {
    (pence, size) = by_trying_everything(packs[1..], amount - count * pack.size)
    outcomes.push((pence + count * pack.price.units, size + count * pack.size))
  }

  outcomes.min() else panic("buying none is always tried")
}

test "the cheapest packs are those that trying everything finds" (
  sizes: [Small; 3],
  pence: [Small; 3],
  amount: Small,
  extra: Small,
) {
  packs =
    Packs(List.filled_by(3, i => Pack { size: sizes[i], price: Price(Pounds.units(pence[i])) }))

  purchases = PackTable(packs, 3 * amount + extra).cheapest(3 * amount)
  expect (
    purchases.sum(it => it.count * it.pack.price.units),
    purchases.sum(it => it.count * it.pack.size),
  ) == by_trying_everything(packs, 3 * amount)
}
