import ./helpers/kitchen { eggs }

// Eggs come in sixes for £1.50, and in twelves for £2.60.
fn ask_about_eggs(need: Amount, stock: Stock) -> (Int, Int)? {
  best_question(PackTable(eggs().packs, need), need, stock)
    .map(it => (Int(it.amount), it.pence_saved))
}

test "each no to a question leads to the next amount that would save something" {
  expect ask_about_eggs(15, Stock {}) == some((15, 410))
  expect ask_about_eggs(15, Stock { at_most: 14 }) == some((9, 260))
  expect ask_about_eggs(15, Stock { at_most: 8 }) == some((3, 150))
  expect ask_about_eggs(15, Stock { at_most: 2 }) is none
}

test "there's no question once she has enough, or if more wouldn't spare a box" {
  expect ask_about_eggs(3, Stock { at_least: each(3, 4) }) is none
  expect ask_about_eggs(6, Stock { at_most: 5 }) is none
  expect ask_about_eggs(15, Stock { at_least: 9, at_most: 14 }) is none
}

test "a later answer replaces one that it contradicts" {
  expect Stock { at_least: 6 }.after(:less_than(6)) == Stock { at_most: 5 }
  expect Stock { at_most: 5 }.after(:at_least(6)) == Stock { at_least: 6 }
  expect Stock { at_most: 8 }.after(:at_least(3)) == Stock { at_least: 3, at_most: 8 }
}

type Few = Int where 0 <= it <= 40

test "a truthful shopper ends up paying what she would if she'd counted" (need: Few, has: Few) {
  table = PackTable(eggs().packs, need)
  var stock = Stock {}
  while best_question(table, need, stock) is some(Question { amount, .. }) {
    stock = stock.after(if has >= amount { :at_least(amount) } else { :less_than(amount) })
  }

  expect stock.at_least <= has
  expect table.pence(need - stock.at_least) == table.pence(max(0, need - has))
}
