// The cheapest way to buy at least some amount of one ingredient, in whole packs.
//
// Buying the best value for money first isn't enough: for 7 eggs, a box of 12 can beat two of 6,
// and for 13, one of each can beat both. So this works out the answer for every amount in turn,
// from the answers for smaller ones. The cupboard's questions need all of those answers anyway.
import ./limits { max_packs }

pub type Pounds = Decimal(2)
pub type Price = Pounds where 0.01 <= it <= 999.99, "Enter a price from 0.01 to 999.99."
pub type PackSize = Int where 1 <= it <= 25_000, "Enter a whole number from 1 to 25,000."

// `size` is in the ingredient's unit.
pub data Pack { size: PackSize, price: Price }

pub type Packs = List<Pack> where 1 <= it.size <= max_packs, "Give from 1 to 6 pack sizes."

pub data Purchase { pack: Pack, count: Int }

pub spec fn amount_in(purchases: [Purchase]) -> Int { purchases.sum(it => it.count * it.pack.size) }

pub spec fn pence_for(purchases: [Purchase]) -> Int {
  purchases.sum(it => it.count * it.pack.price.units)
}

// No bag of these packs, however many of each it has, holds `amount` for less than `pence`.
pub spec fn nothing_is_cheaper(packs: [Pack], amount: Int, pence: Int) -> Bool {
  every bag: List<Pack> {
    if bag.all(pack => packs.has(pack)) and bag.sum(pack => pack.size) >= amount {
      bag.sum(pack => pack.price.units) >= pence
    }
  }
}

// No bag of these packs covers `amount` for the same `pence`, and holds less than `holds`.
pub spec fn nothing_leaves_less(packs: [Pack], amount: Int, pence: Int, holds: Int) -> Bool {
  every bag: List<Pack> {
    if bag.all(pack => packs.has(pack)) and bag.sum(pack => pack.price.units) == pence {
      bag.sum(pack => pack.size) < amount or bag.sum(pack => pack.size) >= holds
    }
  }
}

// The best combination for one amount: what it costs, how much it holds, and which pack to buy
// first. The rest of it is the best combination for what that pack leaves.
data Best { pence: Int, holds: Int, first_pack: Size }

// `best` has an entry for each amount, from nothing up.
pub type PackTable { pub readonly packs: Packs, best: List<Best> }
  claim is_right(@packs, @best)

spec fn is_right(packs: [Pack], best: [Best]) -> Bool {
  best.size >= 1 and best[0].pence == 0 and best[0].holds == 0 and every amount in 1..best.size {
    best[amount].first_pack < packs.size
      and best[amount].pence == pence_with(packs[best[amount].first_pack], best, amount)
      and best[amount].holds == holds_with(packs[best[amount].first_pack], best, amount)
      and every pack in packs {
        is_no_worse(best[amount], pence_with(pack, best, amount), holds_with(pack, best, amount))
      }
  }
}

spec fn is_no_worse(best: Best, pence: Int, holds: Int) -> Bool {
  best.pence < pence or (best.pence == pence and best.holds <= holds)
}

spec fn pence_with(pack: Pack, best: [Best], amount: Int) -> Int {
  pack.price.units + best[max(0, amount - pack.size)].pence
}

spec fn holds_with(pack: Pack, best: [Best], amount: Int) -> Int {
  pack.size + best[max(0, amount - pack.size)].holds
}

pub fn PackTable.new(packs: Packs, largest_amount: Size) -> PackTable {
  claim result.packs == packs and result.largest_amount() == largest_amount

  var best: List<Best> = [Best { pence: 0, holds: 0, first_pack: 0 }]
  for amount in 1..=largest_amount {
    invariant best.size == amount and is_right(packs, best)

    best.push(next_best(packs, best))
  }

  PackTable { packs, best }
}

// Of two combinations that cost the same, this takes the one that leaves less over.
fn next_best(packs: Packs, smaller: [Best]) -> Best {
  require smaller.size >= 1
  claim result.first_pack < packs.size
  claim result.pence == pence_with(packs[result.first_pack], smaller, smaller.size)
  claim result.holds == holds_with(packs[result.first_pack], smaller, smaller.size)
  claim every pack in packs {
    is_no_worse(
      result,
      pence_with(pack, smaller, smaller.size),
      holds_with(pack, smaller, smaller.size),
    )
  }

  var best = starting_with(packs, 0, smaller)
  for index in 1..packs.size {
    other = starting_with(packs, index, smaller)
    if (other.pence, other.holds) < (best.pence, best.holds) { best = other }
  }

  best
}

fn starting_with(packs: [Pack], index: Size, smaller: [Best]) -> Best {
  pack = packs[index]
  rest = smaller[max(0, smaller.size - pack.size)]
  Best { pence: pack.price.units + rest.pence, holds: pack.size + rest.holds, first_pack: index }
}

pub fn PackTable.largest_amount(self) -> Size { @best.size - 1 }

// The least that `amount` can be bought for.
pub fn PackTable.pence(self, amount: Size) -> Int {
  require amount <= @largest_amount()

  @best[amount].pence
}

pub fn PackTable.cheapest(self, amount: Size) -> List<Purchase> {
  require amount <= @largest_amount()
  claim every purchase in result { @packs.has(purchase.pack) and purchase.count >= 1 }
  claim amount_in(result) >= amount
  claim pence_for(result) == @pence(amount)
  claim nothing_is_cheaper(@packs, amount, @pence(amount))
  claim nothing_leaves_less(@packs, amount, @pence(amount), amount_in(result))

  var purchases = @packs.map(pack => Purchase { pack, count: 0 }), missing: Size = amount
  while missing > 0 {
    invariant every i, purchase in purchases { purchase.pack == @packs[i] and purchase.count >= 0 }
    invariant amount_in(purchases) + missing >= amount
    invariant amount_in(purchases) + @best[missing].holds == @best[amount].holds
    invariant pence_for(purchases) + @pence(missing) == @pence(amount)

    index = @best[missing].first_pack
    purchases[index].count += 1
    missing = max(0, missing - @packs[index].size)
  }

  prove every bag: List<Pack> { is_no_better(self, amount, bag) } by {
    no_bag_is_better(self, amount, bag)
  }

  purchases.filter(it => it.count > 0)
}

spec fn is_no_better(table: PackTable, amount: Size, bag: [Pack]) -> Bool {
  if bag.all(pack => table.packs.has(pack)) and bag.sum(pack => pack.size) >= amount {
    is_no_worse(table.best[amount], bag.sum(pack => pack.price.units), bag.sum(pack => pack.size))
  }
}

// Take one pack out of the bag. By induction the rest is no better than the table says, and the
// table has already tried adding that pack to it.
proof fn no_bag_is_better(table: PackTable, amount: Size, bag: [Pack]) {
  require amount <= table.largest_amount()
  claim is_no_better(table, amount, bag)

  if bag.size > 0 {
    no_bag_is_better(table, max(0, amount - bag[0].size), bag[1..])
  }
}
