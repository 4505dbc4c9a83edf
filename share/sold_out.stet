// What to buy instead, if a size of pack that's on her list is sold out. The page works this out
// when she asks, so it needs no signal, and no call to the server is the slower for it.
import ./packs { Pack, PackSize, PackTable, Packs, Pounds, Purchase, amount_in, pence_for }

// These replace all of an item's packs, and cost `extra` more than those.
pub data Replacement { purchases: List<Purchase>, cost: Pounds, extra: Pounds, leftover: Int }

// `replacement` is none if there's no other size.
pub data Suggestion { key sold_out: PackSize, replacement: Replacement? }

// For an item that buys `planned`, from an ingredient's `packs`. `stock` is what she confirmed.
pub fn suggestions(packs: Packs, planned: [Purchase], need: Size, stock: Size) -> List<Suggestion> {
  // There's one for each size that the item buys and for no other, smallest first.
  claim every size: PackSize {
    result.any(it => it.sold_out == size) == planned.any(it => it.pack.size == size)
  }

  claim every i in 1..result.size { result[i - 1].sold_out < result[i].sold_out }

  // Each is the answer for its own size, so all that's claimed of `without` is true of it.
  claim every suggestion in result {
    identical(suggestion.replacement, without(suggestion.sold_out, packs, planned, need, stock))
  }

  sizes_in(planned).map(size => Suggestion {
    sold_out: size,
    replacement: without(size, packs, planned, need, stock),
  })
}

fn sizes_in(purchases: [Purchase]) -> List<PackSize> {
  claim every size: PackSize {
    result.has(size) == purchases.any(it => it.pack.size == size)
  }

  claim every i in 1..result.size { result[i - 1] < result[i] }

  var sizes = List<PackSize>()
  for purchase in purchases {
    invariant every i, size in sizes {
      every j in 0..i { sizes[j] != size }
    }

    if not sizes.has(purchase.pack.size) { sizes.push(purchase.pack.size) }
  }

  sizes.sorted()
}

fn without(
  sold_out: PackSize,
  packs: Packs,
  planned: [Purchase],
  need: Size,
  stock: Size,
) -> Replacement? {
  // She's only told that there's no other size if there isn't.
  claim (result is none) == packs.all(pack => pack.size == sold_out)

  // She isn't sent for a pack that she can't get, and doesn't run short.
  claim if result is some(instead) {
    instead.purchases.all(it => packs.has(it.pack) and it.pack.size != sold_out and it.count >= 1)
      and stock + amount_in(instead.purchases) >= need
  }

  claim if result is some(instead) {
    instead.cost.units == pence_for(instead.purchases)
      and instead.extra.units == pence_for(instead.purchases) - pence_for(planned)
      and instead.leftover == stock + amount_in(instead.purchases) - need
  }

  // Any other way to do without that size costs more, or the same and leaves at least as much.
  claim if result is some(instead) {
    every bag: List<Pack> {
      if bag.all(pack => packs.has(pack) and pack.size != sold_out)
          and stock + bag.sum(pack => pack.size) >= need {
        bag.sum(pack => pack.price.units) > instead.cost.units
          or (bag.sum(pack => pack.price.units) == instead.cost.units
            and stock + bag.sum(pack => pack.size) - need >= instead.leftover)
      }
    }
  }

  others = try Packs.of(packs.filter(pack => pack.size != sold_out))
  missing = max(0, need - stock)
  table = PackTable(others, missing)
  (purchases, pence) = (table.cheapest(missing), table.pence(missing))
  Replacement {
    purchases,
    cost: Pounds.units(pence),
    extra: Pounds.units(pence - planned.sum(it => it.count * it.pack.price.units)),
    leftover: stock + purchases.sum(it => it.count * it.pack.size) - need,
  }
}
