// What to buy instead, if a size of pack that's on her list is sold out. The page works this out
// when she asks, so it needs no signal, and no call to the server is the slower for it.
import ./packs { PackSize, PackTable, Packs, Pounds, Purchase }

// These replace all of an item's packs, and cost `extra` more than those.
pub data Replacement { purchases: List<Purchase>, cost: Pounds, extra: Pounds, leftover: Int }

// `replacement` is none if there's no other size.
pub data Suggestion { key sold_out: PackSize, replacement: Replacement? }

// For an item that buys `planned`, from an ingredient's `packs`. `stock` is what she confirmed.
pub fn suggestions(packs: Packs, planned: [Purchase], need: Size, stock: Size) -> List<Suggestion> {
  var sizes = List<PackSize>()
  for purchase in planned {
    if not sizes.has(purchase.pack.size) { sizes.push(purchase.pack.size) }
  }

  sizes.sorted().map(size => Suggestion {
    sold_out: size,
    replacement: without(size, packs, planned, need, stock),
  })
}

fn without(
  sold_out: PackSize,
  packs: Packs,
  planned: [Purchase],
  need: Size,
  stock: Size,
) -> Replacement? {
  others = try Packs.of(packs.filter(pack => pack.size != sold_out))
  missing = max(0, need - stock)
  table = PackTable(others, missing)
  (purchases, pence) = (table.cheapest(missing), table.pence(missing))
  Replacement {
    purchases,
    cost: Pounds.units(pence),
    extra: Pounds.units(pence - planned.sum(it => it.count * it.pack.price.units)),
    leftover: stock + purchases.sum(it => it.count * it.pack.size) - need,
  }
}
