// A small catalog for the tests, with prices that are easy to add up by hand.
import ../share/labels { Label }
import ./catalog { Ingredient, Pack }

pub fn eggs() -> Ingredient {
  Ingredient {
    label: Label { name: "eggs", singular: "egg", unit: :items },
    aisle: :dairy,
    packs: [Pack { size: 6, price: 1.50 }, Pack { size: 12, price: 2.60 }],
  }
}

pub fn rice() -> Ingredient {
  Ingredient {
    label: Label { name: "rice" },
    aisle: :dry_goods,
    packs: [Pack { size: 500, price: 1.20 }, Pack { size: 1000, price: 2.00 }],
  }
}
