// What editors enter, and every shopper may read. A form shows the message after each `where`.
import json { Json }
import unicode
import ../share/labels { Label }
import ../share/limits { max_packs }

pub type Pounds = Decimal(2)
pub type Price = Pounds where 0.01 <= it <= 999.99, "Enter a price from 0.01 to 999.99."
pub type PackSize = Int where 1 <= it <= 25_000, "Enter a whole number from 1 to 25,000."

// `size` is in the ingredient's unit.
pub data Pack { size: PackSize, price: Price }

pub type Packs = List<Pack> where 1 <= it.size <= max_packs, "Give from 1 to 6 pack sizes."

// In the order that a shopper walks past them.
pub table Aisle | title: Str {
  produce       | "Fruit and veg"
  meat_and_fish | "Meat and fish"
  dairy         | "Dairy and eggs"
  bakery        | "Bakery"
  dry_goods     | "Pasta, rice and pulses"
  tins_and_jars | "Tins and jars"
  seasonings    | "Oils and spices"
  frozen        | "Frozen"
  other         | "Other"
}

pub data Ingredient { label: Label, aisle: Aisle = :produce, packs: Packs }

pub Ingredient is Json

// Two names that people would take for the same have the same key.
pub fn Ingredient.name_key(self) -> Text { unicode.name_key(@label.name) }
