// What editors enter, and every shopper may read. A form shows the message after each `where`.
import json { Json }
import unicode
import ../share/labels { Label }
import ../share/limits { max_servings, max_uses }
import ../share/measures { Measure }
import ../share/packs { Packs }

// ## Ingredients

// In the order that a shopper walks past them.
pub table Aisle | title: Str {
  produce       | "Fruit and veg"
  meat_and_fish | "Meat and fish"
  dairy         | "Dairy and eggs"
  bakery        | "Bakery"
  dry_goods     | "Pasta, rice and pulses"
  tins_and_jars | "Tins and jars"
  seasonings    | "Oils and spices"
  frozen        | "Frozen"
  other         | "Other"
}

pub type Days = Int where 1 <= it <= 365, "Enter a whole number of days from 1 to 365."

// `keeps_for` is none if the editor has left it to the aisle.
pub data Ingredient { label: Label, aisle: Aisle = :produce, packs: Packs, keeps_for: Days? = none }

pub Ingredient is Json

// Names have the same key if they differ only in capitals, in their spaces, or in characters that
// have no width. It's empty if there's nothing else to the name.
pub fn name_key(name: Str) -> Text {
  seen = unicode.split_where(name, c => c is '\u{200B}'..='\u{200D}' | '\u{2060}' | '\u{FEFF}')
  unicode.name_key(unicode.words(seen.join("")).join(" "))
}

// How long a shopper's amount of it is remembered.
pub fn Ingredient.shelf_life(self) -> Duration {
  claim result.ms()
    == 24h.ms() * match (@keeps_for, @aisle) {
      (some(days), _) => days
      (none, :meat_and_fish) => 3
      (none, :produce | :dairy | :bakery) => 10
      else => 180
    }

  24h * (@keeps_for else usual_days(@aisle))
}

table usual_days(aisle: Aisle) -> Days {
  :meat_and_fish                => 3
  :produce or :dairy or :bakery => 10
  else                          => 180
}

// ## Recipes

pub type Title = Text
  where not it.is_blank() and it.char_count() <= 80, "Enter a title of up to 80 characters."

pub type Summary = Text where it.char_count() <= 200, "Keep this to 200 characters."
pub type Method = Text where it.char_count() <= 5_000, "Keep the method to 5,000 characters."
pub type Minutes = Int where 1 <= it <= 1_440, "Enter from 1 to 1,440 minutes."
pub type Servings = Int where 1 <= it <= max_servings, "Choose from 1 to 12 servings."

// This chooses a recipe's picture.
pub type Dish =
  | pasta
  | curry
  | rice
  | soup
  | stew
  | salad
  | eggs
  | fish
  | chicken
  | beef
  | wraps
  | pizza

// `amount` is in the ingredient's unit, and is for as many people as the recipe serves.
pub data Use { key ingredient_id: Text, amount: Measure }

pub type Uses = List<Use>
  where 1 <= it.size <= max_uses
      and it.all(use => it.count(other => other.ingredient_id == use.ingredient_id) == 1),
    "Add from 1 to 30 different ingredients."

// `method` has a step on each line.
pub data Recipe {
  title: Title,
  summary: Summary = "",
  dish: Dish = :pasta,
  is_vegetarian: Bool = false,
  minutes: Minutes = 30,
  serves: Servings = 4,
  uses: Uses,
  method: Method = "",
}

pub Recipe is Json
