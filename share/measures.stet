// How much of an ingredient a recipe calls for. Unlike a pack, that can be half a lemon.
import ./labels { Label, without_trailing_zeros }

pub type Hundredths = Int where 1 <= it <= 500_000

// This isn't a plain Decimal, since a form would show 400 grams of one as 400.00.
pub data Measure { hundredths: Hundredths }

type Typed = Decimal(2)

pub Measure is Shown, FromText {
  misfit = "must be an amount from 0.01 to 5,000"

  fn text(self) -> Text { decimal(@hundredths) }

  fn read(text: Str) -> Measure? {
    Measure { hundredths: try Hundredths.of((try Typed.read(text)).units) }
  }
}

fn decimal(hundredths: Int) -> Text {
  without_trailing_zeros("{hundredths / 100}.{(hundredths % 100).zero_pad(2)}")
}

// What a cook reads for `servings`, from a recipe that `serves` some other number. It's rounded to
// be easy to measure, and the shopping list doesn't use it.
pub fn Measure.for_cook(self, label: Label, serves: Int, servings: Int) -> Text {
  hundredths = max(1, (@hundredths * servings + serves / 2) / serves)
  match label.unit {
    :items => "{fraction(hundredths)} {label.name_for(is_one: hundredths <= 100)}"
    _ if hundredths < 1000 => "{decimal(hundredths)} {label.unit.symbol} {label.name}"
    else => "{label.unit.amount((hundredths + 50) / 100)} {label.name}"
  }
}

fn fraction(hundredths: Int) -> Text {
  part = match hundredths % 100 {
    25 => "¼"
    33 => "⅓"
    50 => "½"
    67 => "⅔"
    75 => "¾"
    else => return decimal(hundredths)
  }

  if hundredths < 100 { part } else { "{hundredths / 100}{part}" }
}
