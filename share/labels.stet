// How an ingredient and its amounts are written for people.
import unicode

pub table Unit | title: Str           | symbol: Str {
  grams        | "Grams"              | "g"
  millilitres  | "Millilitres"        | "ml"
  items        | "Counted one by one" | ""
}

pub type Name = Text
  where not unicode.trim(it).is_empty() and it.char_count() <= 60,
    "Enter a name of up to 60 characters."

// `name` is as it goes in a sentence, such as "eggs", and `singular` is for one of them.
pub data Label { name: Name, singular: Name? = none, unit: Unit = :grams }

// Such as "Eggs".
pub fn Label.title(self) -> Text { capitalized(@name) }

pub fn Label.name_for(self, is_one: Bool) -> Text {
  if is_one and @singular is some(singular) { singular } else { @name }
}

// Such as "3 eggs" or "400 g of rice".
pub fn Label.phrase(self, amount: Int) -> Text {
  thing = if @unit is :items { @name_for(is_one: amount == 1) } else { "of {@name}" }
  "{@unit.amount(amount)} {thing}"
}

// Such as "400 g", "1.25 kg" or "3".
pub fn Unit.amount(self, amount: Int) -> Text {
  match self {
    :grams => metric(amount, @symbol, "kg")
    :millilitres => metric(amount, @symbol, "l")
    :items => amount.with_commas()
  }
}

fn metric(amount: Int, small_unit: Str, large_unit: Str) -> Text {
  if amount < 1000 { return "{amount} {small_unit}" }
  "{without_trailing_zeros("{amount / 1000}.{(amount % 1000).zero_pad(3)}")} {large_unit}"
}

// `number` has a decimal point.
pub fn without_trailing_zeros(number: Str) -> Text {
  var rest = number
  while rest.strip_suffix("0") is some(shorter) { rest = shorter }
  rest.strip_suffix(".") else rest
}

pub fn capitalized(text: Str) -> Text {
  var output = ""
  for letter in text.chars {
    output.push_char(if output.is_empty() { unicode.title_char(letter) } else { letter })
  }

  output
}

expect Unit.grams.amount(999) == "999 g"
expect Unit.grams.amount(10_000) == "10 kg"
expect Unit.grams.amount(1005) == "1.005 kg"
expect Unit.millilitres.amount(1250) == "1.25 l"
expect Unit.items.amount(1200) == "1,200"
expect capitalized("édamame beans") == "Édamame beans"
