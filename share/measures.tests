const lemons = Label { name: "lemons", singular: "lemon", unit: :items }
const rice = Label { name: "rice", unit: :grams }

test "a measure reads back as it's written" (measure: Measure) {
  expect Measure.read("{measure}") == measure
}

test "nothing, less than nothing and too much aren't measures" {
  expect Measure.read(each("", "0", "-1", "0.001", "5000.01", "a few")) is none
}

test "a cook's amounts are scaled to the servings" {
  one = Measure { hundredths: 100 }
  expect one.for_cook(lemons, 4, 2) == "½ lemon"
  expect one.for_cook(lemons, 4, 4) == "1 lemon"
  expect one.for_cook(lemons, 3, 5) == "1⅔ lemons"
  expect one.for_cook(lemons, 5, 6) == "1.2 lemons"
  expect one.for_cook(rice, 4, 2) == "0.5 g rice"
  expect Measure { hundredths: 50_000 }.for_cook(rice, 3, 1) == "167 g rice"
  expect Measure { hundredths: 50_000 }.for_cook(rice, 4, 10) == "1.25 kg rice"
}
