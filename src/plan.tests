import ./choices { Dinner }
import ./helpers/kitchen { cheese, eggs, fried_rice, omelette, rice }

const now = Moment.epoch()

fn catalog() -> State {
  var db = State {}
  db.ingredients.insert("eggs", eggs())
  db.ingredients.insert("rice", rice())
  db.ingredients.insert("cheese", cheese())
  db.recipes.insert("omelette", omelette())
  db.recipes.insert("fried rice", fried_rice())
  db
}

// These need 13 eggs, 120 g of cheese and 600 g of rice.
fn two_dinners() -> Choices {
  var choices = Choices()
  expect choices.choose(Dinner { recipe_id: "fried rice", title: "", servings: 4 })
  expect choices.choose(Dinner { recipe_id: "omelette", title: "", servings: 4 })
  choices
}

fn lines_for(choices: Choices) -> List<Line> {
  lines(catalog(), meals(catalog(), choices), choices, now)
}

fn summary(line: Line) -> Text {
  "{line.need} {line.label.name} for {line.cost}, leaving {line.leftover}"
}

test "with no dinners there's nothing to buy" { expect lines_for(Choices()).is_empty() }

test "dinners share their packs, and only confirmed stock is counted" {
  var choices = two_dinners()
  choices.record("eggs", "eggs", :at_least(3), now)
  choices.record("rice", "rice", :less_than(600), now)
  choices.record("cheese", "cheese", :exactly(150), now)
  expect lines_for(choices).map(summary) == [
    "600 rice for 2.00, leaving 400",
    "13 eggs for 2.60, leaving 2",
    "120 cheese for 0.00, leaving 30",
  ]
}

test "an ingredient drops down the questions as its larger savings are ruled out" {
  var choices = two_dinners()
  expect to_ask_about(lines_for(choices)).map(it => it.ingredient_id) == ["eggs", "cheese", "rice"]
  choices.record("eggs", "eggs", :less_than(13), now)
  expect to_ask_about(lines_for(choices)).map(it => it.ingredient_id) == ["cheese", "eggs", "rice"]
  choices.record("cheese", "cheese", :less_than(120), now)
  expect to_ask_about(lines_for(choices)).map(it => it.ingredient_id) == ["eggs", "rice"]
}
