// All that's saved of a basket until it's final. The packs and prices are worked out afresh from
// this each time, by plan.stet, so they're never out of date.
import ../share/limits { max_dinners }
import ./catalog { Servings }
import ./cupboard { Answer, Stock }

// `title` is what it was called when she picked it, for telling her if the recipe is removed.
pub data Dinner { key recipe_id: Text, title: Text, servings: Servings }

// Her answers about one ingredient, and when she gave the first of them.
pub data Answered { stock: Stock, since: Moment }

// `cupboard` is by ingredient id.
pub data Choices { dinners: List<Dinner> = [], cupboard: Map<Text, Answered> = Map() }
  where dinners.size <= max_dinners

// Returns false if there's no room for it.
pub fn Choices.choose(edit self, dinner: Dinner) -> Bool {
  if @dinners.find_where(it => it.recipe_id == dinner.recipe_id) is some(at) {
    @dinners[at] = dinner
  } else if @dinners.size < max_dinners {
    @dinners.push(dinner)
  } else {
    return false
  }

  true
}

pub fn Choices.take_out(edit self, recipe_id: Str) {
  @dinners.retain(it => it.recipe_id != recipe_id)
}

// Food gets eaten, so a yes from last month mustn't leave her short.
const answers_last = 7 * 24h

fn Answered.is_fresh(self, now: Moment) -> Bool { now - @since < answers_last }

pub fn Choices.stock(self, ingredient_id: Str, now: Moment) -> Stock {
  claim if @cupboard.get(ingredient_id) is some(answered) and now - answered.since < 168h {
    result == answered.stock
  } else {
    result == Stock {}
  }

  answered = @cupboard.get(ingredient_id) else return Stock {}
  if answered.is_fresh(now) { answered.stock } else { Stock {} }
}

pub fn Choices.record(edit self, ingredient_id: Str, answer: Answer, now: Moment) {
  @cupboard.retain((_, answered) => answered.is_fresh(now))
  edit answered = @cupboard.get_or_insert(ingredient_id, Answered { stock: Stock {}, since: now })
  answered.stock = answered.stock.after(answer)
}

test "the answers about an ingredient lapse a week after the first" {
  monday = Moment.epoch()
  var choices = Choices {}
  choices.record("eggs", :at_least(3), monday)
  choices.record("eggs", :less_than(9), monday + 167h)
  expect choices.stock("eggs", monday + 167h) == Stock { at_least: 3, at_most: 8 }
  expect choices.stock("eggs", monday + 168h) == Stock {}

  choices.record("eggs", :less_than(9), monday + 168h)
  expect choices.stock("eggs", monday + 169h) == Stock { at_most: 8 }
}
