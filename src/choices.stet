// All that's saved of a basket until it's final. The packs and prices are worked out afresh from
// this each time, by plan.stet, so they're never out of date.
import server/store
import ../share/limits { max_dinners }
import ./catalog { Servings }
import ./cupboard { Amount, Answer, Stock }

// `title` is what it was called when she picked it, for telling her if the recipe is removed.
pub data Dinner { key recipe_id: Text, title: Text, servings: Servings }

// Her answers about one ingredient, when she gave the first of them, and what it was called then.
// No ingredient's name is empty, so answers that were saved without one don't count.
pub data Answered { stock: Stock, since: Moment, name: Text = "" }

// `answers` is by ingredient id. Only this file's methods can change either field.
pub type Choices {
  pub readonly dinners: List<Dinner> = [],
  pub readonly answers: Map<Text, Answered> = Map(),
} where dinners.size <= max_dinners
  // A recipe that was here twice would be bought for twice.
  claim every i, dinner in @dinners {
    every j in 0..i { @dinners[j].recipe_id != dinner.recipe_id }
  }

pub Choices is store.Row { answers as "cupboard" }  // Saved rows have the field under that name.

pub fn Choices.new() -> Choices {
  claim result.dinners.is_empty() and result.answers.is_empty()

  Choices {}
}

pub spec fn Choices.has_room_for(self, recipe_id: Str) -> Bool {
  @dinners.size < max_dinners or any dinner in @dinners { dinner.recipe_id == recipe_id }
}

// Returns false if there's no room for it.
pub fn Choices.choose(edit self, dinner: Dinner) -> Bool {
  claim result == (old self).has_room_for(dinner.recipe_id)
  claim if result { @dinners.has(dinner) } else { @dinners == old @dinners }

  // Nothing else is added, lost or changed.
  claim every other: Dinner {
    if other.recipe_id != dinner.recipe_id { @dinners.has(other) == (old @dinners).has(other) }
  }

  claim identical(@answers, old @answers)

  if @dinners.find_where(it => it.recipe_id == dinner.recipe_id) is some(at) {
    @dinners[at] = dinner
  } else if @dinners.size < max_dinners {
    @dinners.push(dinner)
  } else {
    return false
  }

  true
}

// Returns false if there's no room for them all, though it may have added some.
pub fn Choices.choose_all(edit self, dinners: [Dinner]) -> Bool {
  claim if result { has_added(old self, self, dinners) }
  claim if dinners.size == 1 { result == (old self).has_room_for(dinners[0].recipe_id) }

  for done, dinner in dinners {
    invariant has_added(old self, self, dinners[..done])

    if not @choose(dinner) { return false }
  }

  true
}

// Each of these recipes is now in the basket, as one of `dinners` has it, and the rest is as it
// was.
pub spec fn has_added(before: Choices, after: Choices, dinners: [Dinner]) -> Bool {
  identical(after.answers, before.answers)
    and (every dinner in dinners {
      any kept in after.dinners { kept.recipe_id == dinner.recipe_id and dinners.has(kept) }
    })
    and every other: Dinner {
      dinners.any(it => it.recipe_id == other.recipe_id)
        or after.dinners.has(other) == before.dinners.has(other)
    }
}

pub fn Choices.take_out(edit self, recipe_id: Str) {
  claim @dinners == (old @dinners).filter(it => it.recipe_id != recipe_id)
  claim identical(@answers, old @answers)

  @dinners.retain(it => it.recipe_id != recipe_id)
}

// Food gets eaten, so a yes from last month mustn't leave her short.
const answers_last = 7 * 24h

fn Answered.is_fresh(self, now: Moment) -> Bool { now - @since < answers_last }

// Her answers about an ingredient, if they still count. `name` is what it's called now, which an
// editor may have changed to another food.
pub fn Choices.answers_about(self, ingredient_id: Str, name: Str, now: Moment) -> Answered? {
  claim if @answers.get(ingredient_id) is some(answered)
      and answered.name == name
      and now - answered.since < 168h {
    result == some(answered)
  } else {
    result is none
  }

  answered = try @answers.get(ingredient_id)
  if answered.name == name and answered.is_fresh(now) { answered } else { none }
}

pub fn Choices.stock(self, ingredient_id: Str, name: Str, now: Moment) -> Stock {
  @answers_about(ingredient_id, name, now)?.stock else Stock {}
}

// The dinners are the same, and from `now` on, so is the stock of every other ingredient.
pub spec fn keeps_all_but_stock_of(
  ingredient_id: Str,
  was: Choices,
  choices: Choices,
  now: Moment,
) -> Bool {
  choices.dinners == was.dinners and every id: Text {
    every name: Text {
      every later: Moment {
        if id != ingredient_id and later >= now {
          choices.stock(id, name, later) == was.stock(id, name, later)
        }
      }
    }
  }
}

pub fn Choices.record(edit self, ingredient_id: Str, name: Str, answer: Answer, now: Moment) {
  claim @stock(ingredient_id, name, now) == (old self).stock(ingredient_id, name, now).after(answer)
  claim @answers.get(ingredient_id) is some(answered) and answered.name == name

  // A further answer doesn't give the earlier ones another week.
  claim @answers.get(ingredient_id)?.since
    == some((old self).answers_about(ingredient_id, name, now)?.since else now)

  claim keeps_all_but_stock_of(ingredient_id, old self, self, now)
  claim every id: Text {
    every called: Text {
      id == ingredient_id
        or @answers_about(id, called, now) == (old self).answers_about(id, called, now)
    }
  }

  earlier = @answers_about(ingredient_id, name, now)
    else Answered { stock: Stock {}, since: now, name }
  @answers.retain((_, answered) => answered.is_fresh(now))
  @answers[ingredient_id] = Answered { ..earlier, stock: earlier.stock.after(answer) }
}

pub fn Choices.forget(edit self, ingredient_id: Str) {
  claim not @answers.has(ingredient_id)
  claim every id: Text {
    id == ingredient_id or @answers.get(id) == (old @answers).get(id)
  }

  claim every now: Moment { keeps_all_but_stock_of(ingredient_id, old self, self, now) }

  _ = @answers.swap_remove(ingredient_id)
}

test "the answers about an ingredient lapse a week after the first" {
  monday = Moment.epoch()
  var choices = Choices {}
  choices.record("1", "eggs", :at_least(3), monday)
  choices.record("1", "eggs", :less_than(9), monday + 167h)
  expect choices.stock("1", "eggs", monday + 167h) == Stock { at_least: 3, at_most: 8 }
  expect choices.stock("1", "eggs", monday + 168h) == Stock {}

  choices.record("1", "eggs", :less_than(9), monday + 168h)
  expect choices.stock("1", "eggs", monday + 169h) == Stock { at_most: 8 }
}

test "an answer under a new name doesn't build on those under the old one" {
  monday = Moment.epoch()
  var choices = Choices {}
  choices.record("1", "eggs", :at_least(3), monday)
  choices.record("1", "duck eggs", :less_than(9), monday + 24h)
  expect choices.stock("1", "duck eggs", monday + 191h) == Stock { at_most: 8 }
  expect choices.stock("1", "eggs", monday + 24h) == Stock {}
}
