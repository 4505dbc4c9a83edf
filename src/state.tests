// These tests break each rule on purpose. The mutations never do, so nothing else would notice if a
// rule were weakened or removed.
import ../share/labels { Name }
import ./helpers/kitchen { cheese, eggs, fried_rice, omelette, rice }

fn list_of(owner: Str, saved_at: Moment = Moment.epoch()) -> Private<SavedList> {
  Private(owner, SavedList { saved_at, meals: [], lines: [] })
}

fn sample_state() -> State {
  var sample = State {}
  sample.ingredients.insert("eggs", eggs())
  sample.ingredients.insert("cheese", cheese())
  sample.ingredients.insert("rice", rice())
  sample.recipes.insert("omelette", omelette())
  sample.baskets.insert("ann", Private("ann", Choices()))
  sample.remembered.insert("ann", Private("ann", RememberedAmounts()))
  sample.saved_lists.insert(("ann", "1"), list_of("ann"))
  sample
}

// Returns whether the rules let this person make this edit to the sample.
fn is_allowed(user_id: Str, role: Role, make_edit: fn(edit State)) -> Bool {
  before = sample_state()
  var after = copy before, tx = saved_state.fake_tx(user_id, Moment.epoch(), role.rank())
  make_edit(edit after)
  saved_state.run_rules(before, after, edit tx)
  tx.broken_rule is none
}

test "only an admin can set someone else's name" {
  expect is_allowed("ann", :shopper, db => db.names.put("ann", "Ann"))
  expect not is_allowed("bo", each(:shopper, :editor), db => db.names.put("ann", "Ann"))
  expect is_allowed("bo", :admin, db => db.names.put("ann", "Ann"))
}

// A fake Tx has no members, so nobody is an admin among them. The scenes have real ones.
test "an open invitation's sender is still an admin" {
  expect not is_allowed("bo", each(Role.all), db => db.inviters.put("cy", "bo"))
}

test "only editors change recipes and ingredients" {
  role = each(Role.all)
  is_editor = role is not :shopper
  expect is_allowed("bo", role, db => db.ingredients.put("rice", Ingredient {
    ..rice(),
    aisle: :other,
  })) == is_editor

  expect is_allowed("bo", role, db => db.ingredients.remove("rice")) == is_editor
  expect is_allowed("bo", role, db => db.recipes.put("fried rice", fried_rice())) == is_editor
  expect is_allowed("bo", role, db => db.recipes.remove("omelette")) == is_editor
}

test "an ingredient keeps its unit" {
  var changed = eggs()
  changed.packs[0].price = 9.99
  expect is_allowed("bo", :editor, db => db.ingredients.put("eggs", changed))
  changed.label.unit = :grams
  expect not is_allowed("bo", :editor, db => db.ingredients.put("eggs", changed))
}

test "no ingredient is given an empty name, or another's" {
  var changed = rice()
  changed.label.name = "brown rice"
  expect is_allowed("bo", :editor, db => db.ingredients.put(each("rice", "new"), changed))
  changed.label.name = Name(each("eggs", "Eggs\u{200B}", "\u{2060}"))
  expect not is_allowed("bo", :editor, db => db.ingredients.put(each("rice", "new"), changed))
}

test "a recipe's ingredients exist" {
  expect not is_allowed("bo", :editor, db => db.recipes.put("omelette", omelette("duck eggs")))
  expect not is_allowed("bo", :editor, db => db.ingredients.remove("eggs"))
}

test "only its shopper changes a basket" {
  expect is_allowed("ann", :shopper, db => db.baskets.remove("ann"))
  expect is_allowed("bo", :shopper, db => db.baskets.put("bo", Private("bo", Choices())))
  expect not is_allowed("bo", :admin, db => db.baskets.remove("ann"))
  expect not is_allowed("bo", :admin, db => db.baskets.put("ann", Private("bo", Choices())))
  expect not is_allowed(
    "bo",
    :admin,
    db => db.baskets.put(each("bo", "cy"), Private("cy", Choices())),
  )
}

test "only its shopper changes what's remembered" {
  expect is_allowed("ann", :shopper, db => db.remembered.remove("ann"))
  expect is_allowed(
    "bo",
    :shopper,
    db => db.remembered.put("bo", Private("bo", RememberedAmounts())),
  )
  expect not is_allowed("bo", :admin, db => db.remembered.remove("ann"))
  expect not is_allowed(
    "bo",
    :admin,
    db => db.remembered.put("ann", Private("bo", RememberedAmounts())),
  )
  expect not is_allowed(
    "bo",
    :admin,
    db => db.remembered.put(each("bo", "cy"), Private("cy", RememberedAmounts())),
  )
}

test "only its shopper saves or deletes a list" {
  expect is_allowed("ann", :shopper, db => db.saved_lists.put(("ann", "2"), list_of("ann")))
  expect is_allowed("ann", :shopper, db => db.saved_lists.remove(("ann", "1")))
  expect not is_allowed("bo", :admin, db => db.saved_lists.remove(("ann", "1")))
  expect not is_allowed(
    "bo",
    :admin,
    db => db.saved_lists.put((each("ann", "bo"), "2"), list_of("ann")),
  )
}

test "a saved list never changes, even for its shopper" {
  later = list_of("ann", saved_at: Moment.epoch() + 1s)
  expect not is_allowed("ann", :admin, db => db.saved_lists.put(("ann", "1"), later))
}

test "a list that's short of an ingredient isn't covered" {
  meals = [Meal { recipe_id: "omelette", recipe: omelette(), servings: 2 }]
  var lines = plan.lines(sample_state(), meals, Choices(), Moment.epoch())
  expect is_covered(meals, lines, "eggs") and not is_covered(meals, lines[1..], "eggs")
  lines[0].purchases[0].pack.size = 4
  expect not is_covered(meals, lines, "eggs")
}

test "only its shopper ticks a list off" {
  ticked = Private("ann", List.filled(1, Text("eggs")))
  expect is_allowed("ann", :shopper, db => db.ticks.put(("ann", "1"), ticked))
  expect not is_allowed("bo", :admin, db => db.ticks.put((each("ann", "bo"), "1"), ticked))

  count = Private("ann", Int(1))
  expect is_allowed("ann", :shopper, db => db.press_counts.put(("ann", "1"), count))
  expect not is_allowed("bo", :admin, db => db.press_counts.put((each("ann", "bo"), "1"), count))
}

test "a deleted list leaves no ticks behind" {
  expect not is_allowed("ann", :shopper, db => {
    db.ticks.put(("ann", "1"), Private("ann", List<Text>()))
    db.saved_lists.remove(("ann", "1"))
  })

  expect not is_allowed("ann", :shopper, db => {
    db.press_counts.put(("ann", "1"), Private("ann", Int(1)))
    db.saved_lists.remove(("ann", "1"))
  })
}
