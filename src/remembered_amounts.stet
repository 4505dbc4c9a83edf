// What's remembered of a shopper's cupboard from week to week. It's only a guess at her answers,
// so plan.stet never reads it.
import server/store
import ../share/packs { amount_in }
import ./cupboard { Amount }
import ./plan { Line }
import ./state { IngredientTable }

const max_amount: Amount = 1_000_000

// She's expected to have `amount` to spare until `deadline`.
pub data Remembered { amount: Amount, deadline: Moment }

// Zero means no amount.
fn Remembered.counts(self, now: Moment) -> Bool { @amount > 0 and now < @deadline }

// What an amount goes back to if she didn't use the list that set it.
pub data Undo { list_id: Text, remembered: Remembered }

pub Undo is store.Row { remembered as "spare" }  // Saved rows have the field under that name.

// `name` is what the ingredient was called when this was set. Whatever sets it next replaces `undo`
// too, so no older list can bring back what a newer one has used up.
pub data Entry { name: Text, remembered: Remembered, undo: Undo? = none }

pub Entry is store.Row { remembered as "spare" }  // Saved rows have the field under that name.

// Even putting back no amount matters, since that may take back her answers.
fn Entry.may_matter(self, list_ids: [Text], now: Moment) -> Bool {
  @remembered.counts(now) or (@undo is some(undo) and list_ids.has(undo.list_id))
}

// `entries` is by ingredient id. Only this file's methods can change it.
pub type RememberedAmounts { pub readonly entries: Map<Text, Entry> = Map() }

pub RememberedAmounts is store.Row

pub fn RememberedAmounts.new() -> RememberedAmounts {
  claim result.entries.is_empty()

  RememberedAmounts {}
}

// What's remembered of an ingredient. `name` is what it's called now, which an editor may have
// changed to another food.
pub fn RememberedAmounts.recall(self, ingredient_id: Str, name: Str, now: Moment) -> Remembered? {
  claim if @entries.get(ingredient_id) is some(entry)
      and entry.name == name
      and entry.remembered.amount > 0
      and now < entry.remembered.deadline {
    result == some(entry.remembered)
  } else {
    result is none
  }

  entry = try @entries.get(ingredient_id)
  if entry.name == name and entry.remembered.counts(now) { entry.remembered } else { none }
}

// The remembered amount of a line's ingredient, if there is one and her answers allow it.
pub fn RememberedAmounts.expected(self, line: Line, now: Moment) -> Amount? {
  claim if @recall(line.ingredient_id, line.label.name, now) is some(it)
      and it.amount >= line.stock.at_least
      and it.amount <= (line.stock.at_most else 1_000_000) {
    result == some(it.amount)
  } else {
    result is none
  }

  amount = (try @recall(line.ingredient_id, line.label.name, now)).amount
  if line.stock.allows(amount) { amount } else { none }
}

pub fn RememberedAmounts.best_guess(self, line: Line, now: Moment) -> Amount {
  claim if @expected(line, now) is some(amount) {
    result == amount
  } else {
    result == line.stock.at_least
  }

  @expected(line, now) else line.stock.at_least
}

// What a line's ingredient is set to if its list is saved `now`.
fn RememberedAmounts.entry_after(
  self,
  list_id: Str,
  line: Line,
  shelf_life: Duration,
  now: Moment,
) -> Entry {
  claim is_left_by(line, result, self, list_id, shelf_life, now)

  fresh = now + shelf_life
  unused = Remembered {
    amount: @best_guess(line, now),
    deadline: @recall(line.ingredient_id, line.label.name, now)?.deadline else fresh,
  }

  bought = line.purchases.sum(it => it.count * it.pack.size)
  left = Remembered {
    amount: Amount(min(max_amount, unused.amount + bought - line.need)),
    deadline: if bought > 0 { fresh } else { unused.deadline },
  }

  Entry { name: line.label.name, remembered: left, undo: Undo { list_id, remembered: unused } }
}

spec fn is_left_by(
  line: Line,
  entry: Entry,
  before: RememberedAmounts,
  list_id: Str,
  shelf_life: Duration,
  now: Moment,
) -> Bool {
  (guess, bought) = (before.best_guess(line, now), amount_in(line.purchases))
  standing = before.recall(line.ingredient_id, line.label.name, now)?.deadline else now + shelf_life

  entry.name == line.label.name
    and entry.remembered.amount == min(1_000_000, guess + bought - line.need)
    and entry.remembered.deadline == (if bought > 0 { now + shelf_life } else { standing })
    and entry.undo is some(undo)
    and undo.list_id == list_id
    and undo.remembered.amount == guess
    and undo.remembered.deadline == standing
}

pub fn RememberedAmounts.set(edit self, ingredient_id: Str, take entry: Entry) {
  @entries[ingredient_id] = entry
}

// What's remembered once a list has been saved.
pub fn RememberedAmounts.after_list(
  self,
  ingredients: IngredientTable,
  list_id: Str,
  lines: [Line],
  now: Moment,
) -> RememberedAmounts {
  proved require every i, line in lines {
    every j in 0..i { lines[j].ingredient_id != line.ingredient_id }
  }

  claim has_leftovers(self, result, ingredients, list_id, lines, now)
  claim keeps_all_but(lines, self, result)

  var after = copy self
  for done, line in lines {
    invariant has_leftovers(self, after, ingredients, list_id, lines[..done], now)
    invariant keeps_all_but(lines[..done], self, after)

    ingredient = ingredients.get(line.ingredient_id) else panic("it has just been planned")
    after.set(line.ingredient_id, @entry_after(list_id, line, ingredient.shelf_life(), now))
  }

  after
}

// `after` has what each line leaves.
pub spec fn has_leftovers(
  before: RememberedAmounts,
  after: RememberedAmounts,
  ingredients: IngredientTable,
  list_id: Str,
  lines: [Line],
  now: Moment,
) -> Bool {
  every line in lines {
    ingredients.row(line.ingredient_id) is some(ingredient)
      and after.entries.get(line.ingredient_id) is some(entry)
      and is_left_by(line, entry, before, list_id, ingredient.shelf_life(), now)
  }
}

spec fn keeps_all_but(lines: [Line], before: RememberedAmounts, after: RememberedAmounts) -> Bool {
  every id: Text {
    lines.any(line => line.ingredient_id == id) or after.entries.get(id) == before.entries.get(id)
  }
}

// What each amount goes back to if she didn't use a list, for those that it was the last to set.
pub fn RememberedAmounts.put_back_by(self, list_id: Str) -> Map<Text, Entry> {
  claim every id: Text {
    if @entries.get(id) is some(entry) and entry.undo is some(undo) and undo.list_id == list_id {
      result.get(id) == some(Entry { name: entry.name, remembered: undo.remembered, undo: none })
    } else {
      not result.has(id)
    }
  }

  var earlier = Map<Text, Entry>()
  for id, entry in @entries {
    if entry.undo is some(undo) and undo.list_id == list_id {
      earlier[id] = Entry { name: entry.name, remembered: undo.remembered }
    }
  }

  earlier
}

// What a list set has been taken back, wherever nothing has been set since.
pub spec fn has_undone(before: RememberedAmounts, after: RememberedAmounts, list_id: Str) -> Bool {
  every id: Text {
    if before.entries.get(id) is some(entry)
        and entry.undo is some(undo)
        and undo.list_id == list_id {
      after.entries.get(id)
        == some(Entry { name: entry.name, remembered: undo.remembered, undo: none })
    } else {
      after.entries.get(id) == before.entries.get(id)
    }
  }
}

// A leftover that a list uses up is never offered again, under any name, even if she says that she
// didn't use some other list.
pub proof fn used_up_stays_gone(
  before: RememberedAmounts,
  saved: RememberedAmounts,
  ingredients: IngredientTable,
  list_id: Str,
  lines: [Line],
  now: Moment,
  other_id: Str,
  undone: RememberedAmounts,
) {
  require has_leftovers(before, saved, ingredients, list_id, lines, now)
    and other_id != list_id
    and has_undone(saved, undone, other_id)
  claim every line in lines {
    if before.best_guess(line, now) + amount_in(line.purchases) <= line.need {
      every name: Text {
        every later: Moment {
          saved.recall(line.ingredient_id, name, later) is none
            and undone.recall(line.ingredient_id, name, later) is none
        }
      }
    }
  }
}

// Drops what can never matter again, so that her row doesn't grow for good. `list_ids` are those
// of her saved lists.
pub fn RememberedAmounts.tidy(
  edit self,
  ingredients: IngredientTable,
  list_ids: [Text],
  now: Moment,
) {
  claim every id: Text { leaves_alone(old self, self, ingredients, list_ids, id, now) }

  @entries.retain((id, entry) => ingredients.has(id) and entry.may_matter(list_ids, now))
}

// An entry is as it was, or has gone when nothing could have come of it any more.
pub spec fn leaves_alone(
  before: RememberedAmounts,
  after: RememberedAmounts,
  ingredients: IngredientTable,
  list_ids: [Text],
  id: Str,
  now: Moment,
) -> Bool {
  is_spent = before.entries.get(id) is some(entry)
    and (entry.remembered.amount == 0 or entry.remembered.deadline <= now)
    and if entry.undo is some(undo) { not list_ids.has(undo.list_id) }

  after.entries.get(id) == before.entries.get(id)
    or (after.entries.get(id) is none and (is_spent or ingredients.row(id) is none))
}
