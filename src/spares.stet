// What's remembered of a shopper's cupboard from week to week. It only suggests answers, so
// plan.stet never reads it.
import server/store
import ./cupboard { Amount }
import ./plan { Line }

const max_amount: Amount = 1_000_000

// She's expected to have `amount` to spare until `deadline`.
pub data Spare { amount: Amount, deadline: Moment }

// Zero means no amount.
fn Spare.counts(self, now: Moment) -> Bool { @amount > 0 and now < @deadline }

// What an amount goes back to if she didn't use the list that set it.
pub data Undo { list_id: Text, spare: Spare }

// `name` is what the ingredient was called when this was set. Whatever sets it next replaces `undo`
// too, so no older list can bring back what a newer one has used up.
pub data Entry { name: Text, spare: Spare, undo: Undo? = none }

fn Entry.may_count(self, now: Moment) -> Bool {
  @spare.counts(now) or (@undo is some(undo) and undo.spare.counts(now))
}

// `entries` is by ingredient id. Only this file's methods can change it.
pub type Spares { pub readonly entries: Map<Text, Entry> = Map() }

pub Spares is store.Row

pub fn Spares.new() -> Spares {
  claim result.entries.is_empty()

  Spares {}
}

// What's remembered of an ingredient. `name` is what it's called now, which an editor may have
// changed to another food.
pub fn Spares.recall(self, ingredient_id: Str, name: Str, now: Moment) -> Spare? {
  claim if @entries.get(ingredient_id) is some(entry)
      and entry.name == name
      and entry.spare.amount > 0
      and now < entry.spare.deadline {
    result == some(entry.spare)
  } else {
    result is none
  }

  entry = try @entries.get(ingredient_id)
  if entry.name == name and entry.spare.counts(now) { entry.spare } else { none }
}

// The remembered amount of a line's ingredient, if there is one and her answers allow it.
pub fn Spares.expected(self, line: Line, now: Moment) -> Amount? {
  amount = (try @recall(line.ingredient_id, line.label.name, now)).amount
  if line.stock.allows(amount) { amount } else { none }
}

pub fn Spares.best_guess(self, line: Line, now: Moment) -> Amount {
  @expected(line, now) else line.stock.at_least
}

// What a line's ingredient is set to if its list is saved `now`.
pub fn Spares.entry_after(
  self,
  list_id: Str,
  line: Line,
  shelf_life: Duration,
  now: Moment,
) -> Entry {
  fresh = now + shelf_life
  unused = Spare {
    amount: @best_guess(line, now),
    deadline: @recall(line.ingredient_id, line.label.name, now)?.deadline else fresh,
  }

  bought = line.purchases.sum(it => it.count * it.pack.size)
  left = Spare {
    amount: Amount(min(max_amount, unused.amount + bought - line.need)),
    deadline: if bought > 0 { fresh } else { unused.deadline },
  }

  Entry { name: line.label.name, spare: left, undo: Undo { list_id, spare: unused } }
}

pub fn Spares.set(edit self, ingredient_id: Str, take entry: Entry) {
  @entries[ingredient_id] = entry
}

// Takes back what a list set, wherever nothing has been set since.
pub fn Spares.undo(edit self, list_id: Str) {
  for _, edit entry in @entries {
    if entry.undo is some(undo) and undo.list_id == list_id {
      entry = Entry { name: entry.name, spare: undo.spare }
    }
  }
}

// Drops what can never count again, so that the row doesn't grow for good.
pub fn Spares.tidy(edit self, now: Moment, still_exists: fn(Str) -> Bool) {
  @entries.retain((id, entry) => still_exists(id) and entry.may_count(now))
}
