// What's remembered of a shopper's cupboard from week to week. It only suggests answers, so
// plan.stet never reads it.
import server/store
import ./cupboard { Amount }

// She's expected to have `amount` to spare until `deadline`.
pub data Spare { amount: Amount, deadline: Moment }

// Zero means no amount.
fn Spare.counts(self, now: Moment) -> Bool { @amount > 0 and now < @deadline }

// `name` is what the ingredient was called when this was set.
pub data Entry { name: Text, spare: Spare }

// `entries` is by ingredient id. Only this file's methods can change it.
pub type Spares { pub readonly entries: Map<Text, Entry> = Map() }

pub Spares is store.Row

pub fn Spares.new() -> Spares {
  claim result.entries.is_empty()

  Spares {}
}

// What's remembered of an ingredient. `name` is what it's called now, which an editor may have
// changed to another food.
pub fn Spares.recall(self, ingredient_id: Str, name: Str, now: Moment) -> Spare? {
  claim if @entries.get(ingredient_id) is some(entry)
      and entry.name == name
      and entry.spare.amount > 0
      and now < entry.spare.deadline {
    result == some(entry.spare)
  } else {
    result is none
  }

  entry = try @entries.get(ingredient_id)
  if entry.name == name and entry.spare.counts(now) { entry.spare } else { none }
}

pub fn Spares.enter(edit self, ingredient_id: Str, name: Str, spare: Spare) {
  @entries[ingredient_id] = Entry { name, spare }
}

// Drops what can never count again, so that the row doesn't grow for good.
pub fn Spares.tidy(edit self, now: Moment, still_exists: fn(Str) -> Bool) {
  @entries.retain((id, entry) => still_exists(id) and entry.spare.counts(now))
}
