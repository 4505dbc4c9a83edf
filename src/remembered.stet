// The amounts that are remembered for a shopper, which she corrects and her saved lists set.
import calls { Seen }
import server/backend { Now, User }
import ../share/labels { Label }
import ./access
import ./catalog { Aisle }
import ./cupboard { Amount }
import ./plan { Line }
import ./spares { Entry, Spare, Spares }
import ./state { State }

pub data Remembered { key ingredient_id: Text, label: Label, aisle: Aisle, spare: Spare }

export query all(user: User, db: State, now: Now) -> List<Remembered> {
  hers = access.spares(db, user)
  hers.entries.keys().filter_map(id => {
    // An editor's change can't touch her row, so a removed ingredient is left out here.
    ingredient = try db.ingredients.get(id)
    Remembered {
      ingredient_id: id,
      label: ingredient.label,
      aisle: ingredient.aisle,
      spare: try hers.recall(id, ingredient.label.name, now),
    }
  })
}

// An ingredient, by the name that she saw.
pub data Named { ingredient_id: Text, name: Text }

// Zero removes the amount.
export mutation enter(user: User, edit db: State, now: Now, seen: Seen<Named>, amount: Amount) {
  id = seen.value.ingredient_id
  ingredient = db.ingredients.get(id) else fail calls.invalid(out_of_date)
  name = ingredient.label.name
  seen.check_unchanged(Named { ingredient_id: id, name }, message: out_of_date)

  var hers = tidied(db, user, now)
  hers.set(id, Entry { name, spare: Spare { amount, deadline: now + ingredient.shelf_life() } })
  access.save_spares(edit db, user, hers)
}

const out_of_date = "That ingredient has changed since you saw it. Please look again."

// Remembers what will be left by a list that's being saved.
pub fn add_list(edit db: State, user: User, list_id: Str, lines: [Line], now: Moment) {
  before = access.spares(db, user)
  var hers = tidied(db, user, now)
  for line in lines {
    ingredient = db.ingredients.get(line.ingredient_id) else panic("it has just been planned")
    hers.set(line.ingredient_id, before.entry_after(list_id, line, ingredient.shelf_life(), now))
  }

  access.save_spares(edit db, user, hers)
}

pub fn undo_list(edit db: State, user: User, list_id: Str) {
  var hers = access.spares(db, user)
  hers.undo(list_id)
  access.save_spares(edit db, user, hers)
}

fn tidied(db: State, user: User, now: Moment) -> Spares {
  var hers = access.spares(db, user)
  hers.tidy(now, id => db.ingredients.has(id))
  hers
}
