// The amounts that are remembered for a shopper, as she sees and corrects them.
import calls { Seen }
import server/backend { Now, User }
import ../share/labels { Label }
import ./access
import ./catalog { Aisle }
import ./cupboard { Amount }
import ./spares { Spare, Spares }
import ./state { State }

pub data Remembered { key ingredient_id: Text, label: Label, aisle: Aisle, spare: Spare }

export query all(user: User, db: State, now: Now) -> List<Remembered> {
  hers = access.spares(db, user)
  hers.entries.keys().filter_map(id => {
    // An editor's change can't touch her row, so a removed ingredient is left out here.
    ingredient = try db.ingredients.get(id)
    Remembered {
      ingredient_id: id,
      label: ingredient.label,
      aisle: ingredient.aisle,
      spare: try hers.recall(id, ingredient.label.name, now),
    }
  })
}

// An ingredient, by the name that she saw.
pub data Named { ingredient_id: Text, name: Text }

// Zero removes the amount.
export mutation enter(user: User, edit db: State, now: Now, seen: Seen<Named>, amount: Amount) {
  id = seen.value.ingredient_id
  ingredient = db.ingredients.get(id) else fail calls.invalid(out_of_date)
  name = ingredient.label.name
  seen.check_unchanged(Named { ingredient_id: id, name }, message: out_of_date)

  var hers = tidied(db, user, now)
  hers.enter(id, name, Spare { amount, deadline: now + ingredient.shelf_life() })
  access.save_spares(edit db, user, hers)
}

const out_of_date = "That ingredient has changed since you saw it. Please look again."

fn tidied(db: State, user: User, now: Moment) -> Spares {
  var hers = access.spares(db, user)
  hers.tidy(now, id => db.ingredients.has(id))
  hers
}
