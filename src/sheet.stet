// All of a basket's cupboard questions at once, as a sheet with a box for each ingredient.
import calls { Seen }
import server/backend { Now, User }
import ../share/labels { Label }
import ./access
import ./basket
import ./cupboard { Amount }
import ./recent_lists
import ./state { State }

// `pence_saved` is the most that it could save.
pub data Row {
  key ingredient_id: Text,
  label: Label,
  need: Amount,
  pence_saved: Int,
  recent_need: Int,
  best_guess: Amount,
}

// A row for each ingredient that's left to check, in the questions' order.
export query rows(user: User, db: State, now: Now) -> List<Row> {
  lines = basket.current(user, db, now).to_ask
  recent_needs = recent_lists.needs(db, user, now)
  spares = access.spares(db, user)
  lines.map(line => Row {
    ingredient_id: line.ingredient_id,
    label: line.label,
    need: line.need,
    pence_saved: line.pence_to_save(),
    recent_need: recent_needs.get(line.ingredient_id) else 0,
    best_guess: spares.best_guess(line, now),
  })
}

// A row as she saw it. Her amount is good for as long as the name and the recent need stay the
// same. Only the page looks at `best_guess`, to stop a press that comes just after a box changed.
pub data SeenRow { ingredient_id: Text, name: Text, recent_need: Int, best_guess: Amount = 0 }

// Records each of `amounts`, which is by ingredient id, as an exact answer, or else none of them.
export mutation confirm(
  user: User,
  edit db: State,
  now: Now,
  seen: Seen<List<SeenRow>>,
  amounts: Map<Text, Amount>,
) {
  asked = rows(user, db, now)
  var choices = access.choices(db, user)
  for id, amount in amounts {
    row = asked.first_where(it => it.ingredient_id == id) else fail out_of_date()
    if not seen.value.any(it => it.is_still(row)) { fail out_of_date() }
    choices.record(id, row.label.name, :exactly(amount), now)
  }

  access.save_choices(edit db, user, choices)
}

fn SeenRow.is_still(self, row: Row) -> Bool {
  @ingredient_id == row.ingredient_id
    and @name == row.label.name
    and @recent_need == row.recent_need
}

// With this code, the page knows that she has been told, and doesn't stop her next press as well.
fn out_of_date() -> calls.CallError {
  calls.invalid(
    "Some of these have changed since you saw them. Nothing was recorded, so please look again."
  ).with_code("changed_elsewhere")
}
