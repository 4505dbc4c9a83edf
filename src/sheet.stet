// All of a basket's cupboard questions at once, as a sheet with a box for each ingredient.
import calls { Seen }
import server/backend { Now, User }
import server/private_rows { Private }
import ../share/labels { Label }
import ./access
import ./basket
import ./choices { Answered, Choices }
import ./cupboard { Amount, Stock }
import ./recent_lists
import ./state { State }

// `pence_saved` is the most that it could save.
pub data Row {
  key ingredient_id: Text,
  label: Label,
  need: Amount,
  pence_saved: Int,
  recent_need: Int,
  best_guess: Amount,
}

// A row for each ingredient that's left to check, in the questions' order.
export query rows(user: User, db: State, now: Now) -> List<Row> {
  claim succeeds
    and basket.current(user, db, now) returns hers
    and result.size == hers.to_ask.size
    and every i, line in hers.to_ask {
      result[i].ingredient_id == line.ingredient_id
        and result[i].label == line.label
        and result[i].need == line.need
        and result[i].pence_saved == (line.question?.pence_saved else 0)
        and result[i].recent_need == recent_lists.total_need(db, user, now, line.ingredient_id)
        and result[i].best_guess == access.remembered(db, user).best_guess(line, now)
    }

  lines = basket.current(user, db, now).to_ask
  recent_needs = recent_lists.needs(db, user, now)
  remembered = access.remembered(db, user)
  lines.map(line => Row {
    ingredient_id: line.ingredient_id,
    label: line.label,
    need: line.need,
    pence_saved: line.pence_to_save(),
    recent_need: recent_needs.get(line.ingredient_id) else 0,
    best_guess: remembered.best_guess(line, now),
  })
}

// A row as she saw it. Her amount is good for as long as the name and the recent need stay the
// same. Only the page looks at `best_guess`, to stop a press that comes just after a box changed.
pub data SeenRow { ingredient_id: Text, name: Text, recent_need: Int, best_guess: Amount = 0 }

// Records each of `amounts`, which is by ingredient id, as an exact answer, or else none of them.
export mutation confirm(
  user: User,
  edit db: State,
  now: Now,
  seen: Seen<List<SeenRow>>,
  amounts: Map<Text, Amount>,
) {
  spec before = access.choices(old db, user)

  // It's taken if each amount is for a row that's still being asked about, with the name and the
  // recent need that she saw, and only then.
  claim if rows(user, old db, now) returns shown {
    succeeds == every id, _ in amounts { is_as_seen(shown, seen.value, id) }
  }

  // Each is recorded as she gave it, and counts under no other name.
  claim if succeeds {
    every id, amount in amounts {
      (old db).ingredients.row(id) is some(ingredient)
        and has_exactly(access.choices(db, user), before, id, ingredient.label.name, amount, now)
    }
  }

  // Nothing else is recorded, however much is remembered. If it's refused, nothing is at all.
  claim if succeeds {
    keeps_all_but(amounts, before, access.choices(db, user), now)
      and access.only_basket_differs(old db, db, user)
  } else {
    identical(db, old db)
  }

  // That's worked out from nothing of anyone else's, which privacy.stet needs to know.
  claim if succeeds {
    rows(user, old db, now) returns shown
      and with_amounts(before, shown, seen.value, amounts, now) returns after
      and identical(db.baskets.row(user.id), some(Private(user.id, after)))
  }

  answered = with_amounts(access.choices(db, user), rows(user, db, now), seen.value, amounts, now)
  access.save_choices(edit db, user, answered)
}

fn with_amounts(
  before: Choices,
  asked: [Row],
  seen: [SeenRow],
  amounts: Map<Text, Amount>,
  now: Moment,
) -> Choices {
  claim succeeds == every id, _ in amounts { is_as_seen(asked, seen, id) }
  claim if succeeds {
    keeps_all_but(amounts, before, result, now) and every id, amount in amounts {
      any row in asked {
        row.ingredient_id == id and has_exactly(result, before, id, row.label.name, amount, now)
      }
    }
  }

  var choices = copy before
  for id, amount in amounts {
    invariant keeps_all_but(amounts, before, choices, now)
    invariant every other, given in amounts {
      if _rest.has(other) {
        every name: Text {
          choices.answers_about(other, name, now) == before.answers_about(other, name, now)
        }
      } else {
        is_as_seen(asked, seen, other) and any row in asked {
          row.ingredient_id == other
            and has_exactly(choices, before, other, row.label.name, given, now)
        }
      }
    }

    row = asked.first_where(row => row.ingredient_id == id and seen.any(it => it.is_still(row)))
      else fail out_of_date()
    choices.record(id, row.label.name, :exactly(amount), now)
  }

  choices
}

spec fn is_as_seen(asked: [Row], seen: [SeenRow], id: Str) -> Bool {
  any row in asked {
    row.ingredient_id == id and any it in seen {
      it.ingredient_id == id and it.name == row.label.name and it.recent_need == row.recent_need
    }
  }
}

// As with a single answer, its week runs from her first answer about it that still counts.
spec fn has_exactly(
  after: Choices,
  before: Choices,
  id: Str,
  name: Str,
  amount: Amount,
  now: Moment,
) -> Bool {
  after.answers_about(id, name, now) == some(Answered {
    stock: Stock { at_least: amount, at_most: amount },
    since: before.answers_about(id, name, now)?.since else now,
    name,
  })
}

spec fn keeps_all_but(
  amounts: Map<Text, Amount>,
  before: Choices,
  after: Choices,
  now: Moment,
) -> Bool {
  after.dinners == before.dinners and every id: Text {
    every name: Text {
      amounts.has(id) or after.answers_about(id, name, now) == before.answers_about(id, name, now)
    }
  }
}

fn SeenRow.is_still(self, row: Row) -> Bool {
  @ingredient_id == row.ingredient_id
    and @name == row.label.name
    and @recent_need == row.recent_need
}

// With this code, the page knows that she has been told, and doesn't stop her next press as well.
fn out_of_date() -> calls.CallError {
  calls.invalid(
    "Some of these have changed since you saw them. Nothing was recorded, so please look again."
  ).with_code("changed_elsewhere")
}
