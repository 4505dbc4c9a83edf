// The amounts that are remembered for a shopper, as she sees and corrects them.
import calls { Seen }
import server/backend { Now, User }
import ../share/labels { Label }
import ./access
import ./basket
import ./catalog { Aisle }
import ./corrections
import ./cupboard { Amount }
import ./remembered_amounts { Entry, Remembered, RememberedAmounts, leaves_alone }
import ./state { State }

// `spare` keeps its name, since pages that are already open read it from the reply.
pub data ListedAmount { key ingredient_id: Text, label: Label, aisle: Aisle, spare: Remembered }

export query all(user: User, db: State, now: Now) -> List<ListedAmount> {
  // She's sent every amount that counts, under its ingredient's present name, and nothing else.
  claim succeeds and every item in result {
    db.ingredients.row(item.ingredient_id) is some(ingredient)
      and item.label == ingredient.label
      and item.aisle == ingredient.aisle
      and access.remembered(db, user).recall(item.ingredient_id, item.label.name, now)
        == some(item.spare)
  }

  claim succeeds and every id: Text {
    if db.ingredients.row(id) is some(ingredient)
        and access.remembered(db, user).recall(id, ingredient.label.name, now) is not none {
      any item in result { item.ingredient_id == id }
    }
  }

  hers = access.remembered(db, user)
  hers.entries.keys().filter_map(id => {
    // An editor's change can't touch her row, so a removed ingredient is left out here.
    ingredient = try db.ingredients.get(id)
    ListedAmount {
      ingredient_id: id,
      label: ingredient.label,
      aisle: ingredient.aisle,
      spare: try hers.recall(id, ingredient.label.name, now),
    }
  })
}

// An ingredient, by the name that she saw.
pub data Named { ingredient_id: Text, name: Text }

// Zero removes the amount. If it's less than she has confirmed, she's asked again.
export mutation enter(user: User, edit db: State, now: Now, seen: Seen<Named>, amount: Amount) {
  spec named = seen.value
  spec ingredient_now = (old db).ingredients.row(named.ingredient_id)
  claim succeeds == (ingredient_now is some(it) and it.label.name == named.name)

  // It has a new deadline, and no list can take it back.
  claim if succeeds and ingredient_now is some(it) {
    access.remembered(db, user).entries.get(named.ingredient_id) == some(Entry {
      name: named.name,
      remembered: Remembered { amount, deadline: now + it.shelf_life() },
      undo: none,
    })
  }

  // Her basket counts on no more than that, whatever the ingredient is called later.
  claim if succeeds {
    every name: Text {
      every later: Moment {
        access.choices(db, user).stock(named.ingredient_id, name, later).at_least <= amount
      }
    }
  }

  // It answers no question, and takes back only the answers that count on more.
  claim if succeeds {
    (was, after) = (access.choices(old db, user), access.choices(db, user))
    after.dinners == was.dinners and every id: Text {
      if id == named.ingredient_id
          and was.answers.get(id) is some(it)
          and it.stock.at_least > amount {
        not after.answers.has(id)
      } else {
        after.answers.get(id) == was.answers.get(id)
      }
    }
  }

  // It touches no other amount.
  claim if succeeds {
    access.only_basket_and_remembered_differ(old db, db, user) and every other: Text {
      other == named.ingredient_id or is_kept(old db, user, access.remembered(db, user), other, now)
    }
  } else {
    identical(db, old db)
  }

  id = seen.value.ingredient_id
  ingredient = db.ingredients.get(id) else fail calls.invalid(out_of_date)
  name = ingredient.label.name
  seen.check_unchanged(Named { ingredient_id: id, name }, message: out_of_date)

  entry = Entry { name, remembered: Remembered { amount, deadline: now + ingredient.shelf_life() } }
  corrections.apply(edit db, user, :entered(id, entry), now)
}

const out_of_date = "That ingredient has changed since you saw it. Please look again."

// Her amounts, less those that can never matter again. A save or an entry starts from these.
pub fn tidied(db: State, user: User, now: Moment) -> RememberedAmounts {
  var hers = access.remembered(db, user)
  hers.tidy(db.ingredients, access.saved_list_ids(db, user), now)
  hers
}

// In `after`, an ingredient's amount is as it was, or has been tidied away.
pub spec fn is_kept(
  was: State,
  user: User,
  after: RememberedAmounts,
  id: Str,
  now: Moment,
) -> Bool {
  list_ids = access.saved_list_ids(was, user)
  leaves_alone(access.remembered(was, user), after, was.ingredients, list_ids, id, now)
}

// Whatever is remembered, she's sent the same list and asked the same questions.
pub proof fn changes_no_list(a: State, b: State, user: User, now: Now) {
  claim if identical(a, State { ..b, remembered: a.remembered })
      and basket.current(user, a, now) returns with_a
      and basket.current(user, b, now) returns with_b {
    with_a == with_b
  }
}
