// The cupboard questions that a shopper is asked about her basket, and her answers.
import calls { Seen }
import server/backend { Now, User }
import ./access
import ./basket { Basket }
import ./choices { Choices, keeps_all_but_stock_of }
import ./cupboard { Amount, Answer, AskedAmount, Stock }
import ./plan
import ./recent_lists
import ./state { State }

// "Do you have at least `amount` of `name`?" If her recent lists need some, it's "to spare".
pub data Asked { ingredient_id: Text, name: Text, amount: AskedAmount, recent_need: Int = 0 }

// The rest is for the first of the basket's `to_ask`, which is the one that she's asked now.
// `expected` is her best guess, if that's a remembered amount.
pub data Asking { basket: Basket, recent_need: Int, expected: Amount? }

// This isn't part of `basket.current`, so that other screens don't go through her saved lists.
export query asking(user: User, db: State, now: Now) -> Asking {
  claim succeeds and basket.current(user, db, now) returns hers and result.basket == hers
  claim if succeeds and result.basket.to_ask.first() is some(line) {
    result.recent_need == recent_lists.need(db, user, now, line.ingredient_id)
      and result.expected == access.remembered(db, user).expected(line, now)
  }

  current = basket.current(user, db, now)
  line = current.to_ask.first()
    else return Asking { basket: current, recent_need: 0, expected: none }
  Asking {
    basket: current,
    recent_need: recent_lists.need(db, user, now, line.ingredient_id),
    expected: access.remembered(db, user).expected(line, now),
  }
}

pub type Reply = yes | no | exactly(Amount)

// It takes the question that she saw, so that a yes is never counted for one that she didn't.
export mutation give(user: User, edit db: State, now: Now, seen: Seen<Asked>, reply: Reply) {
  spec asked = seen.value
  spec before = access.choices(old db, user)
  spec had = before.stock(asked.ingredient_id, asked.name, now)

  // A reply is taken if her basket is asking that question, and she has been told what her recent
  // lists need, and only then.
  claim if basket.current(user, old db, now) returns shown {
    succeeds == any line in shown.to_ask {
      line.ingredient_id == asked.ingredient_id
        and line.label.name == asked.name
        and line.question?.amount == some(asked.amount)
        and recent_lists.need(old db, user, now, line.ingredient_id) == asked.recent_need
    }
  }

  // What's recorded is what she said.
  claim if succeeds {
    has = access.choices(db, user).stock(asked.ingredient_id, asked.name, now)
    match reply {
      :yes => has == Stock { at_least: asked.amount, at_most: had.at_most }
      :no => has.at_least == had.at_least and has.at_most == some(asked.amount - 1)
      :exactly(amount) => has == Stock { at_least: amount, at_most: amount }
    }
  }

  // Whatever editors do next, it's never counted for a food that she wasn't asked about.
  claim if succeeds {
    only_counts_for(asked.ingredient_id, asked.name, access.choices(db, user))
  }

  // A no never adds stock, or makes it last longer.
  claim if succeeds and reply is :no {
    after = access.choices(db, user)
    every later: Moment {
      if later >= now {
        after.stock(asked.ingredient_id, asked.name, later).at_least
          <= before.stock(asked.ingredient_id, asked.name, later).at_least
      }
    }
  }

  // The week runs from her first answer about it that still counts, so no reply prolongs another.
  claim if succeeds {
    since = access.choices(db, user).answers.get(asked.ingredient_id)?.since
    if before.answers_about(asked.ingredient_id, asked.name, now) is some(earlier) {
      since == some(earlier.since)
    } else {
      since == some(now)
    }
  }

  // A reply touches only its own ingredient, in her own basket.
  claim if succeeds {
    keeps_all_but_stock_of(asked.ingredient_id, before, access.choices(db, user), now)
      and access.only_basket_differs(old db, db, user)
  } else {
    identical(db, old db)
  }

  ingredient_id = seen.value.ingredient_id
  var choices = access.choices(db, user)
  question = plan.question_about(db, plan.meals(db, choices), choices, now, ingredient_id)
  amount = question?.amount else fail calls.invalid(out_of_date)
  name = db.ingredients.get(ingredient_id)?.label.name else panic("it has a question")
  recent_need = recent_lists.need(db, user, now, ingredient_id)
  seen.check_unchanged(Asked { ingredient_id, name, amount, recent_need }, message: out_of_date)

  choices.record(ingredient_id, name, answer_from(reply, amount), now)
  access.save_choices(edit db, user, choices)
}

// No list, from any catalog, counts on her stock of this ingredient under another name.
spec fn only_counts_for(ingredient_id: Str, name: Str, choices: Choices) -> Bool {
  every db: State {
    every later: Moment {
      if plan.lines(db, plan.meals(db, choices), choices, later) returns lines {
        every line in lines {
          line.ingredient_id != ingredient_id or line.label.name == name or line.stock == Stock {}
        }
      }
    }
  }
}

const out_of_date = "Your basket has changed since that question was asked. Please look again."

table answer_from(reply: Reply, asked: AskedAmount) -> Answer {
  :yes             | _ => :at_least(asked)
  :no              | _ => :less_than(asked)
  :exactly(amount) | _ => :exactly(amount)
}

// Takes back all that she has said about an ingredient, so that she's asked again.
export mutation forget(user: User, edit db: State, ingredient_id: Text) {
  claim every now: Moment {
    after = access.choices(db, user)
    (every name: Text { after.stock(ingredient_id, name, now) == Stock {} })
      and keeps_all_but_stock_of(ingredient_id, access.choices(old db, user), after, now)
  }

  claim access.only_basket_differs(old db, db, user)

  var choices = access.choices(db, user)
  choices.forget(ingredient_id)
  access.save_choices(edit db, user, choices)
}
