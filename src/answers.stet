// A shopper's answers to her basket's cupboard questions.
import calls { Seen }
import server/backend { Now, User }
import ./access
import ./cupboard { Amount, Answer, AskedAmount }
import ./plan
import ./state { State }

// "Do you have at least `amount` of this?"
pub data Asked { ingredient_id: Text, amount: AskedAmount }

pub type Reply = yes | no | exactly(Amount)

// It takes the question that she saw, so that a yes is never counted for one that she didn't.
export mutation give(user: User, edit db: State, now: Now, seen: Seen<Asked>, reply: Reply) {
  ingredient_id = seen.value.ingredient_id
  var choices = access.choices(db, user)
  if not db.ingredients.has(ingredient_id) { fail calls.invalid(out_of_date) }
  line = plan.one_line(db, plan.meals(db, choices), choices, now, ingredient_id)
  amount = line.question?.amount else fail calls.invalid(out_of_date)
  seen.check_unchanged(Asked { ingredient_id, amount }, message: out_of_date)

  choices.record(ingredient_id, answer_from(reply, amount), now)
  access.save_choices(edit db, user, choices)
}

const out_of_date = "Your basket has changed since that question was asked. Please look again."

table answer_from(reply: Reply, asked: AskedAmount) -> Answer {
  :yes             | _ => :at_least(asked)
  :no              | _ => :less_than(asked)
  :exactly(amount) | _ => :exactly(amount)
}

// Takes back all that she has said about an ingredient, so that she's asked again.
export mutation forget(user: User, edit db: State, ingredient_id: Text) {
  var choices = access.choices(db, user)
  choices.forget(ingredient_id)
  access.save_choices(edit db, user, choices)
}
