// What happens when a shopper corrects what's remembered of her cupboard. Some amounts are set, and
// any answer that counts on more than those is taken back, so that she's asked again.
import server/backend { User }
import ./access
import ./choices { Answered, Choices }
import ./remembered
import ./remembered_amounts { Entry, RememberedAmounts }
import ./state { State }

// She has entered an amount, which is zero if she removed it, or said that she didn't use a list.
pub type Correction = entered(ingredient_id: Text, entry: Entry) | didnt_use(list_id: Text)

pub fn apply(edit db: State, user: User, correction: Correction, now: Moment) {
  // Only an entry tidies first, since just after a deletion that could drop what's to be put back.
  before = match correction {
    :entered(_, _) => remembered.tidied(db, user, now)
    :didnt_use(_) => access.remembered(db, user)
  }

  (amounts, choices) = corrected(before, access.choices(db, user), correction, now)
  access.save_remembered_and_basket(edit db, user, amounts, choices)
}

fn corrected(
  take amounts: RememberedAmounts,
  take choices: Choices,
  correction: Correction,
  now: Moment,
) -> (RememberedAmounts, Choices) {
  entries = correction.entries(amounts)
  for id, entry in entries {
    invariant choices.dinners == (old choices).dinners and every other: Text {
      (was, answers) = ((old choices).answers.get(other), choices.answers.get(other))
      if entries.get(other) is some(set) and not _rest.has(other) {
        amounts.entries.get(other) == some(set)
          and if was is some(it) and correction.overrules(it, set, now) {
            answers is none
          } else {
            answers == was
          }
      } else {
        amounts.entries.get(other) == (old amounts).entries.get(other) and answers == was
      }
    }

    if choices.answers.get(id) is some(answered) and correction.overrules(answered, entry, now) {
      choices.forget(id)
    }

    amounts.set(id, entry)
  }

  (amounts, choices)
}

// What it sets, by ingredient id.
fn Correction.entries(self, amounts: RememberedAmounts) -> Map<Text, Entry> {
  match self {
    :entered(id, entry) => Map.of([id], it => (it, copy entry))
    :didnt_use(list_id) => amounts.put_back_by(list_id)
  }
}

// Whether setting an ingredient to `entry` takes back her answers about it.
fn Correction.overrules(self, answered: Answered, entry: Entry, now: Moment) -> Bool {
  confirmed = answered.stock.at_least
  match self {
    // An answer under an earlier name goes too, or it would count again if that name came back.
    :entered(_, _) => confirmed > entry.remembered.amount

    // An amount that's put back after its deadline is none.
    :didnt_use(_) => answered.name == entry.name
      and confirmed > if now < entry.remembered.deadline { entry.remembered.amount } else { 0 }
  }
}
