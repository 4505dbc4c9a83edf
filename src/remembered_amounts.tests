// Any history of lists, entries, deletions and edits, against a model of what's remembered, and of
// what her basket counts on.
import server/scenarios { TestClient, move_clock }
import ./answers { Reply }
import ./basket
import ./helpers/accounts { joined, signed_in }
import ./helpers/kitchen { Kitchen, change_ingredient, rename, stocked }
import ./helpers/shopping { confirming, entering, reply, saving, server_time }
import ./main { play }
import ./remembered
import ./saved_lists
import ./sheet

with scenarios

// Eggs are in both dinners, and come in sixes.
type Count = Int where 0 <= it <= 12
type Answering = nothing | yes | no | exactly(Count) | best_guess
type Position = Int where 0 <= it <= 2

table Pause | hours: Int {
  day       | 24
  week      | 168
  nine_days | 216
}

type Step =
  | save(has_omelette: Bool, answering: Answering)
  | confirm(Count)
  | enter(Count)
  | enter_rice
  | delete(from_newest: Position, was_unused: Bool)
  | pause(Pause)
  | rename
  | shorten_life

// Short histories seldom delete one list after saving another.
type Steps = List<Step> where it.size == 24

// Times are in hours.
data Held { name: Text = "", amount: Int = 0, until: Int = 0 }

data Confirmed { name: Text, amount: Int, until: Int }

// `if_unused` is what it would have set had it bought and needed none.
data Kept { id: Text, if_unused: Held, is_set_since: Bool = false }

data Model {
  hour: Int = 0,
  name: Text = "eggs",
  days: Int = 10,
  held: Held = Held {},
  lists: List<Kept> = [],
  confirmed: Confirmed? = none,
}

fn Model.remembered(self) -> Int? {
  if @held.name == @name and @held.amount > 0 and @hour < @held.until { @held.amount } else { none }
}

fn Model.best_guess(self, line: Line) -> Int {
  amount = @remembered() else return line.stock.at_least
  is_ruled_out =
    amount < line.stock.at_least or (line.stock.at_most is some(most) and amount > most)
  if is_ruled_out { line.stock.at_least } else { amount }
}

fn Model.holding(self, amount: Int, is_renewed: Bool) -> Held {
  until = if is_renewed or @remembered() is none { @hour + 24 * @days } else { @held.until }
  Held { name: @name, amount, until }
}

fn Model.set(edit self, held: Held) {
  @held = held
  for edit list in @lists { list.is_set_since = true }
}

// She has set the amount herself, and whatever answer is for more than that is taken back.
fn Model.correct(edit self, held: Held, is_entered: Bool) {
  @set(held)
  left = if @hour < held.until { held.amount } else { 0 }
  if @confirmed is some(it) and it.amount > left and (is_entered or it.name == held.name) {
    @confirmed = none
  }
}

fn Model.counted_on(self) -> Int {
  if @confirmed is some(it) and it.name == @name and @hour < it.until { it.amount } else { 0 }
}

fn eggs_line(ann: TestClient, kitchen: Kitchen) -> Line {
  ann.send(Server.basket.current()).list.lines
      .first_where(it => it.ingredient_id == kitchen.eggs_id)
    else panic("both dinners have eggs")
}

// Leaves only the eggs to ask about, and then answers about those.
fn answer(ann: TestClient, model: Model, answering: Answering, other: Str) {
  ann.send(confirming(ann, [(other, 0)]))
  guess = ann.send(Server.sheet.rows())[0].best_guess
  expect guess == (model.remembered() else 0)
  match answering {
    :nothing => {}
    :yes => reply(ann, Reply.yes)
    :no => reply(ann, Reply.no)
    :exactly(count) => ann.send(confirming(ann, [(model.name, count)]))
    :best_guess => ann.send(confirming(ann, [(model.name, guess)]))
  }
}

test "the eggs that are remembered, their deadline and her answer are what the rules give" (
  steps: Steps,
) {
  set_time_limit(3m)
  play(() => {
    var kitchen = stocked(), ann = joined("ann"), model = Model {}
    began = server_time()
    ann.send(Server.basket.choose(kitchen.fried_rice_id, 4))
    for step in steps {
      match step {
        :save(has_omelette, answering) => {
          ann.send(Server.basket.take_out(kitchen.fried_rice_id))
          ann.send(Server.answers.forget(kitchen.eggs_id))
          ann.send(
            Server.basket.choose(
              if has_omelette { kitchen.omelette_id } else { kitchen.fried_rice_id },
              4,
            )
          )
          answer(ann, model, answering, if has_omelette { "cheese" } else { "rice" })
          line = eggs_line(ann, kitchen)
          (guess, bought) =
            (model.best_guess(line), line.purchases.sum(it => it.count * it.pack.size))
          kept = Kept {
            id: ann.send(saving(ann)),
            if_unused: model.holding(guess, is_renewed: false),
          }

          model.set(model.holding(guess + bought - line.need, is_renewed: bought > 0))
          model.lists.insert(0, kept)
          model.confirmed = none
          ann.send(Server.basket.choose(kitchen.fried_rice_id, 4))
        }
        :confirm(count) => {
          ann.send(Server.answers.forget(kitchen.eggs_id))
          ann.send(confirming(ann, [(model.name, count)]))
          model.confirmed = Confirmed { name: model.name, amount: count, until: model.hour + 168 }
        }
        :enter(count) => {
          ann.send(entering(ann, model.name, count))
          model.correct(model.holding(count, is_renewed: true), is_entered: true)
        }
        :enter_rice => ann.send(entering(ann, "rice", 0))
        :delete(_, _) if model.lists.is_empty() => {}
        :delete(from_newest, was_unused) => {
          list = model.lists.remove(from_newest % model.lists.size)
          ann.send(Server.saved_lists.delete(list.id, was_unused))
          if was_unused and not list.is_set_since {
            model.correct(list.if_unused, is_entered: false)
          }
        }
        :pause(pause) => {
          move_clock(1h * pause.hours)
          model.hour += pause.hours

          // A session only lasts 30 days.
          kitchen.editor = signed_in("admin")
          ann = signed_in("ann")
        }
        :rename => {
          name = if model.name == "eggs" { "duck eggs" } else { "eggs" }
          rename(kitchen.editor, model.name, name)
          model.name = name
        }
        :shorten_life => {
          change_ingredient(kitchen.editor, model.name, it => { it.keeps_for = 2 })
          model.days = 2
        }
      }

      eggs =
        ann.send(Server.remembered.all()).first_where(it => it.ingredient_id == kitchen.eggs_id)
      expect eggs.map(it => (Int(it.spare.amount), (it.spare.deadline - began).ms() / 1h.ms()))
        == model.remembered().map(amount => (amount, model.held.until))
      expect eggs_line(ann, kitchen).stock.at_least == model.counted_on()
    }
  })
}
