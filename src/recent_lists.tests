// Stock that a recent list counts on mustn't be counted again for her next basket.
import test_tabs { BrowserTab, css }
import server/scenarios { becomes_true, checkpoint, move_clock, wait }
import ../share/labels { Unit }
import ./basket
import ./helpers/accounts { joined, signed_in }
import ./helpers/kitchen { rename, stocked, with_two_dinners }
import ./helpers/sample_dinners {
  carbonara_title, choose_dinners, fried_rice_title, frittata_title, save_dinners, with_sample,
}
import ./helpers/screens { shown_lines, shown_total }
import ./helpers/shopping { reply, saving, server_time }
import ./main { play }
import ./saved_lists

with scenarios

// The question, and anything that she's told of her recent lists.
fn asked(tab: BrowserTab) -> List<Text> { tab.texts(css(".question :is(h2, .set-aside)")) }

fn told_of(amount: Str) -> Text {
  "Your recent lists need {amount}. "
    + "Leave out what you still need for dinners that you haven't cooked yet."
}

test "she's asked for the eggs that she has to spare, beyond a saved frittata's" with test_tabs {
  play(() => {
    (_, ann) = with_sample()
    _ = save_dinners(ann, [frittata_title])
    choose_dinners(ann, [fried_rice_title])
    tab = ann.open_tab("/cupboard")
    expect asked(tab) == ["Do you have at least 6 eggs to spare?", told_of("8 eggs")]
    expect tab.is_visible("A yes saves £1.65") and tab.is_visible("I have none to spare")
    tab.type("Or say how many you have to spare", "4")
    tab.click("Use this")

    expect asked(tab) == ["Do you have at least 300 g of basmati rice?"]
    expect not tab.has_text(css(".question"), "spare") and not tab.has_text(css("main"), "recent")
    tab.visit("/list")
    expect shown_lines(tab).has("Eggs | Need 6, have 4 | 1 × pack of 6 | £1.65")
    expect tab.texts(css(".leftovers li")).has("4 eggs")
  })
}

test "her recent lists' needs add up, without a deleted list's or anyone else's" with test_tabs {
  play(() => {
    ((_, ann), bo) = (with_sample(), joined("bo"))
    first = save_dinners(ann, [frittata_title])
    _ = save_dinners(ann, [carbonara_title])
    choose_dinners(ann, [fried_rice_title])
    tab = ann.open_tab("/cupboard")
    expect asked(tab) == ["Do you have at least 6 eggs to spare?", told_of("12 eggs")]
    ann.send(Server.saved_lists.delete(first))
    expect becomes_true(15s, () => asked(tab)[1] == told_of("4 eggs"))

    choose_dinners(bo, [fried_rice_title])
    expect asked(bo.open_tab("/cupboard")) == ["Do you have at least 6 eggs?"]
  })
}

test "a list is recent for 336 hours, whatever its eggs are called by then" with test_tabs {
  play(() => {
    (editor, ann) = with_sample()
    saved = ann.send(Server.saved_lists.one(save_dinners(ann, [frittata_title])))
    choose_dinners(ann, [fried_rice_title])
    rename(editor, "eggs", "large eggs")

    move_clock(335h)
    tab = ann.open_tab("/cupboard")
    expect asked(tab) == ["Do you have at least 6 large eggs to spare?", told_of("8 large eggs")]
    move_clock(saved.saved_at + 336h - server_time())
    tab.reload()
    expect asked(tab) == ["Do you have at least 6 large eggs?"]
  })
}

test "a yes isn't counted if she has saved a list since the question was shown" with test_tabs {
  play(() => {
    ann = with_two_dinners(stocked())
    laptop = ann.open_tab("/cupboard")
    laptop.set_network(each(:ok, :offline))
    ann.send(Server.saved_lists.cook_again(ann.send(saving(ann))))
    wait(5s)
    laptop.click("Yes")
    laptop.set_network(:ok)
    wait(15s)
    expect laptop.has_text(css("body"), "has changed since") and shown_total(laptop) == "£9.10"
    expect asked(laptop) == ["Do you have at least 13 eggs to spare?", told_of("13 eggs")]
  })
}

// ## Any history of lists, against a model

// In the order that she's asked about them.
table Food | in_omelette: Int | in_fried_rice: Int {
  eggs     | 5                | 3
  cheese   | 60               | 0
  rice     | 0                | 600
}

table Pause | length: Duration {
  short     | 25h
  week      | 170h
  almost    | 335h
}

type Step =
  | save(has_omelette: Bool, owns_first_item: Bool)
  | another_saves
  | delete(is_oldest: Bool)
  | pause(Pause)
  | rename_eggs

type Steps = List<Step> where it.size <= 6

data Kept { id: Text, has_omelette: Bool, age: Duration = 0s }

fn recent_need_of(food: Food, lists: [Kept]) -> Int {
  lists
    .filter(list => list.age < 336h)
    .sum(list => if list.has_omelette { food.in_omelette } else { food.in_fried_rice })
}

test "every question says what her recent lists need of it, and only if they need some" (
  steps: Steps,
) with test_tabs {
  set_time_limit(3m)
  play(() => {
    var kitchen = stocked(), ann = joined("ann"), bo = joined("bo")
    var lists = List<Kept>(), eggs_name = "eggs"
    for step in steps {
      match step {
        :save(has_omelette, owns_first_item) => {
          if has_omelette {
            ann.send(Server.basket.choose(kitchen.omelette_id, 2))
          } else {
            ann.send(Server.basket.choose(kitchen.fried_rice_id, 4))
          }

          if owns_first_item { reply(ann, :yes) }
          lists.push(Kept { id: ann.send(saving(ann)), has_omelette })
        }
        :another_saves => {
          bo.send(Server.basket.choose(kitchen.omelette_id, 2))
          _ = bo.send(saving(bo))
        }
        :delete(_) if lists.is_empty() => {}
        :delete(is_oldest) => {
          ann.send(
            Server.saved_lists.delete(lists.remove(if is_oldest { 0 } else { lists.size - 1 }).id)
          )
        }
        :pause(pause) => {
          move_clock(pause.length)
          for edit list in lists { list.age += pause.length }

          // A session only lasts 30 days.
          kitchen.editor = signed_in("admin")
          ann = signed_in("ann")
          bo = signed_in("bo")
        }
        :rename_eggs => {
          rename(kitchen.editor, eggs_name, "large {eggs_name}")
          eggs_name = "large {eggs_name}"
        }
      }
    }

    for id in [copy kitchen.omelette_id, copy kitchen.fried_rice_id] {
      ann.send(Server.basket.choose(id, 4))
    }

    tab = ann.open_tab("/cupboard")
    for food in Food.all {
      need = recent_need_of(food, lists)
      (amount, set_aside, how) = match food {
        :eggs => ("13 {eggs_name}", "{need} {eggs_name}", "many")
        :cheese => ("120 g of cheese", "{need} g of cheese", "much")
        :rice => ("600 g of rice", "{Unit.grams.amount(need)} of rice", "much")
      }

      spare = if need > 0 { " to spare" } else { "" }
      expect asked(tab)[0] == "Do you have at least {amount}{spare}?"
      expect asked(tab)[1..] == if need > 0 { [told_of(set_aside)] } else { [] }
      expect tab.texts(css(".exactly label")) == ["Or say how {how} you have{spare}"]
      tab.click("I have none{spare}")
      wait(1s)
    }

    expect tab.is_visible("That's everything worth asking.")
  })
}
