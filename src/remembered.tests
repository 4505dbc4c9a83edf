import test_tabs { BrowserTab, css }
import server/scenarios { TestClient, checkpoint, kill, move_clock, start, wait }
import ./answers { Reply }
import ./helpers/accounts { joined }
import ./helpers/kitchen { change_ingredient, rename, stocked, with_two_dinners }
import ./helpers/sample_dinners {
  carbonara_title, choose_dinners, fried_rice_title, frittata_title, save_dinners, swap_dinner,
  with_sample,
}
import ./helpers/screens { enter_amount, shown_total }
import ./helpers/shopping {
  amounts, basket_total, confirming, entering, reply, saving, server_time,
}
import ./ingredients
import ./main { play }
import ./saved_lists

with scenarios

fn deadline(shopper: TestClient, name: Str) -> Moment {
  shopper.send(Server.remembered.all()).first_where(it => it.label.name == name)?.spare.deadline
    else panic("none is remembered")
}

test "an amount that she enters is hers alone, outlasts a restart, and changes no list" {
  play(() => {
    kitchen = stocked()
    ann = with_two_dinners(kitchen)
    before = ann.send(Server.basket.current())
    ann.send(entering(ann, "eggs", 20))
    ann.send(entering(ann, "rice", 1_000_000))
    kill()
    start([])
    expect amounts(ann) == ["20 eggs", "1000 kg of rice"]
    expect ann.send(Server.basket.current()) == before
    expect amounts(joined("bo")).is_empty() and amounts(kitchen.editor).is_empty()
    ann.send(entering(ann, "rice", 0))
    expect amounts(ann) == ["20 eggs"]
  })
}

test "entering an amount gives it a new deadline, at which it's forgotten" {
  play(() => {
    _ = stocked()
    ann = joined("ann")
    ann.send(entering(ann, "eggs", 5))
    move_clock(100h)
    ann.send(entering(ann, "eggs", 5))
    move_clock(239h)
    expect amounts(ann) == ["5 eggs"]
    move_clock(1h)
    expect amounts(ann).is_empty()
  })
}

test "an amount counts only under its own name, and isn't entered for one that she didn't see" {
  play(() => {
    (kitchen, ann) = (stocked(), joined("ann"))
    ann.send(entering(ann, "eggs", 5))
    late = entering(ann, "eggs", 9)
    rename(kitchen.editor, "eggs", "duck eggs")
    expect ann.send(late) fails e and e.message == out_of_date
    expect amounts(ann).is_empty()
    rename(kitchen.editor, "duck eggs", "eggs")
    expect amounts(ann) == ["5 eggs"]
  })
}

test "an amount goes with its ingredient, and doesn't come back with a new one of that name" {
  play(() => {
    (kitchen, ann) = (stocked(), joined("ann"))
    late = entering(ann, "cheese", 50)
    ann.send(late)
    kitchen.remove_recipe(kitchen.omelette_id)
    cheese = kitchen.editor.send(Server.ingredients.one(kitchen.cheese_id))
    kitchen.editor.send(Server.ingredients.remove(Seen.of(cheese)))
    _ = kitchen.editor.send(Server.ingredients.add(cheese.ingredient))
    expect ann.send(late) fails e and e.message == out_of_date
    expect amounts(ann).is_empty()

    // No recipe uses the new one.
    ann.send(entering(ann, "cheese", 70))
    expect amounts(ann) == ["70 g of cheese"]
  })
}

// ## Saving a list

const left_by_frittata: List<Text> = [
  "4 eggs",
  "100 g of feta",
  "235 ml of olive oil",
  "600 g of potatoes",
]

test "a saved list's leftovers are remembered for her alone, and aren't counted on" {
  play(() => {
    (_, ann) = with_sample()
    _ = save_dinners(ann, [frittata_title])
    expect amounts(ann) == left_by_frittata
    kill()
    start([])
    expect amounts(ann) == left_by_frittata and amounts(joined("bo")).is_empty()

    choose_dinners(ann, [carbonara_title])
    basket = ann.send(Server.basket.current())
    expect basket.list.total == 7.00 and basket.to_ask.size == 5
    expect basket.list.lines.any(line => line.label.name == "eggs" and line.cost == 1.65)
  })
}

test "a save starts from the remembered amount, unless her answers rule it out" {
  play(() => {
    (_, ann) = with_sample()
    ann.send(entering(ann, "basmati rice", 700))
    first_deadline = deadline(ann, "basmati rice")
    move_clock(24h)
    choose_dinners(ann, [fried_rice_title])
    expect basket_total(ann) == 5.30
    reply(ann, :exactly(0))  // eggs

    answer = each(some(Reply.yes), none, some(Reply.no))
    if answer is some(given) { reply(ann, given) }
    saved = ann.send(Server.saved_lists.one(ann.send(saving(ann))))
    rice =
      saved.list.lines.first_where(it => it.label.name == "basmati rice") else panic("it's needed")
    (leftover, amount, until) = match answer {
      some(:yes) => (0, 400, first_deadline)
      none => (200, 900, saved.saved_at + 180 * 24h)
      else => (200, 200, saved.saved_at + 180 * 24h)
    }

    expect rice.leftover == leftover and amounts(ann).has("{amount} g of basmati rice")
    expect deadline(ann, "basmati rice") == until
  })
}

test "saying that she has no eggs only changes their amount if she saves a list that has eggs"
    with test_tabs {
  play(() => {
    (_, ann) = with_sample()
    _ = save_dinners(ann, [frittata_title])
    expect amounts(ann).has("4 eggs")
    choose_dinners(ann, [carbonara_title])
    ann.send(confirming(ann, [("eggs", 0)]))
    (is_swapped, eggs) = each((true, "4"), (false, "2"))
    if is_swapped { swap_dinner(ann, carbonara_title, "Red lentil soup") }
    _ = ann.send(saving(ann))
    expect amounts(ann).has("{eggs} eggs")

    choose_dinners(ann, [fried_rice_title])
    expect ann.open_tab("/cupboard/all").value("Eggs to spare") == eggs
  })
}

test "no more than 1,000,000 is remembered" {
  play(() => {
    ann = with_two_dinners(stocked())
    ann.send(entering(ann, "rice", 999_999))
    _ = ann.send(saving(ann))
    expect amounts(ann) == ["80 g of cheese", "5 eggs", "1000 kg of rice"]
  })
}

test "each amount keeps as long as its ingredient did when the list was saved" {
  play(() => {
    (editor, ann) = with_sample()
    change_ingredient(editor, "eggs", it => { it.keeps_for = 21 })
    id = save_dinners(ann, [frittata_title])
    saved = ann.send(Server.saved_lists.one(id))
    change_ingredient(editor, "eggs", it => { it.keeps_for = 2 })

    move_clock(239h)
    expect amounts(ann) == left_by_frittata
    move_clock(saved.saved_at + 240h - server_time())
    expect amounts(ann) == ["4 eggs", "235 ml of olive oil"]
    move_clock(263h)
    expect amounts(ann) == ["4 eggs", "235 ml of olive oil"]
    move_clock(saved.saved_at + 504h - server_time())
    expect amounts(ann) == ["235 ml of olive oil"]
    expect ann.send(Server.saved_lists.one(id)) == saved
  })
}

test "eggs that are remembered aren't added to a list's duck eggs" {
  play(() => {
    (editor, ann) = with_sample()
    _ = save_dinners(ann, [frittata_title])
    rename(editor, "eggs", "duck eggs")
    expect amounts(ann) == left_by_frittata[1..]
    _ = save_dinners(ann, [carbonara_title])
    expect amounts(ann)[0] == "2 duck eggs"
    rename(editor, "duck eggs", "eggs")
    expect not amounts(ann).any(it => it.contains("egg"))
  })
}

// ## Deleting a list

// Gives an exact answer about one ingredient, and has none of those that she's asked about first.
fn count_up_to(shopper: TestClient, name: Str, amount: Amount) {
  while shopper.send(Server.basket.current()).to_ask[0].label.name != name {
    reply(shopper, :exactly(0))
  }

  reply(shopper, :exactly(amount))
}

test "a list that she didn't use is taken back, apart from what has been set since" with test_tabs {
  play(() => {
    (_, ann) = with_sample()
    _ = save_dinners(ann, [frittata_title])
    before = ann.send(Server.remembered.all())
    move_clock(24h)
    choose_dinners(ann, [carbonara_title])
    count_up_to(ann, "eggs", 4)
    count_up_to(ann, "spaghetti", 450)
    id = ann.send(saving(ann))
    saved_at = ann.send(Server.saved_lists.one(id)).saved_at
    move_clock(24h)
    ann.send(entering(ann, "garlic cloves", 5))

    // A tick doesn't outlast a Cancel.
    tab = ann.open_tab("/saved/{id}")
    for step in ["Delete list", "I didn't use this list", "Cancel", "Delete list"] {
      tab.click(step)
    }

    was_unused = each(true, false)
    if was_unused { tab.click("I didn't use this list") }
    tab.click("Delete")
    expect tab.address() == "/saved" and tab.count(css(".saved-lists li")) == 1

    kept: List<Text> = [
      "100 g of feta",
      "5 garlic cloves",
      "235 ml of olive oil",
      "600 g of potatoes",
    ]
    if was_unused {
      expect amounts(ann) == ["4 eggs"] + kept + ["450 g of spaghetti"]
      expect before.all(it => ann.send(Server.remembered.all()).has(it))
    } else {
      expect amounts(ann) == kept + ["50 g of spaghetti"]
    }

    expect deadline(ann, "spaghetti") == saved_at + 180 * 24h
  })
}

test "what a later list used up, or she removed, doesn't come back with an earlier list" {
  play(() => {
    (_, ann) = with_sample()
    ann.send(entering(ann, "eggs", 12))
    ann.send(entering(ann, "feta", 100))
    choose_dinners(ann, [frittata_title])
    count_up_to(ann, "eggs", 12)
    count_up_to(ann, "feta", 100)
    first = ann.send(saving(ann))
    choose_dinners(ann, [carbonara_title])
    count_up_to(ann, "eggs", 4)
    _ = ann.send(saving(ann))
    ann.send(entering(ann, "feta", 0))
    ann.send(Server.saved_lists.delete(first, was_unused: true))
    expect amounts(ann) == ["8 garlic cloves", "100 g of spaghetti"]
  })
}

test "if she used neither of two lists, the eggs that they share go back only to the later save" {
  play(() => {
    (_, ann) = with_sample()
    ids = [save_dinners(ann, [frittata_title]), save_dinners(ann, [carbonara_title])]
    expect amounts(ann).has("6 eggs")
    for i in each([0, 1], [1, 0]) {
      ann.send(Server.saved_lists.delete(ids[i], was_unused: true))
    }

    expect amounts(ann) == ["4 eggs"]
  })
}

// ## Correcting an amount that she has confirmed

// She has saved the frittata, whose id is returned, and confirmed its 4 eggs for the carbonara.
fn counting_on_four_eggs(ann: TestClient) -> Text {
  id = save_dinners(ann, [frittata_title])
  choose_dinners(ann, [carbonara_title])
  ann.send(confirming(ann, [("eggs", 4)]))
  expect basket_total(ann) == 5.35
  id
}

test "removing the eggs that she confirmed puts them back on her list" with test_tabs {
  play(() => {
    (_, ann) = with_sample()
    id = counting_on_four_eggs(ann)
    tab = ann.open_tab("/cupboard")
    tab.click("Remove eggs")
    expect shown_total(tab) == "£7.00" and not tab.is_visible("Ask again about eggs")

    eggs = ann.send(Server.basket.current()).to_ask.first_where(it => it.label.name == "eggs")
    expect eggs is some(line)
      and line.purchases.map(it => (it.count, Int(it.pack.size))) == [(1, 6)]
    expect ann.send(Server.saved_lists.one(id)).list.total == 10.10
  })
}

test "entering an amount takes back her answer only if it's less" with test_tabs {
  play(() => {
    (_, ann) = with_sample()
    _ = counting_on_four_eggs(ann)
    tab = ann.open_tab("/cupboard")
    (name, amount) = each(("eggs", "3"), ("eggs", "4"), ("eggs", "9"), ("potatoes", "0"))
    enter_amount(tab, name, amount)
    if amount == "3" {
      expect shown_total(tab) == "£7.00"
      tab.click("Check them all at once")
      expect tab.value("Eggs to spare") == "3"
    } else {
      expect shown_total(tab) == "£5.35" and tab.texts(css(".answers small")) == ["Exactly 4"]
    }
  })
}

test "her list stops counting on the eggs of a list that she didn't use" {
  play(() => {
    (_, ann) = with_sample()
    was_unused = each(true, false)
    ann.send(Server.saved_lists.delete(counting_on_four_eggs(ann), was_unused))
    expect amounts(ann).has("4 eggs") != was_unused
    expect basket_total(ann) == if was_unused { 7.00 } else { 5.35 }
  })
}

test "her answers stay if a list that she didn't use puts back enough, or never set the amount" {
  play(() => {
    (_, ann) = with_sample()
    ann.send(entering(ann, "eggs", 9))
    choose_dinners(ann, [frittata_title])
    ann.send(confirming(ann, [("eggs", 2)]))
    id = ann.send(saving(ann))
    expect ann.send(Server.saved_lists.one(id)).list.total == 8.90
    expect not amounts(ann).any(it => it.contains("egg"))

    choose_dinners(ann, [carbonara_title])
    ann.send(confirming(ann, [("eggs", 2), ("spaghetti", 400)]))
    answered = ann.send(Server.basket.current())
    ann.send(Server.saved_lists.delete(id, was_unused: true))
    expect amounts(ann) == ["2 eggs"]
    expect ann.send(Server.basket.current()) == answered and answered.list.total == 6.25
  })
}

test "her answer outlasts the amount's deadline, but not her saying that she never bought it" {
  play(() => {
    (editor, ann) = with_sample()
    change_ingredient(editor, "eggs", it => { it.keeps_for = 2 })
    id = counting_on_four_eggs(ann)
    move_clock(72h)
    ann.send(entering(ann, "potatoes", 0))
    expect not amounts(ann).has("4 eggs") and basket_total(ann) == 5.35
    ann.send(Server.saved_lists.delete(id, was_unused: true))
    expect basket_total(ann) == 7.00
  })
}

test "an amount that's put back after its deadline is none, and one for another name is ignored" {
  play(() => {
    (editor, ann) = with_sample()
    ann.send(entering(ann, "eggs", 4))
    move_clock(216h)
    id = save_dinners(ann, [frittata_title])
    (hours, name, total_after) = each((1, "eggs", 535), (24, "eggs", 700), (24, "duck eggs", 535))
    rename(editor, "eggs", name)
    choose_dinners(ann, [carbonara_title])
    ann.send(confirming(ann, [(name, 4)]))
    move_clock(hours * 1h)
    ann.send(Server.saved_lists.delete(id, was_unused: true))
    expect basket_total(ann).units == total_after
  })
}

test "an answer that she has corrected under another name doesn't come back with its own" {
  play(() => {
    (editor, ann) = with_sample()
    _ = counting_on_four_eggs(ann)
    rename(editor, "eggs", "Eggs")
    ann.send(entering(ann, "Eggs", 0))
    rename(editor, "Eggs", "eggs")
    expect basket_total(ann) == 7.00
  })
}

// ## Through the page

// Each aisle's heading, and then its amounts.
fn shown(tab: BrowserTab) -> List<Text> { tab.texts(css(".remembered :is(h3, .name)")) }

test "with an empty basket, she enters, corrects and removes amounts" with test_tabs {
  set_time_limit(2m)
  play(() => {
    _ = stocked()
    tab = joined("ann").open_tab("/cupboard")
    expect tab.is_visible("Your basket is empty.")
      and tab.has_text(css(".remembered"), "Nothing yet.")
    expect tab.has_text(css(".remembered"), "These only count once you've confirmed them")
    enter_amount(tab, "ri", "700")
    enter_amount(tab, "eggs", "1")
    enter_amount(tab, "cheese", "90")
    expect shown(tab)
      == ["Dairy and eggs", "90 g of cheese", "1 egg", "Pasta, rice and pulses", "700 g of rice"]

    wait(24h)
    enter_amount(tab, "eggs", "3")
    tab.double_click("Remove cheese")
    wait(5s)
    expect shown(tab) == ["Dairy and eggs", "3 eggs", "Pasta, rice and pulses", "700 g of rice"]
    expect tab.texts(css(".remembered .why"))
      == ["Until 12 Mar 2027, 09:00", "Until 28 Aug 2027, 09:00"]
    enter_amount(tab, "rice", "0")
    expect shown(tab) == ["Dairy and eggs", "3 eggs"]
  })
}

test "a bad entry on the Cupboard screen is marked, and a good one answers no question"
    with test_tabs {
  set_time_limit(2m)
  play(() => {
    tab = with_two_dinners(stocked()).open_tab("/cupboard")
    enter_amount(tab, "eggs", each("-1", "1000001", "1.5"))
    expect tab.has_text(css(".field-error"), "Enter a whole number") and shown(tab).is_empty()
    enter_amount(tab, "caviar", "5")
    expect tab.texts(css(".field-error")) == ["Pick an ingredient from the list."]
    enter_amount(tab, "eggs", "20")
    expect shown(tab) == ["Dairy and eggs", "20 eggs"] and shown_total(tab) == "£9.10"
    expect tab.is_visible("Do you have at least 13 eggs?")
  })
}

test "a question says what we expect her to have, until her answers rule that out" with test_tabs {
  play(() => {
    (_, ann) = with_sample()
    amount = Amount(each(700, 299))
    expected = "We expect you to have {amount} g of basmati rice."
    ann.send(entering(ann, "basmati rice", amount))
    move_clock(24h)
    choose_dinners(ann, [fried_rice_title])
    tab = ann.open_tab("/cupboard")
    question = css(".question :is(h2, .expected)")
    expect tab.texts(question) == ["Do you have at least 6 eggs?"]
    tab.click("I have none")
    expect tab.texts(question) == ["Do you have at least 300 g of basmati rice?", expected]
    tab.click("Yes")

    // For 8 she's asked again. Her yes to 300 g allows 700 g, but not 299 g.
    ann.send(Server.basket.choose(ann.send(Server.basket.current()).list.dinners[0].recipe_id, 8))
    reply(ann, :exactly(0))  // peas
    tab.reload()
    asked = "Do you have at least 600 g of basmati rice?"
    if amount == 700 {
      expect tab.texts(question) == [asked, expected]
    } else {
      expect tab.texts(question) == [asked]
    }
  })
}

test "an editor who removes an ingredient can't tell that she had entered some" with test_tabs {
  set_time_limit(2m)
  var seen = List<List<Text>>()
  for has_entered in [true, false] {
    play(() => {
      (editor, ann) = with_sample()
      if has_entered { ann.send(entering(ann, "salmon fillets", 6)) }
      tab = editor.open_tab("/recipes")
      var screens = List<Text>()
      for step in [
        "Lemon salmon traybake", "Remove recipe", "Remove",
        "Ingredients", "Salmon fillets", "Remove ingredient", "Remove",
      ] {
        if step == "Salmon fillets" { tab.type(css("input[type=search]"), "salmon") }
        tab.click(step)
        screens.extend(tab.texts(css("body")))
      }

      expect tab.is_visible("Ingredient removed")
        and shown(ann.open_tab("/cupboard", browser: "phone")).is_empty()
      seen.push(screens)
    })
  }

  expect seen[0] == seen[1]
}
