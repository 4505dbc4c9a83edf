import calls { ExportCall }
import test_tabs { BrowserTab, css }
import server/scenarios { TestClient, becomes_true, move_clock, wait }
import ../share/labels { Name }
import ../share/limits { max_dinners, max_uses }
import ./catalog { Recipe, Uses }
import ./helpers/accounts { joined, signed_in }
import ./helpers/kitchen { change_ingredient, rename, rice, stocked, use, with_two_dinners }
import ./helpers/sample_dinners {
  carbonara_title, choose_dinners, fried_rice_title, frittata_title, save_dinners, with_sample,
}
import ./helpers/screens { shown_total }
import ./helpers/shopping { amounts, basket_total, confirming, entering, reply, saving }
import ./ingredients
import ./main { play }
import ./recipes
import ./remembered
import ./saved_lists

with scenarios

test "a row's best guess is what's remembered if her answers allow it, or else what she confirmed" {
  play(() => {
    kitchen = stocked()
    ann = with_two_dinners(kitchen)
    (entered, guess) = each((0, 7), (6, 7), (7, 7), (12, 12), (13, 7))
    ann.send(entering(ann, "eggs", Amount(entered)))
    reply(ann, :no)   // 13 eggs
    reply(ann, :no)   // cheese
    reply(ann, :yes)  // 7 eggs
    ann.send(Server.basket.choose(kitchen.omelette_id, 2))
    expect ann.send(Server.sheet.rows())
        .map(it => (Text(it.label.name), Int(it.need), Int(it.best_guess)))
      == [("cheese", 60, 0), ("rice", 600, 0), ("eggs", 8, guess)]
  })
}

test "each row of the sheet has what her own recent lists need of it" {
  play(() => {
    (editor, ann) = with_sample()
    _ = save_dinners(ann, [frittata_title])
    move_clock(335h)
    _ = save_dinners(ann, [carbonara_title])
    _ = save_dinners(editor, [fried_rice_title])
    choose_dinners(ann, [fried_rice_title])
    expect ann.send(Server.sheet.rows()).map(it => it.recent_need) == [12, 0, 0, 0, 2, 0]
    move_clock(1h)
    expect ann.send(Server.sheet.rows()).map(it => it.recent_need) == [4, 0, 0, 0, 2, 0]
  })
}

type Change = renamed | answered | taken_out | list_saved

test "a sheet records nothing if one of its rows has changed, unless that isn't to be recorded" {
  play(() => {
    kitchen = stocked()
    ann = with_two_dinners(kitchen)
    with_eggs = confirming(ann, [("rice", 600), ("eggs", 0), ("cheese", 0)])
    just_rice = confirming(ann, [("rice", 600)])
    match each(Change.all) {
      :renamed => rename(kitchen.editor, "eggs", "duck eggs")
      :answered => reply(ann, :yes)
      :taken_out => ann.send(Server.basket.take_out(kitchen.omelette_id))
      :list_saved => {
        ann.send(Server.basket.take_out(kitchen.fried_rice_id))
        ann.send(Server.saved_lists.cook_again(ann.send(saving(ann))))
        ann.send(Server.basket.choose(kitchen.fried_rice_id, 4))
      }
    }

    before = ann.send(Server.basket.current())
    expect ann.send(with_eggs) fails e and e.message == out_of_date().message
    expect ann.send(Server.basket.current()) == before
    ann.send(just_rice)
    expect basket_total(ann) == before.list.total - 2.00
  })
}

test "a new price or more servings don't stop a sheet, but a row that she wasn't shown does" {
  play(() => {
    kitchen = stocked()
    ann = with_two_dinners(kitchen)
    unseen = Server.sheet.confirm(Seen.of([]), Map.of([kitchen.eggs_id], id => (id, Amount(13))))
    expect ann.send(unseen) fails e and e.message == out_of_date().message

    counted = confirming(ann, [("eggs", 10)])
    kitchen.put_eggs_on_offer()
    ann.send(Server.basket.choose(kitchen.fried_rice_id, 8))
    ann.send(counted)
    expect basket_total(ann) == 7.20  // 6 more eggs, cheese, and 1.5 kg of rice
  })
}

// ## Through the page

const confirm_filled = "Confirm these"
const confirm_all = "Confirm these, and I have none of the rest"

fn open_sheet(shopper: TestClient) -> BrowserTab {
  tab = shopper.open_tab("/cupboard")
  tab.click("Check them all at once")
  tab
}

// An editor, and Ann, who has saved the frittata and chosen the carbonara.
fn after_frittata() -> (TestClient, TestClient) {
  (editor, ann) = with_sample()
  _ = save_dinners(ann, [frittata_title])
  choose_dinners(ann, [carbonara_title])
  (editor, ann)
}

fn boxes(tab: BrowserTab) -> List<Text> {
  tab.texts(css("dialog .name")).map(name => tab.value("{name} to spare"))
}

fn is_asked_to_look_again(tab: BrowserTab) -> Bool {
  tab.has_text(css("dialog"), "changed since") and tab.address() == "/cupboard/all"
}

test "one press confirms the eggs that the frittata left, and the carbonara uses them up"
    with test_tabs {
  play(() => {
    (_, ann) = after_frittata()
    before = ann.send(Server.remembered.all())
    tab = open_sheet(ann)
    expect tab.texts(css("dialog .item")) == [
      "Bacon lardons Need 200 g. Could save £2.25.",
      "Parmesan Need 80 g. Could save £2.10.",
      "Eggs Need 4. Could save £1.65. Your recent lists need 8.",
      "Spaghetti Need 400 g. Could save £0.75.",
      "Garlic cloves Need 2. Could save £0.25.",
    ]
    expect boxes(tab) == ["", "", "4", "", ""] and basket_total(ann) == 7.00
    expect tab.is_visible("Leave out what you still need for dinners that you haven't cooked yet.")

    tab.set_network(each(:ok, :lost_request(1), :lost_reply(1), :repeat(5s)))
    tab.double_click(confirm_filled)
    wait(45s)
    expect tab.address() == "/cupboard" and shown_total(tab) == "£5.35"
    expect tab.has_text(css(".remaining"), "4 ingredients left to check")

    _ = ann.send(saving(ann))
    expect amounts(ann) == [
      "100 g of feta",
      "8 garlic cloves",
      "235 ml of olive oil",
      "600 g of potatoes",
      "100 g of spaghetti",
    ]
    expect before.all(it => it.label.name == "eggs" or ann.send(Server.remembered.all()).has(it))
  })
}

test "after a sheet, her next single answer and her next sheet are each taken at once"
    with test_tabs {
  play(() => {
    (_, ann) = after_frittata()
    tab = open_sheet(ann)
    tab.type("Bacon lardons to spare", "200")
    tab.click(confirm_filled)
    expect shown_total(tab) == "£3.10" and tab.is_visible("Do you have at least 80 g of Parmesan?")
    wait(2s)
    tab.click("Yes")
    expect shown_total(tab) == "£1.00"
    tab.click("Check them all at once")
    tab.click(confirm_all)
    expect tab.is_visible("That's everything worth asking.")
  })
}

test "a bad amount is marked on its row, and nothing is recorded until it's mended" with test_tabs {
  play(() => {
    (_, ann) = after_frittata()
    tab = open_sheet(ann)
    tab.type("Eggs to spare", "3")
    tab.type("Spaghetti to spare", each("1.5", "-1", "1000001"))
    tab.click(confirm_all)
    expect tab.texts(css("dialog li:has(.field-error) .name")) == ["Spaghetti"]
      and basket_total(ann) == 7.00

    tab.type("Spaghetti to spare", "450")
    tab.click(confirm_all)
    expect shown_total(tab) == "£6.25" and tab.is_visible("That's everything worth asking.")
    _ = ann.send(saving(ann))
    expect amounts(ann).has("5 eggs") and amounts(ann).has("50 g of spaghetti")
  })
}

test "eggs that were remembered don't fill the box for duck eggs" with test_tabs {
  play(() => {
    (editor, ann) = after_frittata()
    rename(editor, "eggs", "duck eggs")
    tab = open_sheet(ann)
    expect tab.value("Duck eggs to spare") == ""
      and not tab.texts(css(".remembered .name")).any(it => it.contains("egg"))
    expect tab.texts(css("dialog .recent")) == ["Your recent lists need 8."]
  })
}

test "a rename that her phone hasn't heard of stops a press, and a new dinner doesn't"
    with test_tabs {
  play(() => {
    (editor, ann) = after_frittata()
    phone = open_sheet(ann)
    phone.type("Spaghetti to spare", "500")
    rename(editor, "Parmesan", "pecorino")
    expect phone.is_visible("Parmesan")
    phone.click(confirm_all)
    expect is_asked_to_look_again(phone) and basket_total(ann) == 7.00
    expect becomes_true(15s, () => phone.is_visible("Pecorino"))
    expect boxes(phone) == ["", "", "4", "500", ""]

    choose_dinners(ann, [fried_rice_title])
    expect not phone.is_visible("Basmati rice")
    phone.click(confirm_all)
    expect phone.address() == "/cupboard" and shown_total(phone) == "£9.65"
    expect ann.send(Server.sheet.rows()).map(it => Text(it.label.name))
      == ["basmati rice", "frozen peas", "soy sauce", "carrots"]
  })
}

test "a row that changes starts afresh, and stops just the press that would have recorded it"
    with test_tabs {
  set_time_limit(2m)
  play(() => {
    (editor, ann) = after_frittata()
    phone = open_sheet(ann)
    (has_typed, button, has_heard) =
      (each(true, false), each(confirm_filled, confirm_all), each(true, false))
    phone.type("Spaghetti to spare", "500")
    if has_typed { phone.type("Parmesan to spare", "80") }
    rename(editor, "Parmesan", "pecorino")
    if has_heard { wait(15s) }
    phone.click(button)
    if has_typed or button == confirm_all {
      expect is_asked_to_look_again(phone) and basket_total(ann) == 7.00
      wait(15s)
      expect boxes(phone) == ["", "", "4", "500", ""]
      phone.click(button)
    }

    expect phone.address() == "/cupboard" and basket_total(ann) == 4.60
  })
}

test "an amount that comes while she's at the cupboard isn't confirmed unseen" with test_tabs {
  play(() => {
    (_, ann) = after_frittata()
    ann.send(entering(ann, "basmati rice", 700))
    phone = open_sheet(ann)
    if each(true, false) {
      choose_dinners(ann, [fried_rice_title])
    } else {
      ann.send(entering(ann, "spaghetti", 700))
    }

    expect becomes_true(15s, () => boxes(phone).has("700"))
    if each(true, false) { phone.type("Parmesan to spare", "80") }
    before = basket_total(ann)
    phone.click(each(confirm_filled, confirm_all))
    expect is_asked_to_look_again(phone) and basket_total(ann) == before
  })
}

test "eggs that her laptop's list has used up leave their box, whatever she had typed"
    with test_tabs {
  play(() => {
    (_, ann) = after_frittata()
    phone = open_sheet(ann)
    if each(true, false) { phone.type("Eggs to spare", "3") }
    ann.send(confirming(ann, [("eggs", 4)]))
    ann.send(Server.saved_lists.cook_again(ann.send(saving(ann))))
    wait(15s)
    expect boxes(phone) == ["", "", "", "100", "8"]
  })
}

test "her typing and its mark stay with their row when a price changes the order" with test_tabs {
  play(() => {
    kitchen = stocked()
    ann = with_two_dinners(kitchen)
    tab = open_sheet(ann)
    tab.type("Eggs to spare", "1.5")
    tab.type("Cheese to spare", "120")
    tab.click(confirm_filled)
    change_ingredient(kitchen.editor, "cheese", it => { it.packs[0].price = 9.00 })
    wait(15s)
    expect boxes(tab) == ["120", "1.5", ""]
    expect tab.texts(css("dialog li:has(.field-error) .name")) == ["Eggs"]
    tab.type("Eggs to spare", "7")
    tab.click(confirm_filled)
    expect tab.texts(css(".answers small")) == ["Exactly 120 g", "Exactly 7"]
  })
}

test "nothing is confirmed by Enter, an emptied box, or closing the sheet" with test_tabs {
  play(() => {
    (_, ann) = after_frittata()
    tab = open_sheet(ann)
    tab.type("Spaghetti to spare", "500")
    tab.press_in("Spaghetti to spare", "enter")
    if each(true, false) { tab.click("Close") } else { tab.back() }
    expect tab.address() == "/cupboard" and tab.count(css("dialog[open]")) == 0
    tab.click("Check them all at once")
    expect boxes(tab) == ["", "", "4", "", ""]
    tab.type("Eggs to spare", "")
    tab.click(confirm_filled)
    expect tab.has_text(css(".remaining"), "5 ingredients") and basket_total(ann) == 7.00
  })
}

test "one press confirms a sheet of 420 rows, which is the most that a basket can have"
    with test_tabs {
  set_time_limit(3m)
  play(() => {
    (editor, ann) = (signed_in("admin"), joined("ann"))
    for dinner in 0..max_dinners {
      uses = List.filled_by(max_uses, n => {
        var flour = rice()
        flour.label.name = Name("flour {dinner}-{n}")
        use(editor.send(Server.ingredients.add(flour)), "300")
      })

      recipe = Recipe { title: "Bread", uses: Uses(uses) }
      ann.send(Server.basket.choose(editor.send(Server.recipes.add(recipe)), 4))
    }

    ann.send(Server.saved_lists.cook_again(ann.send(saving(ann))))
    tab = open_sheet(ann)
    expect tab.count(css("dialog .recent")) == 420 and tab.value("Flour 0-0 to spare") == "200"
    tab.type("Flour 13-29 to spare", "300")
    tab.click(confirm_filled)
    expect shown_total(tab) == "£502.80" and tab.is_visible("That's everything worth asking.")
  })
}
