import calls { Edit }
import test_tabs { BrowserTab, css }
import server/scenarios { becomes_true, wait }
import ./helpers/accounts { joined }
import ./helpers/kitchen { rename, stocked, with_two_dinners }
import ./helpers/sample_dinners {
  carbonara_title, choose_dinners, frittata_title, swap_dinner, with_sample,
}
import ./helpers/screens { shown_total }
import ./helpers/shopping { basket_total, confirming }
import ./main { play }

with scenarios

fn asked(tab: BrowserTab) -> Text { tab.texts(css(".question h2, .question .saving")).join(": ") }

test "the questions come in order of what they could save, until none could" with test_tabs {
  play(() => {
    tab = with_two_dinners(stocked()).open_tab("/cupboard")
    expect asked(tab) == "A yes saves £4.10: Do you have at least 13 eggs?"
    expect tab.is_visible("3 ingredients left to check, which could save up to £9.10.")
    tab.click("No")
    expect asked(tab) == "A yes saves £3.00: Do you have at least 120 g of cheese?"
    expect tab.is_visible("That's all that your dinners need, so you wouldn't buy any.")
    tab.click("Yes")
    expect asked(tab) == "A yes saves £2.60: Do you have at least 7 eggs?"
    expect tab.is_visible("Your dinners need 13, but that would let you buy less.")
    expect shown_total(tab) == "£6.10"
    tab.click("No")
    expect asked(tab) == "A yes saves £2.00: Do you have at least 600 g of rice?"
    tab.type("Or say how much you have", "250")
    tab.click("Use this")
    expect asked(tab) == "A yes saves £1.50: Do you have at least 1 egg?"
    tab.click("Yes")

    expect asked(tab) == "All checked: That's everything worth asking."
    expect shown_total(tab) == "£3.80"  // 12 eggs, and 500 g of rice
    expect tab.texts(css(".answers small"))
      == ["At least 120 g", "At least 1, but less than 7", "Exactly 250 g"]
    expect tab.count(css(".answers .badge")) == 1
  })
}

test "having none ends an ingredient's questions, and a slip can be taken back" with test_tabs {
  play(() => {
    tab = with_two_dinners(stocked()).open_tab("/cupboard")
    tab.click("I have none")
    tab.click("No")
    expect tab.is_visible("1 ingredient left to check, which could save up to £2.00.")
    expect tab.texts(css(".answers small")) == ["Less than 120 g", "None"]
    tab.click("Ask again about eggs")
    expect asked(tab).ends_with("13 eggs?") and tab.texts(css(".answers small")).size == 1
    tab.type("Or say how many you have", "-2")
    tab.click("Use this")
    expect tab.is_visible("Enter a whole number from 0 to 1,000,000.")
  })
}

test "a yes isn't stretched to cover servings that are added later" with test_tabs {
  play(() => {
    kitchen = stocked()
    ann = joined("ann")
    ann.send(Server.basket.choose(kitchen.fried_rice_id, 4))
    tab = ann.open_tab("/cupboard")
    tab.click("Yes")  // 600 g of rice
    tab.click("Yes")  // 3 eggs
    expect shown_total(tab) == "£0.00"
    ann.send(Server.basket.choose(kitchen.fried_rice_id, 8))
    expect becomes_true(15s, () => shown_total(tab) == "£3.50")
    expect asked(tab) == "A yes saves £2.00: Do you have at least 1.2 kg of rice?"
  })
}

test "her answers outlast an emptied basket, until she presses Ask again" with test_tabs {
  play(() => {
    (_, ann) = with_sample()
    choose_dinners(ann, [frittata_title])
    ann.send(confirming(ann, [("eggs", 8)]))
    expect basket_total(ann) == 7.25
    swap_dinner(ann, frittata_title, carbonara_title)
    expect not ann.send(Server.basket.current()).to_ask.any(it => it.label.name == "eggs")

    tab = ann.open_tab("/cupboard")
    expect shown_total(tab) == "£5.35"
    tab.click("Ask again about eggs")
    expect shown_total(tab) == "£7.00"
  })
}

test "a yes from over a week ago is no longer counted on" {
  play(() => {
    kitchen = stocked()
    ann = with_two_dinners(kitchen)
    about_eggs = Asked { ingredient_id: kitchen.eggs_id, name: "eggs", amount: 13 }
    ann.send(Server.answers.give(Seen.of(about_eggs), :yes))
    wait(167h)
    expect basket_total(ann) == 5.00
    wait(2h)
    expect basket_total(ann) == 9.10
  })
}

test "a yes isn't counted for a question that came while she was at the cupboard" with test_tabs {
  play(() => {
    kitchen = stocked()
    tab = with_two_dinners(kitchen).open_tab("/cupboard")
    kitchen.remove_recipe(kitchen.omelette_id)
    expect becomes_true(15s, () => asked(tab).ends_with("600 g of rice?"))
    tab.click("Yes")
    expect tab.has_text(css("body"), "has changed since") and shown_total(tab) == "£3.50"
    tab.click("Yes")
    expect shown_total(tab) == "£1.50"
  })
}

test "a yes about eggs isn't counted once an editor has made them duck eggs" with test_tabs {
  play(() => {
    kitchen = stocked()
    tab = with_two_dinners(kitchen).open_tab("/cupboard")
    tab.click("Yes")
    expect shown_total(tab) == "£5.00"
    rename(kitchen.editor, "eggs", "duck eggs")
    tab.reload()
    expect shown_total(tab) == "£9.10" and asked(tab).ends_with("13 duck eggs?")
    tab.click("No")
    expect tab.texts(css(".answers small")) == ["Less than 13"]
  })
}

test "a yes that she gives as eggs are renamed isn't counted, even if her screen has caught up"
    with test_tabs {
  play(() => {
    kitchen = stocked()
    tab = with_two_dinners(kitchen).open_tab("/cupboard")
    tab.set_network(each(:ok, :offline))
    rename(kitchen.editor, "eggs", "duck eggs")
    wait(5s)
    tab.click("Yes")
    tab.set_network(:ok)
    wait(15s)
    expect tab.has_text(css("body"), "has changed since") and shown_total(tab) == "£9.10"
    expect asked(tab).ends_with("13 duck eggs?")
  })
}

test "one yes answers one question, however it's pressed or sent" with test_tabs {
  play(() => {
    tab = with_two_dinners(stocked()).open_tab("/cupboard")
    tab.set_network(each(:ok, :lost_request(1), :lost_reply(1), :repeat(5s)))
    tab.double_click("Yes")
    wait(45s)
    expect shown_total(tab) == "£5.00" and asked(tab).ends_with("120 g of cheese?")
  })
}

test "an answer to a question that her basket isn't asking is refused" {
  play(() => {
    kitchen = stocked()
    ann = with_two_dinners(kitchen)
    ann.send(Server.basket.take_out(kitchen.omelette_id))
    ids: List<Text> = [kitchen.eggs_id, kitchen.cheese_id, "gone"]
    for i, name in ["eggs", "cheese", "caviar"] {
      expect ann.send(
        Server.answers.give(Seen.of(Asked { ingredient_id: ids[i], name, amount: 13 }), :yes)
      ) fails e and e.message.starts_with("Your basket has changed")
    }
  })
}
