import tasks
import test_tabs { BrowserTab, css }
import server/scenarios { TestClient, becomes_true, kill, start, wait }
import ./helpers/accounts { joined }
import ./helpers/kitchen { omelette, stocked, with_two_dinners }
import ./helpers/screens { shown_total }
import ./helpers/shopping { reply, saving }
import ./main { play }
import ./saved_lists

with scenarios

test "the basket's cost follows the dinners and their servings" with test_tabs {
  play(() => {
    _ = stocked()
    tab = joined("ann").open_tab("/")
    expect tab.is_visible("Add a dinner, and its cost will show here.")
    tab.click("Add Omelette")
    expect shown_total(tab) == "£4.50"  // 5 eggs and 60 g of cheese
    tab.click("More servings of Omelette")
    expect shown_total(tab) == "£5.60"  // 7½ eggs, which takes a box of 12

    tab.click("Add Egg fried rice")
    expect tab.texts(css(".chosen span:not([class])")) == ["Omelette", "Egg fried rice"]
    expect tab.texts(css(".chosen small")) == ["for 3", "for 3"]
    expect shown_total(tab) == "£6.80" and tab.is_visible("£1.13 a serving")  // and 450 g of rice
    tab.click("Take out Omelette")
    expect shown_total(tab) == "£2.70"
  })
}

test "a dinner says when it would use something that's left over" with test_tabs {
  play(() => {
    _ = stocked()
    tab = joined("ann").open_tab("/")
    tab.click("Add Omelette")
    expect tab.texts(css(".spare")) == ["Uses your leftover eggs"]  // 5 of a box of 6
    tab.click("Fewer servings of Omelette")
    for _ in 0..6 { tab.click("More servings of Omelette") }
    expect tab.is_visible("7 servings") and tab.count(css(".spare")) == 0  // all of 18
  })
}

test "a recipe's screen has the amounts for her own servings" with test_tabs {
  play(() => {
    kitchen = stocked()
    tab = joined("ann").open_tab("/dinners/{kitchen.omelette_id}")
    tab.click("Add Omelette")
    tab.click("Fewer servings of Omelette")
    expect tab.texts(css(".amounts li")) == ["2½ eggs", "30 g cheese"]
    expect tab.is_disabled("Fewer servings of Omelette")
  })
}

test "quick presses on a slow line all count" with test_tabs {
  play(() => {
    ann = with_two_dinners(stocked())
    tab = ann.open_tab("/")
    tab.set_network(:late_request(2s))
    for _ in 0..3 { tab.click("More servings of Omelette") }
    expect tab.is_visible("7 servings")
    wait(30s)
    expect ann.send(Server.basket.current()).list.dinners.map(it => Int(it.servings)) == [4, 7]
  })
}

test "an open basket follows a new price, and says if a recipe is removed" with test_tabs {
  play(() => {
    kitchen = stocked()
    tab = with_two_dinners(kitchen).open_tab("/")
    expect shown_total(tab) == "£9.10"
    kitchen.put_eggs_on_offer()
    expect becomes_true(15s, () => shown_total(tab) == "£8.00")

    kitchen.remove_recipe(kitchen.omelette_id)
    expect becomes_true(15s, () => tab.has_text(css(".alert"), "Omelette is no longer on the menu"))
    expect shown_total(tab) == "£3.00"
    tab.click("Take out Omelette")
    expect tab.count(css(".alert")) == 0
  })
}

test "dinners that are added at once from many devices all count, up to the limit" {
  play(() => {
    (kitchen, ann) = (stocked(), joined("ann"))
    recipe = omelette(kitchen.eggs_id, kitchen.cheese_id)
    ids = List.filled_by(max_dinners + 2, _ => kitchen.editor.send(Server.recipes.add(recipe)))
    replies = tasks.map_index(ids.size, i => ann.post_call(Server.basket.choose(ids[i], 2)))
    expect replies.count(it => it.contains("A basket holds 14 dinners.")) == 2
    dinners = ann.send(Server.basket.current()).list.dinners
    expect dinners.size == 14
    ann.send(Server.basket.choose(dinners[0].recipe_id, 5))
  })
}

test "a dinner that's chosen or cooked again is bought for once, even after a restart" {
  play(() => {
    kitchen = stocked()
    ann = with_two_dinners(kitchen)
    id = ann.send(saving(ann))
    ann.send(Server.basket.choose(kitchen.omelette_id, 1))
    for _ in 0..2 { ann.send(Server.saved_lists.cook_again(id)) }
    reply(ann, :yes)  // 13 eggs
    kill()
    start([])
    ann.send(Server.basket.choose(kitchen.fried_rice_id, 4))
    list = ann.send(Server.basket.current()).list
    expect list.dinners.map(it => "{it.title} for {it.servings}")
      == ["Omelette for 4", "Egg fried rice for 4"]
    expect list.total == 5.00
  })
}

test "cooking a list again adds all of its dinners, or none if they don't all fit" {
  play(() => {
    kitchen = stocked()
    ann = with_two_dinners(kitchen)
    cooking_again = Server.saved_lists.cook_again(ann.send(saving(ann)))
    recipe = omelette(kitchen.eggs_id, kitchen.cheese_id)
    others = List.filled_by(13, _ => kitchen.editor.send(Server.recipes.add(recipe)))
    for id in others { ann.send(Server.basket.choose(id, 1)) }
    expect ann.send(cooking_again) fails e and e.message.starts_with("A basket holds 14 dinners.")
    expect ann.send(Server.basket.current()).list.dinners.size == 13

    ann.send(Server.basket.take_out(others[0]))
    ann.send(cooking_again)
    expect ann.send(Server.basket.current()).list.dinners.size == 14
  })
}

test "a recipe that has gone can't be chosen" {
  play(() => {
    expect joined("ann").send(Server.basket.choose("gone", 2)) fails e
      and e.message == "That recipe has been removed."
  })
}
