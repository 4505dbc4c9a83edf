import calls { Edit, ExportCall }
import tasks
import test_tabs { css }
import server/backend { fake_user }
import server/scenarios { TestClient, becomes_true, kill, start, wait }
import ./catalog { Recipe }
import ./choices { Choices }
import ./helpers/accounts { joined }
import ./helpers/kitchen {
  change_ingredient, cheese, eggs, eggs_on_offer, fried_rice, omelette, rice, stocked,
  with_two_dinners,
}
import ./helpers/screens { shown_lines, shown_total }
import ./helpers/shopping { basket_total, reply, saving }
import ./ingredients
import ./main { play }
import ./recipes

with scenarios

test "saving keeps the list that she saw, and empties the basket and its answers" {
  play(() => {
    kitchen = stocked()
    ann = with_two_dinners(kitchen)
    reply(ann, :yes)
    seen = ann.send(Server.basket.current()).list
    id = ann.send(saving(ann))
    expect ann.send(Server.saved_lists.one(id)).list == seen and seen.total == 5.00
    expect ann.send(Server.basket.current()).list.dinners.is_empty()
    ann.send(Server.basket.choose(kitchen.omelette_id, 2))
    expect basket_total(ann) == 4.50
  })
}

test "nothing that an editor does alters a saved list, even after a restart" {
  play(() => {
    kitchen = stocked()
    (editor, ann) = (copy kitchen.editor, with_two_dinners(kitchen))
    id = ann.send(saving(ann))
    (was, summaries) = (ann.send(Server.saved_lists.one(id)), ann.send(Server.saved_lists.all()))

    kitchen.put_eggs_on_offer()
    recipe = editor.send(Server.recipes.one(kitchen.fried_rice_id)).recipe
    changed = Recipe { ..recipe, title: "Special rice", serves: 1 }
    _ = editor.send(Server.recipes.update(kitchen.fried_rice_id, Edit.of(recipe, changed)))
    kitchen.remove_recipe(kitchen.omelette_id)
    editor.send(
      Server.ingredients.remove(Seen.of(editor.send(Server.ingredients.one(kitchen.cheese_id))))
    )
    kill()
    start([])
    expect ann.send(Server.saved_lists.one(id)) == was and was.list.total == 9.10
    expect ann.send(Server.saved_lists.all()) == summaries
  })
}

test "a list keeps the packs that were on sale as it was saved, even those that it doesn't buy" {
  play(() => {
    kitchen = stocked()
    ann = with_two_dinners(kitchen)
    save = saving(ann)

    // This leaves her list as she saw it, so it doesn't stop her save.
    change_ingredient(kitchen.editor, "rice", it => { it.packs[0].price = 1.25 })
    id = ann.send(save)
    kitchen.put_eggs_on_offer()
    packs = ann.send(Server.saved_lists.one(id)).packs
    expect packs.size == 3 and packs.get(kitchen.eggs_id) == eggs().packs
    expect packs.get(kitchen.rice_id)?.map(it => "{it.size} for {it.price}")
      == ["500 for 1.25", "1000 for 2.00"]
  })
}

test "a list from before packs were kept gets today's, unless they're renamed or gone" {
  var db = State {}
  db.ingredients.insert("eggs", eggs())
  db.ingredients.insert("cheese", cheese())
  db.ingredients.insert("rice", rice())
  meals = [
    Meal { recipe_id: "omelette", recipe: omelette(), servings: 2 },
    Meal { recipe_id: "fried rice", recipe: fried_rice(), servings: 4 },
  ]
  lines = plan.lines(db, meals, Choices(), Moment.epoch())
  db.saved_lists.insert(("ann", "1"), Private("ann", SavedList {
    saved_at: Moment.epoch(),
    meals,
    lines,
  }))

  var renamed = rice()
  renamed.label.name = "rice pudding"
  db.ingredients.put("rice", renamed)
  db.ingredients.put("eggs", eggs_on_offer())
  db.ingredients.remove("cheese")
  sent = one(fake_user("ann"), db, "1")
  expect sent.list.lines == lines and sent.are_packs_todays
  expect sent.packs.keys() == ["eggs"] and sent.packs.get("eggs") == eggs_on_offer().packs
}

test "a list isn't saved at a price that she hasn't seen, or one that she made up" {
  play(() => {
    kitchen = stocked()
    ann = with_two_dinners(kitchen)
    at_old_prices = saving(ann)
    kitchen.put_eggs_on_offer()
    expect ann.send(at_old_prices) fails e and e.message == has_changed
    forged = ShoppingList { ..ann.send(Server.basket.current()).list, lines: [] }
    expect ann.send(Server.saved_lists.save(Seen.of(forged))) fails e and e.message == has_changed
    expect ann.send(Server.saved_lists.all()).is_empty()
  })
}

test "a list isn't saved if it leaves out a dinner, or counts on an answer that has lapsed" {
  play(() => {
    kitchen = stocked()
    ann = with_two_dinners(kitchen)
    reply(ann, :yes)
    last_week = saving(ann)
    wait(169h)
    expect ann.send(last_week) fails e and e.message == has_changed
    kitchen.remove_recipe(kitchen.omelette_id)
    expect ann.send(saving(ann)) fails e
      and e.message == "Omelette is no longer on the menu. Take it out first."
  })
}

test "if two devices save as an editor changes a price, at most one list is saved, as it was seen" {
  play(() => {
    kitchen = stocked()
    ann = with_two_dinners(kitchen)
    save = saving(ann)
    simulate(only: [], () => {
      were_saved = tasks.map_index(3, i => {
        if i == 1 { kitchen.put_eggs_on_offer() }
        i != 1 and ann.post_call(save).status() == 200
      })

      lists = ann.send(Server.saved_lists.all())
      expect lists.size <= 1 and lists.size == were_saved.count(it => it)
      expect lists.all(it => it.total == 9.10)
      expect basket_total(ann) == if lists.is_empty() { 8.00 } else { 0.00 }
    })
  })
}

test "a list is saved once, even if the server crashes or its disk fails" {
  play(() => {
    ann = with_two_dinners(stocked())
    (save, same_call) = (saving(ann), ann.with_header("idempotency-key", "first-list"))
    _ = simulate(() => same_call.post_call(save))
    id = same_call.send(save)
    expect ann.send(Server.saved_lists.all()).map(it => it.id) == [id]
    expect ann.send(save) fails e and e.message.starts_with("Your basket is empty.")
  })
}

test "only its shopper can open, use or delete a list, whatever another's role" {
  play(() => {
    kitchen = stocked()
    ann = with_two_dinners(kitchen)
    id = ann.send(saving(ann))
    for other in [joined("bo"), copy kitchen.editor] {
      expect other.send(Server.saved_lists.all()).is_empty()
      expect other.send(Server.saved_lists.one(id)) fails e and e.kind is :not_found
      expect other.send(Server.saved_lists.cook_again(id)) fails e and e.kind is :not_found
      expect other.send(Server.saved_lists.set_ticked(kitchen.eggs_id, id, true)) fails e
        and e.kind is :not_found
      expect other.send(Server.saved_lists.delete(id)) fails e and e.kind is :not_found
    }

    ann.send(Server.saved_lists.delete(id))
    expect ann.send(Server.saved_lists.all()).is_empty()
  })
}

test "a shopper who has too many lists has to delete one" {
  set_time_limit(2m)
  play(() => {
    (kitchen, ann) = (stocked(), joined("ann"))
    choosing = Server.basket.choose(kitchen.omelette_id, 2)
    ann.send(choosing)
    save = saving(ann)
    for _ in 0..max_saved_lists {
      _ = ann.send(save)
      ann.send(choosing)
    }

    expect ann.send(save) fails e and e.message.contains("Delete an old one first.")
    ann.send(Server.saved_lists.delete(ann.send(Server.saved_lists.all())[0].id))
    _ = ann.send(save)
  })
}

// ## Through the page

test "she saves a list, cooks from it after its recipe has gone, and deletes it" with test_tabs {
  play(() => {
    kitchen = stocked()
    tab = with_two_dinners(kitchen).open_tab("/list")
    lines = shown_lines(tab)
    tab.click("Save as final")
    expect tab.is_visible("Save this list, at £9.10?")
    tab.set_network(each(:ok, :lost_reply(1)))
    tab.click("Save")
    expect becomes_true(30s, () => tab.address().starts_with("/saved/"))

    kitchen.put_eggs_on_offer()
    kitchen.remove_recipe(kitchen.omelette_id)
    tab.reload()
    expect shown_lines(tab) == lines and shown_total(tab) == "£9.10"
    expect tab.texts(css(".leftovers li")) == ["80 g of cheese", "5 eggs", "400 g of rice"]
    tab.click("Cooking")
    expect tab.texts(css(".amounts li")) == ["600 g rice", "3 eggs", "10 eggs", "120 g cheese"]

    tab.click("Delete list")
    tab.click("Delete")
    expect tab.address() == "/saved" and tab.count(css(".saved-lists li")) == 0
  })
}

test "her lists are shown newest first, with their dinners and totals" with test_tabs {
  play(() => {
    kitchen = stocked()
    ann = with_two_dinners(kitchen)
    _ = ann.send(saving(ann))
    wait(24h)
    ann.send(Server.basket.choose(kitchen.omelette_id, 2))
    _ = ann.send(saving(ann))
    tab = ann.open_tab("/saved")
    expect tab.texts(css(".saved-lists :is(small, strong)"))
      == ["Omelette", "£4.50", "Egg fried rice, Omelette", "£9.10"]
    dates = tab.texts(css(".saved-lists a"))
    expect dates[0].starts_with("Tuesday") and dates[1].starts_with("Monday")
  })
}

test "if a price changes while she's deciding, she's asked to look again" with test_tabs {
  play(() => {
    kitchen = stocked()
    ann = with_two_dinners(kitchen)
    tab = ann.open_tab("/list")
    tab.click("Save as final")
    kitchen.put_eggs_on_offer()
    wait(15s)
    tab.click("Save")
    expect tab.has_text(css("body"), "has changed since") and shown_total(tab) == "£8.00"
    expect ann.send(Server.saved_lists.all()).is_empty()
    tab.click("Save as final")
    tab.click("Save")
    expect ann.send(Server.saved_lists.all())[0].total == 8.00
  })
}

test "cooking a list again uses today's prices, and asks about the cupboard afresh" with test_tabs {
  play(() => {
    kitchen = stocked()
    ann = with_two_dinners(kitchen)
    reply(ann, :yes)
    tab = ann.open_tab("/saved/{ann.send(saving(ann))}")
    kitchen.put_eggs_on_offer()
    kitchen.remove_recipe(kitchen.fried_rice_id)
    tab.click("Cook these again")
    expect shown_total(tab) == "£5.00"  // 10 eggs, and cheese
    expect tab.has_text(css(".alert"), "Egg fried rice is no longer on the menu")
    tab.click("List")
    expect tab.is_disabled("Save as final")
  })
}
