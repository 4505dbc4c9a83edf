import test_tabs { BrowserTab, css }
import server/scenarios
import ./helpers/accounts { invited, joined }
import ./helpers/kitchen { omelette, stocked }
import ./helpers/sample_dinners { carbonara_title, with_sample }
import ./helpers/screens { add_to_recipe, pick, recipe_field, shown_total }
import ./ingredients
import ./main { play }
import ./menu

with scenarios

test "an editor writes a recipe, adding a new ingredient on the way" with test_tabs {
  play(() => {
    tab = stocked().editor.open_tab("/recipes")
    tab.click("New recipe")
    tab.type("Title", "Lemon rice")
    tab.type("Serves", "2")
    add_to_recipe(tab, "rice", "150")
    tab.type(recipe_field, "lemons")
    tab.click("New ingredient")
    tab.type("Name", "lemons")
    tab.type("Unit", "items")
    tab.type("Name for one", "lemon")
    tab.type("Size of pack 1", "1")
    tab.type("Price of pack 1", "0.35")
    tab.click(css("dialog button", text: "Save"))
    tab.type("Amount of lemons", "0.5")
    tab.click("Save")
    expect tab.texts(css("tbody .name")) == ["Egg fried rice", "Lemon rice", "Omelette"]

    tab.click("Dinners")
    tab.click("Lemon rice")
    expect tab.is_visible("Ingredients for 2")
    expect tab.texts(css(".amounts li")) == ["150 g rice", "½ lemon"]
  })
}

test "an editor changes a recipe, and then removes it" with test_tabs {
  play(() => {
    tab = stocked().editor.open_tab("/recipes")
    tab.click("Omelette")
    expect tab.value("Amount of cheese") == "60"
    tab.click("Take out cheese")
    add_to_recipe(tab, "rice", "100")
    tab.click("Save")
    expect tab.has_text(css("tbody"), "eggs, rice")

    tab.click("Omelette")
    tab.click("Remove recipe")
    tab.click("Remove")
    expect tab.texts(css("tbody .name")) == ["Egg fried rice"]
  })
}

test "a change to a recipe outlasts canceling a new ingredient, and then adding one"
    with test_tabs {
  play(() => {
    (editor, ann) = with_sample()
    tab = editor.open_tab("/recipes")
    tab.click(carbonara_title)
    tab.type("Minutes", "25")
    tab.click("New ingredient")
    tab.type("Name", "parsley")
    tab.click(css("dialog button", text: "Cancel"))
    expect tab.count(css(".row-name")) == 5

    tab.click("New ingredient")
    expect tab.value("Name") == ""
    tab.type("Name", "parsley")
    tab.type("Unit", "grams")
    tab.type("Size of pack 1", "30")
    tab.type("Price of pack 1", "0.60")
    tab.click(css("dialog button", text: "Save"))
    expect tab.value("Minutes") == "25"
    tab.type("Amount of parsley", "10")
    tab.click("Save")
    expect tab.is_visible("Recipe saved") and tab.address() == "/recipes"

    dinners = ann.open_tab("/", browser: "ann's")
    dinners.click("Add {carbonara_title}")
    expect dinners.texts(css(".is-chosen .badge")) == ["25 min"] and shown_total(dinners) == "£7.60"
  })
}

test "a half-written recipe is still there after a reload" with test_tabs {
  play(() => {
    tab = stocked().editor.open_tab("/recipes/new")
    tab.type("Title", "Lemon rice")
    add_to_recipe(tab, "rice", "150")
    tab.reload()
    expect tab.value("Title") == "Lemon rice" and tab.value("Amount of rice") == "150"
  })
}

test "a recipe needs ingredients, and an amount of each" with test_tabs {
  play(() => {
    tab = stocked().editor.open_tab("/recipes/new")
    tab.type("Title", "Thin air")
    tab.click("Save")
    expect tab.has_text(css("form"), "Add from 1 to 30 different ingredients.")
    add_to_recipe(tab, "eggs", "a few")
    tab.click("Save")
    expect tab.texts(css(".field-error")) == ["This must be an amount from 0.01 to 5,000."]
  })
}

test "Enter on an ingredient that the kitchen doesn't have doesn't save the recipe without it"
    with test_tabs {
  play(() => {
    kitchen = stocked()
    tab = kitchen.editor.open_tab("/recipes/{kitchen.omelette_id}")
    tab.type("Method", "Beat the eggs with the saffron.")
    pick(tab, recipe_field, "saffron")
    expect tab.address() == "/recipes/{kitchen.omelette_id}"
    expect tab.has_text(css(".field-error"), "This isn't added yet.")
    expect kitchen.editor.send(Server.recipes.one(kitchen.omelette_id)).recipe
      == omelette(kitchen.eggs_id, kitchen.cheese_id)
  })
}

test "however a recipe is sent, it's only saved with every ingredient that its form shows"
    with test_tabs {
  set_time_limit(2m)
  play(() => {
    kitchen = stocked()
    before = kitchen.editor.send(Server.menu.cards())
    is_new = each(true, false)
    tab = kitchen.editor.open_tab("/recipes/{if is_new { "new" } else { kitchen.omelette_id }}")
    tab.type("Title", "Supper")
    if is_new { add_to_recipe(tab, "eggs", "5") }

    // These are in the kitchen, not in it, and in the recipe already.
    tab.type(recipe_field, each("rice", "saffron", "eggs"))
    match each("search", "title", "button") {
      "search" => tab.press_in(recipe_field, "enter")
      "title" => tab.press_in("Title", "enter")
      else => {
        tab.press_in(recipe_field, "escape")
        tab.click("Save")
      }
    }

    expect kitchen.editor.send(Server.menu.cards()) == before

    tab.type(recipe_field, "")
    if not tab.is_visible("Amount of rice") { add_to_recipe(tab, "rice", "") }
    tab.type("Amount of rice", "100")
    tab.click("Save")
    expect kitchen.editor.send(Server.menu.cards())
      .any(card => card.title == "Supper" and card.ingredients.has("rice"))
  })
}

test "an ingredient can't be removed until no recipe uses it" {
  play(() => {
    kitchen = stocked()
    editor = kitchen.editor
    removing =
      Server.ingredients.remove(Seen.of(editor.send(Server.ingredients.one(kitchen.eggs_id))))
    expect editor.send(removing) fails e
      and e.message == "It's used in Egg fried rice and 1 more. Take it out of every recipe first."

    kitchen.remove_recipe(kitchen.omelette_id)
    kitchen.remove_recipe(kitchen.fried_rice_id)
    editor.send(removing)
    expect editor.send(Server.recipes.add(omelette(kitchen.eggs_id, kitchen.cheese_id))) fails e
      and e.message.starts_with("One of these ingredients has just been removed.")
  })
}

test "an editor whose screen is behind can't overwrite or remove another's recipe" {
  play(() => {
    (kitchen, (bo, _)) = (stocked(), invited("bo", :editor))
    seen = bo.send(Server.recipes.one(kitchen.omelette_id))
    serving_three = Edit.of(seen.recipe, Recipe { ..seen.recipe, serves: 3 })
    _ = kitchen.editor.send(Server.recipes.update(seen.id, serving_three))

    renaming = Edit.of(seen.recipe, Recipe { ..seen.recipe, title: "Frittata" })
    expect bo.send(Server.recipes.update(seen.id, renaming)) fails e
      and e.code == "changed_elsewhere"
    expect bo.send(Server.recipes.remove(Seen.of(seen))) fails e and e.code == "changed_elsewhere"
  })
}

test "a shopper can't add, change or remove a recipe" {
  play(() => {
    (kitchen, ann) = (stocked(), joined("ann"))
    seen = kitchen.editor.send(Server.recipes.one(kitchen.omelette_id))
    expect ann.send(Server.recipes.add(seen.recipe)) fails e and e.kind is :forbidden
    expect ann.send(Server.recipes.update(seen.id, Edit.of(seen.recipe, seen.recipe))) fails e
      and e.kind is :forbidden
    expect ann.send(Server.recipes.remove(Seen.of(seen))) fails e and e.kind is :forbidden
  })
}
