// What an editor has entered stays in its form until it's saved or canceled.
import calls { Edit }
import test_tabs { BrowserTab, css }
import server/scenarios { wait }
import ./catalog { Recipe }
import ./helpers/kitchen { Kitchen, change_ingredient, eggs_on_offer, stocked }
import ./helpers/screens { add_to_recipe }
import ./ingredients
import ./main { play }
import ./recipes

with scenarios

type Form = new_recipe | old_recipe | new_ingredient | old_ingredient | ingredient_for_recipe
type Detour = reload | link_and_back | close_and_reopen

fn Form.address(self, kitchen: Kitchen) -> Text {
  match self {
    :new_recipe | :ingredient_for_recipe => "/recipes/new"
    :old_recipe => "/recipes/{kitchen.omelette_id}"
    :new_ingredient => "/ingredients/new"
    :old_ingredient => "/ingredients/{kitchen.eggs_id}"
  }
}

fn Form.show(self, tab: BrowserTab) {
  if self is :ingredient_for_recipe { tab.click("New ingredient") }
}

// Makes a choice, adds a row and types. Returns the fields that it filled in.
fn Form.fill_in(self, tab: BrowserTab) -> List<Text> {
  if self is :new_recipe | :old_recipe {
    tab.type("Title", "Lemon rice")
    tab.type("Picture", "curry")
    add_to_recipe(tab, "rice", "150")
    return ["Title", "Picture", "Amount of rice"]
  }

  row = if self is :old_ingredient { 3 } else { 2 }
  tab.type("Name", "duck eggs")
  tab.type("Aisle", "other")
  tab.type("Size of pack 1", "4")
  tab.type("Price of pack 1", "2.00")
  tab.click("Add a pack size")
  tab.type("Size of pack {row}", "24")
  tab.type("Price of pack {row}", "9.00")
  ["Name", "Aisle", "Size of pack 1", "Size of pack {row}", "Price of pack {row}"]
}

test "every editor's form has what was entered, after any way of leaving it" with test_tabs {
  set_time_limit(2m)
  play(() => {
    (kitchen, form) = (stocked(), each(Form.all))
    var tab = kitchen.editor.open_tab(form.address(kitchen))
    form.show(tab)
    fields = form.fill_in(tab)
    entered = fields.map(field => tab.value(field))
    wait(2s)
    match each(Detour.all) {
      :reload => tab.reload()
      :link_and_back => {
        tab.visit("/ingredients")
        tab.back()
      }
      :close_and_reopen => {
        tab.close()
        tab = kitchen.editor.open_tab(form.address(kitchen))
      }
    }

    form.show(tab)
    expect fields.map(field => tab.value(field)) == entered
  })
}

test "a form that's canceled opens afresh" with test_tabs {
  play(() => {
    (kitchen, form) = (stocked(), each(Form.all))
    tab = kitchen.editor.open_tab(form.address(kitchen))
    form.show(tab)
    fresh = tab.screen()
    _ = form.fill_in(tab)
    wait(2s)
    tab.click(
      if form is :ingredient_for_recipe { css("dialog button", text: "Cancel") } else { "Cancel" }
    )
    tab.visit(form.address(kitchen))
    form.show(tab)
    expect tab.screen() == fresh
  })
}

test "a draft that comes back doesn't undo another editor's change, and goes once it's saved"
    with test_tabs {
  play(() => {
    kitchen = stocked()
    tab = kitchen.editor.open_tab("/ingredients/{kitchen.eggs_id}")
    tab.type("Aisle", "other")
    tab.click("Dinners")
    kitchen.put_eggs_on_offer()
    tab.visit("/ingredients/{kitchen.eggs_id}")
    expect tab.value("Aisle") == "other" and tab.value("Price of pack 1") == "1.00"
    tab.click("Save")
    saved = kitchen.editor.send(Server.ingredients.one(kitchen.eggs_id)).ingredient
    expect saved.aisle is :other and saved.packs == eggs_on_offer().packs

    tab.visit("/ingredients/{kitchen.eggs_id}")
    expect not tab.has_text(css("body"), "saved")
  })
}

test "what she was writing can still be read if another editor removes the recipe" with test_tabs {
  play(() => {
    kitchen = stocked()
    tab = kitchen.editor.open_tab("/recipes/{kitchen.omelette_id}")
    tab.type("Method", "Whisk until foamy.")
    kitchen.remove_recipe(kitchen.omelette_id)
    wait(15s)
    if each(false, true) { tab.reload() }
    expect tab.is_visible("That recipe has been removed.")
    expect tab.screen().contains("Whisk until foamy.")
  })
}

test "Remove is stopped once, in either form, if another editor has just made a change"
    with test_tabs {
  play(() => {
    kitchen = stocked()
    (editor, is_recipe) = (copy kitchen.editor, each(true, false))
    kitchen.remove_recipe(kitchen.fried_rice_id)
    (table, id, button, done) = if is_recipe {
      ("/recipes", copy kitchen.omelette_id, "Remove recipe", "Recipe removed")
    } else {
      ("/ingredients", copy kitchen.rice_id, "Remove ingredient", "Ingredient removed")
    }

    tab = editor.open_tab("{table}/{id}")
    tab.click(button)
    if is_recipe {
      was = editor.send(Server.recipes.one(id)).recipe
      _ = editor.send(Server.recipes.update(id, Edit.of(was, Recipe { ..was, minutes: 12 })))
    } else {
      change_ingredient(editor, "rice", it => { it.aisle = :other })
    }

    wait(15s)
    tab.click("Remove")
    expect tab.has_text(css("body"), "has changed since") and tab.address() == "{table}/{id}"
    tab.click(button)
    tab.click("Remove")
    expect tab.is_visible(done) and tab.address() == table
  })
}
