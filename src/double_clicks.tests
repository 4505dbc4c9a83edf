// Wherever a button removes a row, the next row's button moves under the pointer.
import test_tabs { BrowserTab, css }
import server/scenarios { wait }
import ./helpers/kitchen { stocked, with_two_dinners }
import ./helpers/shopping { reply }
import ./main { play }

with scenarios

// Double-clicks the button for `row`, and returns how many buttons like it have gone.
fn rows_removed(tab: BrowserTab, verb: Str, row: Str) -> Int {
  buttons = css("button[aria-label^='{verb}']")
  before = tab.count(buttons)
  expect before >= 2
  tab.double_click("{verb} {row}")
  wait(5s)
  before - tab.count(buttons)
}

test "a double click removes one pack, in each form and from each row" with test_tabs {
  play(() => {
    kitchen = stocked()
    address = each("/ingredients/new", "/ingredients/{kitchen.eggs_id}", "/recipes/new")
    tab = kitchen.editor.open_tab(address)
    if address == "/recipes/new" { tab.click("New ingredient") }
    for _ in 0..3 { tab.click("Add a pack size") }
    expect rows_removed(tab, "Remove pack", "{each(1..=3)}") == 1
  })
}

test "a double click takes one ingredient out of a recipe" with test_tabs {
  play(() => {
    kitchen = stocked()
    tab = kitchen.editor.open_tab("/recipes/{kitchen.omelette_id}")
    expect rows_removed(tab, "Take out", "eggs") == 1
  })
}

test "a double click takes out one dinner, whether or not its recipe has gone" with test_tabs {
  play(() => {
    kitchen = stocked()
    ann = with_two_dinners(kitchen)
    if each(true, false) {
      kitchen.remove_recipe(kitchen.fried_rice_id)
      kitchen.remove_recipe(kitchen.omelette_id)
    }

    expect rows_removed(ann.open_tab("/"), "Take out", "Egg fried rice") == 1
  })
}

test "a double click takes back one ingredient's answers" with test_tabs {
  play(() => {
    ann = with_two_dinners(stocked())
    for _ in 0..3 { reply(ann, :yes) }
    expect rows_removed(ann.open_tab("/cupboard"), "Ask again about", "cheese") == 1
  })
}
