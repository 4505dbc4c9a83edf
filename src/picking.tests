// Picking an ingredient by typing its name, on the Cupboard screen and in a recipe's form.
import test_tabs { BrowserTab, css }
import unicode
import server/scenarios { wait }
import ../share/labels { Name, capitalized }
import ./helpers/accounts { signed_in }
import ./helpers/kitchen { rice }
import ./helpers/sample_dinners { with_sample }
import ./helpers/screens { cupboard_field, pick, recipe_field }
import ./helpers/shopping { amounts }
import ./ingredients
import ./main { play }

with scenarios

test "Milk is milk on the Cupboard screen, unless she moves to another" with test_tabs {
  play(() => {
    (_, ann) = with_sample()
    tab = ann.open_tab("/cupboard")
    tab.type(cupboard_field, "Milk")
    has_moved = each(false, true)
    if has_moved { tab.press_in(cupboard_field, "arrowdown") }
    tab.press_in(cupboard_field, "enter")
    tab.type("Amount to spare", "500")
    tab.press_in("Amount to spare", "enter")
    expect amounts(ann) == [if has_moved { "500 ml of coconut milk" } else { "500 ml of milk" }]
  })
}

test "milk is milk in a recipe's form, and part of a name picks the first that has it"
    with test_tabs {
  play(() => {
    tab = with_sample().0.open_tab("/recipes/new")
    for typed in ["milk", "coco"] { pick(tab, recipe_field, typed) }
    expect tab.texts(css(".row-name")) == ["Milk", "Coconut milk"]
  })
}

test "every whole name picks its own ingredient, whatever else has that name in it" with test_tabs {
  set_time_limit(2m)
  play(() => {
    // More than are offered at once come before "oil". The others differ only in accents.
    names: List<Text> = ["oil", "oil spray", "pate", "pâte", "pâté", "Édam", "aged Édam"]
    editor = signed_in("admin")
    for name in List.filled_by(60, n => "{n} oil") + names {
      var ingredient = rice()
      ingredient.label.name = Name(name)
      _ = editor.send(Server.ingredients.add(ingredient))
    }

    (cupboard, recipe) = (editor.open_tab("/cupboard"), editor.open_tab("/recipes/new"))
    for name in names {
      for typed in [unicode.lower(name), unicode.upper(name), "{name} "] {
        pick(cupboard, cupboard_field, typed)
        expect cupboard.value(cupboard_field) == capitalized(name)
        pick(recipe, recipe_field, typed)
        expect recipe.texts(css(".row-name")) == [capitalized(name)]
        wait(1s)
        recipe.click("Take out {name}")
      }
    }
  })
}
