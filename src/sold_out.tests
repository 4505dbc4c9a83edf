// What to buy when a pack on her saved list is sold out.
import test_tabs { BrowserTab, css }
import server/scenarios { TestClient, becomes_true, stored_rows, wait }
import ../share/labels { Label, Name }
import ../share/packs { Pack, Packs }
import ./basket
import ./catalog { Ingredient, Recipe, Title }
import ./helpers/accounts { joined, signed_in }
import ./helpers/kitchen { change_ingredient, rename, use }
import ./helpers/sample_dinners {
  carbonara_title, choose_dinners, fried_rice_title, frittata_title, save_dinners, with_sample,
}
import ./helpers/screens { press_item, shown_lines, shown_total }
import ./helpers/shopping { confirming, saving }
import ./ingredients
import ./main { play }
import ./recipes
import ./remembered

with scenarios

fn open_new_list(shopper: TestClient, titles: [Str]) -> BrowserTab {
  shopper.open_tab("/saved/{save_dinners(shopper, titles)}")
}

fn shown(tab: BrowserTab) -> List<Text> { tab.texts(css(".suggestions p")) }

// Presses an item's button, reads its suggestions, and presses it again.
fn suggested(tab: BrowserTab, name: Str) -> List<Text> {
  tab.click("Sold out? {name}")
  texts = shown(tab)
  tab.click("Sold out? {name}")
  expect shown(tab).is_empty()
  texts
}

const two_sixes =
  "Pack of 12 sold out: Buy 2 × pack of 6 for £3.30, which is £0.45 more and leaves 4."

test "she's told what to buy instead of a sold-out pack, and nothing is ticked or recorded"
    with test_tabs {
  play(() => {
    (_, ann) = with_sample()
    tab = open_new_list(ann, [frittata_title])
    (rows, lines) = (stored_rows(), shown_lines(tab))
    expect shown(tab).is_empty() and tab.count(css(".sold-out")) == lines.size
    for name in ["Eggs", "Potatoes", "Feta"] { tab.click("Sold out? {name}") }
    expect shown(tab) == [
      "1 kg sold out: Buy 1 × 2.5 kg for £1.85, which is £0.75 more and leaves 2.1 kg.",
      two_sixes,
      "200 g sold out: There's no other size.",
    ]

    wait(15s)
    expect tab.count(css(".is-ticked")) == 0 and stored_rows() == rows
    expect shown_lines(tab) == lines and shown_total(tab) == "£10.10"
    potatoes = ann.send(Server.remembered.all()).first_where(it => it.label.name == "potatoes")
    expect potatoes?.spare.amount == 600
  })
}

test "a tick on either device hides the suggestions, and an untick brings back just the button"
    with test_tabs {
  play(() => {
    (_, ann) = with_sample()
    tab = open_new_list(ann, [frittata_title])
    ticking = if each(true, false) { tab } else { ann.open_tab(tab.address(), browser: "phone") }
    tab.click("Sold out? Eggs")
    press_item(ticking, "Feta")
    wait(15s)
    expect shown(tab) == [two_sixes] and tab.attribute("Sold out? Eggs", "aria-expanded") == "true"

    press_item(ticking, "Eggs")
    expect becomes_true(15s, () => not tab.is_visible("Sold out? Eggs")) and shown(tab).is_empty()
    press_item(ticking, "Eggs")
    expect becomes_true(15s, () => tab.is_visible("Sold out? Eggs")) and shown(tab).is_empty()
    expect suggested(tab, "Eggs") == [two_sixes]
  })
}

test "a suggestion counts her confirmed stock, and what's from her cupboard has no button"
    with test_tabs {
  play(() => {
    (_, ann) = with_sample()
    choose_dinners(ann, [frittata_title])
    ann.send(confirming(ann, [("eggs", 3), ("olive oil", 100)]))
    tab = ann.open_tab("/saved/{ann.send(saving(ann))}")
    expect shown_lines(tab).has("Eggs | Need 8, have 3 | 1 × pack of 6 | £1.65")
    expect suggested(tab, "Eggs")
      == ["Pack of 6 sold out: Buy 1 × pack of 12 for £2.85, which is £1.20 more and leaves 7."]
    expect tab.has_text(css(".owned"), "olive oil") and not tab.is_visible("Sold out? Olive oil")
  })
}

test "an item that buys two sizes has a suggestion for each" with test_tabs {
  play(() => {
    (_, ann) = with_sample()
    tab = open_new_list(ann, [frittata_title, fried_rice_title, carbonara_title])
    expect shown_lines(tab).has("Eggs | Need 18 | 1 × pack of 6 + 1 × pack of 12 | £4.50")
    expect suggested(tab, "Eggs") == [
      "Pack of 6 sold out: Buy 2 × pack of 12 for £5.70, which is £1.20 more and leaves 6.",
      "Pack of 12 sold out: Buy 3 × pack of 6 for £4.95, which is £0.45 more and leaves none.",
    ]
  })
}

// An editor adds an ingredient, and a dinner that needs `need` of it, which Ann saves.
fn open_list_of(name: Name, packs: Packs, need: Int) -> BrowserTab {
  (editor, ann) = with_sample()
  id = editor.send(Server.ingredients.add(Ingredient {
    label: Label { name, unit: :items },
    packs,
  }))

  _ = editor.send(Server.recipes.add(Recipe { title: "Supper", uses: [use(id, "{need}")] }))
  open_new_list(ann, ["Supper"])
}

test "no pack of the sold-out size is suggested, and a tie goes to the smaller leftover"
    with test_tabs {
  play(() => {
    packs: Packs = [
      Pack { size: 4, price: 1.00 }, Pack { size: 5, price: 1.00 },
      Pack { size: 7, price: 1.20 }, Pack { size: 7, price: 1.50 },
    ]
    tab = open_list_of("bread rolls", packs, 7)
    expect shown_total(tab) == "£1.20"
    expect suggested(tab, "Bread rolls")
      == ["Pack of 7 sold out: Buy 2 × pack of 4 for £2.00, which is £0.80 more and leaves 1."]
  })
}

test "she's told if a suggestion costs the same as the sold-out pack" with test_tabs {
  play(() => {
    tab = open_list_of("limes", [Pack { size: 2, price: 0.60 }, Pack { size: 3, price: 0.60 }], 2)
    expect suggested(tab, "Limes")
      == ["Pack of 2 sold out: Buy 1 × pack of 3 for £0.60, which costs the same and leaves 1."]
  })
}

test "a suggestion needs no signal, even after she leaves the list and goes Back" with test_tabs {
  play(() => {
    (_, ann) = with_sample()
    tab = open_new_list(ann, ["Chicken fajitas"])
    tab.set_network(:offline)
    if each(false, true) {
      tab.click("Dinners")
      wait(1m)
      tab.back()
      wait(1m)
    }

    tab.click("Sold out? Chicken thighs")
    wait(1m)
    expect shown(tab)
      == ["600 g sold out: Buy 2 × 320 g for £6.20, which is £1.25 more and leaves 140 g."]
    expect not tab.is_visible("There are ticks still to be sent.")
  })
}

test "an editor's later changes don't alter a suggestion" with test_tabs {
  play(() => {
    (editor, ann) = with_sample()
    tab = open_new_list(ann, [frittata_title])
    change_ingredient(editor, "eggs", it => { it.packs = [Pack { size: 8, price: 0.10 }] })
    rename(editor, "eggs", "quail eggs")
    tab.reload()
    expect suggested(tab, "Eggs") == [two_sixes]
  })
}

test "a suggestion and its button fit a phone, move no row when she ticks, and aren't printed"
    with test_tabs {
  play(() => {
    (_, ann) = with_sample()
    tab = open_new_list(ann, [frittata_title, fried_rice_title, carbonara_title])
    tab.resize(each(320, 390), 800)
    heights = tab.bounding_boxes(css(".aisle li")).map(it => it.height)
    press_item(tab, "Potatoes")
    expect tab.bounding_boxes(css(".aisle li")).map(it => it.height) == heights

    button = tab.bounding_box("Sold out? Eggs")
    expect button.width >= 44.0 and button.height >= 44.0
    tab.click("Sold out? Eggs")
    expect shown(tab).size == 2 and not tab.overflows_horizontally(css("html"))

    tab.set_printing(true)
    expect tab.is_visible(css(".line .name", text: "Eggs"))
    expect not tab.is_visible("Sold out? Eggs") and not tab.is_visible(css(".suggestions"))
  })
}

// 14 dinners for 12 need 840 kg, which is cheapest with all six sizes. The answers were worked out
// by a separate program.
test "the largest item gets its six suggestions" with test_tabs {
  set_time_limit(2m)
  play(() => {
    (ann, editor) = (joined("ann"), signed_in("admin"))
    packs: Packs = [
      Pack { size: 1, price: 0.02 }, Pack { size: 11, price: 0.20 }, Pack { size: 97, price: 1.50 },
      Pack { size: 701, price: 8.00 }, Pack { size: 14_190, price: 146.00 },
      Pack { size: 25_000, price: 250.00 },
    ]
    flour =
      editor.send(Server.ingredients.add(Ingredient { label: Label { name: "flour" }, packs }))
    for n in 0..14 {
      feast = Recipe { title: Title("Feast {n}"), serves: 1, uses: [use(flour, "5000")] }
      ann.send(Server.basket.choose(editor.send(Server.recipes.add(feast)), 12))
    }

    tab = ann.open_tab("/saved/{ann.send(saving(ann))}")
    expect shown_total(tab) == "£8,405.72"
    tab.click("Sold out? Flour")
    expect shown(tab).map(it => it.cut_text(" for ").1 else "") == [
      "£8,405.90, which is £0.18 more and leaves 10 g.",
      "£8,405.74, which is £0.02 more and leaves none.",
      "£8,406.00, which is £0.28 more and leaves none.",
      "£8,408.62, which is £2.90 more and leaves none.",
      "£8,422.50, which is £16.78 more and leaves 12 g.",
      "£8,646.00, which is £240.28 more and leaves 14 g.",
    ]
    expect shown(tab)[5].starts_with("25 kg sold out: Buy 4 × 701 g + 59 × 14.19 kg for ")
  })
}
