import test_tabs { css }
import server/scenarios { anonymous }
import ../share/labels { Label, Name }
import ../share/packs { Pack }
import ./catalog { Aisle }
import ./helpers/accounts { invited, joined, signed_in }
import ./helpers/kitchen { eggs, rice }
import ./helpers/sample_dinners { with_sample }
import ./main { play }

with scenarios

test "the Ingredients table has each one's aisle and packs, by name" with test_tabs {
  play(() => {
    editor = signed_in("admin")
    tab = editor.open_tab("/ingredients")
    expect tab.has_text(css("main"), "There are no ingredients yet.")
    for ingredient in [rice(), eggs()] { _ = editor.send(Server.ingredients.add(ingredient)) }
    tab.reload()
    expect tab.texts(css("tbody .name")) == ["Eggs", "Rice"]
    expect tab.texts(css("tbody .badge"))
      == ["6 for £1.50", "12 for £2.60", "500 g for £1.20", "1 kg for £2.00"]
    expect tab.has_text(css("tbody"), "Dairy and eggs")
  })
}

test "no two ingredients have the same name" {
  play(() => {
    editor = signed_in("admin")
    _ = editor.send(Server.ingredients.add(eggs()))
    var again = rice()
    again.label.name = " EGGS"
    expect editor.send(Server.ingredients.add(again)) fails e
      and e.message == "There's already an ingredient called eggs."
  })
}

fn named(name: Str) -> Ingredient { Ingredient { ..rice(), label: Label { name: Name(name) } } }

test "a name is refused if it differs from another only in spaces, or in what can't be seen"
    with test_tabs {
  play(() => {
    (editor, _) = with_sample()
    (name, refusal) = each(
      ("eggs\u{200B}", "There's already an ingredient called eggs."),
      ("olive  oil", "There's already an ingredient called olive oil."),
      ("Olive\u{A0}oil", "There's already an ingredient called olive oil."),
      ("\u{200B}", "Enter a name of up to 60 characters."),
    )

    expect editor.send(Server.ingredients.add(named(name))) fails e and e.message == refusal
    tab = editor.open_tab("/ingredients")
    tab.click("Butter")
    tab.type("Name", name)
    tab.click("Save")
    expect tab.texts(css(".field-error")) == [refusal]

    for fine in ["olive oil spray", "crème fraîche"] {
      _ = editor.send(Server.ingredients.add(named(fine)))
    }
  })
}

test "an ingredient's name for one can't be invisible" {
  play(() => {
    var ingredient = eggs()
    ingredient.label.singular = "\u{200B}"
    expect signed_in("admin").send(Server.ingredients.add(ingredient)) fails e
      and e.field == "label.singular"
  })
}

test "only an editor can add an ingredient" {
  play(() => {
    expect joined("ann").send(Server.ingredients.add(eggs())) fails e and e.kind is :forbidden
    expect anonymous().send(Server.ingredients.add(eggs())) fails e and e.kind is :signed_out
  })
}

test "an editor adds an ingredient, changes its packs, and removes it" with test_tabs {
  play(() => {
    tab = signed_in("admin").open_tab("/ingredients")
    tab.click("New ingredient")
    tab.type("Name", "milk")
    tab.type("Unit", "millilitres")
    tab.type("Size of pack 1", "568")
    tab.type("Price of pack 1", "0.85")
    tab.click("Add a pack size")
    tab.type("Size of pack 2", "2272")
    tab.type("Price of pack 2", "1.65")
    tab.click("Save")
    expect tab.texts(css("tbody .badge")) == ["568 ml for £0.85", "2.272 l for £1.65"]

    tab.click("Milk")
    expect tab.is_disabled("Unit")
    tab.click("Remove pack 1")
    tab.type("Price of pack 1", "1.7")
    tab.click("Save")
    expect tab.texts(css("tbody .badge")) == ["2.272 l for £1.70"]

    tab.click("Milk")
    tab.click("Remove ingredient")
    tab.click("Remove")
    expect tab.has_text(css("main"), "There are no ingredients yet.")
  })
}

test "a double click on a pack's Remove takes only that pack" with test_tabs {
  play(() => {
    editor = signed_in("admin")
    var three_sizes = eggs()
    three_sizes.packs.push(Pack { size: 15, price: 3.00 })
    tab = editor.open_tab("/ingredients/{editor.send(Server.ingredients.add(three_sizes))}")
    tab.double_click("Remove pack 1")
    tab.click("Save")
    expect tab.texts(css("tbody .badge")) == ["12 for £2.60", "15 for £3.00"]
  })
}

test "a pack that's empty or free is refused, and what was typed stays" with test_tabs {
  play(() => {
    tab = signed_in("admin").open_tab("/ingredients/new")
    tab.type("Name", "salt")
    tab.type("Size of pack 1", "0")
    tab.type("Price of pack 1", "0")
    tab.click("Save")
    expect tab.texts(css(".field-error"))
      == ["Enter a whole number from 1 to 25,000.", "Enter a price from 0.01 to 999.99."]
    expect tab.value("Name") == "salt" and tab.is_disabled("Remove pack 1")
  })
}

test "an editor says that an ingredient keeps for 1 to 365 whole days, or leaves it empty"
    with test_tabs {
  play(() => {
    editor = signed_in("admin")
    id = editor.send(Server.ingredients.add(eggs()))
    tab = editor.open_tab("/ingredients/{id}")
    expect tab.value("Keeps for") == ""
    for days in ["0", "366"] {
      tab.type("Keeps for", days)
      tab.click("Save")
      expect tab.texts(css(".field-error")) == ["Enter a whole number of days from 1 to 365."]
    }

    tab.type("Keeps for", "1.5")
    tab.click("Save")
    expect tab.texts(css(".field-error")) == ["Enter a whole number."]

    tab.type("Keeps for", "21")
    tab.click("Save")
    expect editor.send(Server.ingredients.one(id)).ingredient.shelf_life() == 504h

    tab.click("Eggs")
    tab.type("Keeps for", "")
    tab.click("Save")
    expect editor.send(Server.ingredients.one(id)).ingredient == eggs()
  })
}

test "if the editor doesn't say how long an ingredient keeps, that goes by its aisle" {
  expect Aisle.all.map(aisle => Ingredient { ..eggs(), aisle }.shelf_life())
    == [10, 3, 10, 10, 180, 180, 180, 180, 180].map(days => 24h * days)
}

test "an ingredient can't change its unit, or take another's name" {
  play(() => {
    editor = signed_in("admin")
    (id, _) =
      (editor.send(Server.ingredients.add(eggs())), editor.send(Server.ingredients.add(rice())))
    var weighed = eggs(), renamed = eggs()
    weighed.label.unit = :grams
    renamed.label.name = "Rice"
    expect editor.send(Server.ingredients.update(id, Edit.of(eggs(), weighed))) fails e
      and e.message.starts_with("An ingredient's unit can't change")
    expect editor.send(Server.ingredients.update(id, Edit.of(eggs(), renamed))) fails e
      and e.message == "There's already an ingredient called rice."
  })
}

test "an editor whose screen is behind can't overwrite or remove another's change" {
  play(() => {
    (ann, (bo, _)) = (signed_in("admin"), invited("bo", :editor))
    id = ann.send(Server.ingredients.add(eggs()))
    seen = bo.send(Server.ingredients.one(id))
    var dearer = eggs()
    dearer.packs[0].price = 1.75
    _ = ann.send(Server.ingredients.update(id, Edit.of(eggs(), dearer)))

    late_change = Edit.of(eggs(), Ingredient { ..eggs(), aisle: :other })
    expect bo.send(Server.ingredients.update(id, late_change)) fails e
      and e.code == "changed_elsewhere"
    expect bo.send(Server.ingredients.remove(Seen.of(seen))) fails e
      and e.code == "changed_elsewhere"
    expect bo.send(Server.ingredients.one(id)).ingredient == dearer
  })
}

// ## Any names, against a model

// `reads_as` is what a person sees of it, in small letters.
table Piece          | typed: Str | reads_as: Str {
  small_o            | "o"        | "o"
  capital_o          | "O"        | "o"
  accented           | "Ö"        | "ö"
  space              | " "        | " "
  tab                | "\t"       | " "
  no_break_space     | "\u{A0}"   | " "
  narrow_space       | "\u{202F}" | " "
  wide_space         | "\u{3000}" | " "
  zero_width_space   | "\u{200B}" | ""
  zero_width_nonjoin | "\u{200C}" | ""
  zero_width_joiner  | "\u{200D}" | ""
  word_joiner        | "\u{2060}" | ""
  byte_order_mark    | "\u{FEFF}" | ""
}

data Attempt { pieces: [Piece; 6], is_rename: Bool }
type Attempts = [Attempt; 24]

test "a name is taken just if it has words to read, and no other ingredient has those" (
  attempts: Attempts,
) {
  play(() => {
    editor = signed_in("admin")
    var renamed = rice()
    renamed_id = editor.send(Server.ingredients.add(renamed))
    var renamed_words = "rice", added_words = List<Text>()
    for attempt in attempts {
      // The page doesn't send what isn't a Name.
      name = Name.of(attempt.pieces.map(it => it.typed).join("")) else continue
      words = attempt.pieces.map(it => it.reads_as).join("").words().list().join(" ")
      is_free = not words.is_empty() and not added_words.has(words)
      if attempt.is_rename {
        renaming = Server.ingredients.update(renamed_id, Edit.of(renamed, named(name)))
        expect editor.post_call(renaming).status() == if is_free { 200 } else { 400 }
        if is_free {
          renamed = named(name)
          renamed_words = words
        }
      } else {
        is_new = is_free and words != renamed_words
        adding = Server.ingredients.add(named(name))
        expect editor.post_call(adding).status() == if is_new { 200 } else { 400 }
        if is_new { added_words.push(words) }
      }
    }
  })
}
