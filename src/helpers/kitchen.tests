// A small catalog for the tests, with prices that are easy to add up by hand.
import calls { Edit, Seen }
import server/scenarios { TestClient }
import ../../share/labels { Label, Name }
import ../../share/measures { Measure }
import ../../share/packs { Pack }
import ../basket
import ../catalog { Ingredient, Recipe, Use }
import ../ingredients
import ../recipes
import ./accounts { joined, signed_in }

pub fn eggs() -> Ingredient {
  Ingredient {
    label: Label { name: "eggs", singular: "egg", unit: :items },
    aisle: :dairy,
    packs: [Pack { size: 6, price: 1.50 }, Pack { size: 12, price: 2.60 }],
  }
}

pub fn rice() -> Ingredient {
  Ingredient {
    label: Label { name: "rice" },
    aisle: :dry_goods,
    packs: [Pack { size: 500, price: 1.20 }, Pack { size: 1000, price: 2.00 }],
  }
}

pub fn cheese() -> Ingredient {
  Ingredient {
    label: Label { name: "cheese" },
    aisle: :dairy,
    packs: [Pack { size: 200, price: 3.00 }],
  }
}

pub fn use(ingredient_id: Str, amount: Str) -> Use {
  Use { ingredient_id, amount: Measure.read(amount) else panic("that isn't a measure") }
}

pub fn omelette(eggs_id: Str = "eggs", cheese_id: Str = "cheese") -> Recipe {
  Recipe {
    title: "Omelette",
    dish: :eggs,
    is_vegetarian: true,
    minutes: 10,
    serves: 2,
    uses: [use(eggs_id, "5"), use(cheese_id, "60")],
    method: "Beat the eggs.\n\nFry them, and add the cheese.",
  }
}

pub fn fried_rice(eggs_id: Str = "eggs", rice_id: Str = "rice") -> Recipe {
  Recipe {
    title: "Egg fried rice",
    dish: :rice,
    serves: 4,
    uses: [use(rice_id, "600"), use(eggs_id, "3")],
  }
}

// An editor, and the ids of what they've entered.
pub data Kitchen {
  editor: TestClient,
  eggs_id: Text,
  rice_id: Text,
  cheese_id: Text,
  fried_rice_id: Text,
  omelette_id: Text,
}

pub fn stocked() -> Kitchen {
  editor = signed_in("admin")
  eggs_id = editor.send(Server.ingredients.add(eggs()))
  rice_id = editor.send(Server.ingredients.add(rice()))
  cheese_id = editor.send(Server.ingredients.add(cheese()))
  Kitchen {
    editor,
    eggs_id,
    rice_id,
    cheese_id,
    fried_rice_id: editor.send(Server.recipes.add(fried_rice(eggs_id, rice_id))),
    omelette_id: editor.send(Server.recipes.add(omelette(eggs_id, cheese_id))),
  }
}

// She needs 13 eggs (£4.10), 120 g of cheese (£3.00) and 600 g of rice (£2.00).
pub fn with_two_dinners(kitchen: Kitchen, name: Str = "ann") -> TestClient {
  shopper = joined(name)
  shopper.send(Server.basket.choose(kitchen.fried_rice_id, 4))
  shopper.send(Server.basket.choose(kitchen.omelette_id, 4))
  shopper
}

// A box of 6 drops to £1.00, so 13 eggs are cheapest as three of those.
pub fn eggs_on_offer() -> Ingredient {
  var cheaper = eggs()
  cheaper.packs[0].price = 1.00
  cheaper
}

pub fn Kitchen.put_eggs_on_offer(self) {
  _ = @editor.send(Server.ingredients.update(@eggs_id, Edit.of(eggs(), eggs_on_offer())))
}

pub fn Kitchen.remove_recipe(self, id: Text) {
  @editor.send(Server.recipes.remove(Seen.of(@editor.send(Server.recipes.one(id)))))
}

pub fn change_ingredient(editor: TestClient, name: Str, change: fn(edit Ingredient)) {
  listed = editor.send(Server.ingredients.list())
      .first_where(it => it.ingredient.label.name == name)
    else panic("there's no such ingredient")
  var changed = copy listed.ingredient
  change(edit changed)
  _ = editor.send(Server.ingredients.update(listed.id, Edit.of(listed.ingredient, changed)))
}

pub fn rename(editor: TestClient, name: Str, new_name: Str) {
  change_ingredient(editor, name, it => { it.label.name = Name(new_name) })
}
