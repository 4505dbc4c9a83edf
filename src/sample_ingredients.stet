// The sample's ingredients, at made-up prices.
import ../share/labels { Label, Name, Unit }
import ../share/packs { Pack, PackSize, Packs, Price }
import ./catalog { Aisle, Ingredient }

pub const all: List<Ingredient> = [
  counted("onions", "onion", :produce, [(1, 0.15), (3, 0.40), (8, 0.99)]),
  counted("garlic cloves", "garlic clove", :produce, [(10, 0.25), (40, 0.89)]),
  counted("carrots", "carrot", :produce, [(1, 0.10), (8, 0.65)]),
  counted("peppers", "pepper", :produce, [(1, 0.65), (3, 1.70)]),
  counted("lemons", "lemon", :produce, [(1, 0.35), (4, 1.10)]),
  counted("cucumbers", "cucumber", :produce, [(1, 0.89)]),
  weighed("potatoes", :produce, [(1000, 1.10), (2500, 1.85)]),
  weighed("spinach", :produce, [(120, 1.00), (250, 1.55), (500, 2.40)]),
  weighed("cherry tomatoes", :produce, [(250, 0.95), (500, 1.70)]),
  weighed("chicken thighs", :meat_and_fish, [(320, 3.10), (600, 4.95), (1000, 7.60)]),
  weighed("beef mince", :meat_and_fish, [(250, 2.45), (500, 3.95), (750, 5.50)]),
  weighed("bacon lardons", :meat_and_fish, [(100, 1.35), (200, 2.25)]),
  counted("salmon fillets", "salmon fillet", :meat_and_fish, [(2, 4.50), (4, 8.25)]),
  counted("eggs", "egg", :dairy, [(6, 1.65), (12, 2.85), (15, 3.40)]),
  weighed("Cheddar", :dairy, [(220, 2.25), (400, 3.30)]),
  weighed("Parmesan", :dairy, [(80, 2.10), (200, 3.90)]),
  weighed("feta", :dairy, [(200, 1.80)]),
  weighed("butter", :dairy, [(250, 1.99), (500, 3.75)]),
  poured("milk", :dairy, [(568, 0.85), (1136, 1.20), (2272, 1.65)]),
  counted("tortilla wraps", "tortilla wrap", :bakery, [(8, 1.40)]),
  weighed("spaghetti", :dry_goods, [(500, 0.75), (1000, 1.35)]),
  weighed("basmati rice", :dry_goods, [(500, 1.25), (1000, 1.95), (2000, 3.60)]),
  weighed("red lentils", :dry_goods, [(500, 1.60), (1000, 2.75)]),
  counted("tins of tomatoes", "tin of tomatoes", :tins_and_jars, [(1, 0.47), (4, 1.75)]),
  counted("tins of chickpeas", "tin of chickpeas", :tins_and_jars, [(1, 0.55), (4, 2.00)]),
  counted("tins of kidney beans", "tin of kidney beans", :tins_and_jars, [(1, 0.50)]),
  poured("coconut milk", :tins_and_jars, [(160, 0.85), (400, 1.25)]),
  poured("olive oil", :seasonings, [(250, 3.20), (500, 5.40), (1000, 8.90)]),
  poured("soy sauce", :seasonings, [(150, 0.95), (500, 2.30)]),
  weighed("curry powder", :seasonings, [(80, 1.15)]),
  weighed("smoked paprika", :seasonings, [(48, 1.10)]),
  counted("stock cubes", "stock cube", :seasonings, [(10, 0.90)]),
  weighed("frozen peas", :frozen, [(400, 1.00), (900, 1.55)]),
]

fn counted(name: Name, singular: Name, aisle: Aisle, packs: [(PackSize, Price)]) -> Ingredient {
  ingredient(Label { name, singular, unit: :items }, aisle, packs)
}

fn weighed(name: Name, aisle: Aisle, packs: [(PackSize, Price)]) -> Ingredient {
  ingredient(Label { name, unit: :grams }, aisle, packs)
}

fn poured(name: Name, aisle: Aisle, packs: [(PackSize, Price)]) -> Ingredient {
  ingredient(Label { name, unit: :millilitres }, aisle, packs)
}

fn ingredient(label: Label, aisle: Aisle, packs: [(PackSize, Price)]) -> Ingredient {
  Ingredient { label, aisle, packs: Packs(packs.map(((size, price)) => Pack { size, price })) }
}
