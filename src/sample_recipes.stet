// The sample's recipes. Each ingredient goes by its name here, until sample.stet gives it an id.
import ../share/measures { Measure }
import ./catalog { Recipe, Use, Uses }

pub const all: List<Recipe> = [
  Recipe {
    title: "Spaghetti carbonara",
    summary: "Eggs, bacon and plenty of cheese, ready by the time the pasta is.",
    dish: :pasta,
    minutes: 20,
    serves: 4,
    uses: uses_in("400 spaghetti, 200 bacon lardons, 4 eggs, 80 Parmesan, 2 garlic cloves"),
    method: """
      Boil the spaghetti, and keep a mug of its water.
      Fry the lardons until crisp, adding the crushed garlic for the last minute.
      Beat the eggs with the grated Parmesan and lots of black pepper.
      Off the heat, toss it all together with enough pasta water to make a glossy sauce.
      """,
  },
  Recipe {
    title: "Chickpea and spinach curry",
    summary: "Mild and creamy, and made mostly from tins.",
    dish: :curry,
    is_vegetarian: true,
    minutes: 30,
    serves: 4,
    uses: uses_in(
      "2 tins of chickpeas, 400 coconut milk, 1 tins of tomatoes, 200 spinach, 1 onions, 3 garlic cloves, 20 curry powder, 300 basmati rice"
    ),
    method: """
      Soften the chopped onion and garlic, then stir in the curry powder.
      Add the chickpeas, tomatoes and coconut milk, and simmer for 15 minutes while the rice cooks.
      Wilt in the spinach, and serve.
      """,
  },
  Recipe {
    title: "Egg fried rice",
    summary: "Quicker than a takeaway, and good for using up a carrot.",
    dish: :rice,
    is_vegetarian: true,
    minutes: 20,
    serves: 2,
    uses: uses_in(
      "150 basmati rice, 3 eggs, 120 frozen peas, 1 carrots, 1 garlic cloves, 30 soy sauce"
    ),
    method: """
      Boil the rice, and spread it out to steam dry.
      Stir-fry the diced carrot, peas and garlic, then push them aside and scramble the eggs.
      Add the rice and soy sauce, and fry until piping hot.
      """,
  },
  Recipe {
    title: "Red lentil soup",
    summary: "A thick, warming bowl with a squeeze of lemon.",
    dish: :soup,
    is_vegetarian: true,
    minutes: 35,
    serves: 4,
    uses: uses_in("250 red lentils, 3 carrots, 1 onions, 2 stock cubes, 0.5 lemons, 15 olive oil"),
    method: """
      Soften the chopped onion and carrots in the oil.
      Add the lentils, stock cubes and water to cover well, and simmer for 25 minutes.
      Blend, and finish with lemon juice.
      """,
  },
  Recipe {
    title: "Chilli con carne",
    summary: "Smoky beef and beans. It's even better the next day.",
    dish: :stew,
    minutes: 50,
    serves: 4,
    uses: uses_in(
      "500 beef mince, 2 tins of tomatoes, 1 tins of kidney beans, 1 peppers, 1 onions, 2 garlic cloves, 10 smoked paprika, 300 basmati rice"
    ),
    method: """
      Brown the mince, then add the chopped onion, pepper, garlic and paprika.
      Add the tomatoes and drained beans, and simmer for 35 minutes.
      Serve with the rice.
      """,
  },
  Recipe {
    title: "Greek salad with chickpeas",
    summary: "No cooking at all, and filling enough for dinner.",
    dish: :salad,
    is_vegetarian: true,
    minutes: 10,
    serves: 2,
    uses: uses_in(
      "1 tins of chickpeas, 0.5 cucumbers, 200 cherry tomatoes, 100 feta, 0.5 lemons, 30 olive oil"
    ),
    method: """
      Chop the cucumber and tomatoes, and toss with the drained chickpeas.
      Dress with the oil and lemon juice, and crumble the feta on top.
      """,
  },
  Recipe {
    title: "Spinach and feta frittata",
    summary: "One pan, and just as good cold for lunch.",
    dish: :eggs,
    is_vegetarian: true,
    minutes: 25,
    serves: 4,
    uses: uses_in("8 eggs, 400 potatoes, 120 spinach, 100 feta, 1 onions, 15 olive oil"),
    method: """
      Boil the sliced potatoes for 5 minutes.
      Fry them with the onion in the oil, and wilt in the spinach.
      Pour in the beaten eggs, scatter with feta, and finish under the grill.
      """,
  },
  Recipe {
    title: "Lemon salmon traybake",
    summary: "Crisp potatoes, burst tomatoes and one tray to wash.",
    dish: :fish,
    minutes: 40,
    serves: 2,
    uses: uses_in("2 salmon fillets, 500 potatoes, 150 cherry tomatoes, 1 lemons, 20 olive oil"),
    method: """
      Roast the cubed potatoes in the oil at 200°C for 20 minutes.
      Add the salmon, tomatoes and lemon wedges, and roast for 15 more.
      """,
  },
  Recipe {
    title: "Chicken fajitas",
    summary: "Sizzling peppers and chicken, to wrap at the table.",
    dish: :wraps,
    minutes: 25,
    serves: 4,
    uses: uses_in(
      "500 chicken thighs, 8 tortilla wraps, 3 peppers, 2 onions, 8 smoked paprika, 100 Cheddar"
    ),
    method: """
      Slice the chicken, toss it in the paprika, and fry until cooked through.
      Add the sliced peppers and onions, and fry until they char.
      Pile into warm wraps with grated Cheddar.
      """,
  },
  Recipe {
    title: "Cottage pie",
    summary: "Rich mince under a golden, cheesy mash.",
    dish: :beef,
    minutes: 70,
    serves: 6,
    uses: uses_in(
      "750 beef mince, 1200 potatoes, 3 carrots, 2 onions, 200 frozen peas, 2 stock cubes, 50 butter, 100 milk, 80 Cheddar"
    ),
    method: """
      Brown the mince with the diced onions and carrots. Simmer for 20 minutes with the peas, stock cubes and a mug of water.
      Boil the potatoes, and mash them with the butter and milk.
      Spread over the mince, top with Cheddar, and bake at 200°C for 25 minutes.
      """,
  },
  Recipe {
    title: "Garlic chicken and rice",
    summary: "Golden thighs baked on buttery, lemony rice.",
    dish: :chicken,
    minutes: 45,
    serves: 4,
    uses: uses_in(
      "600 chicken thighs, 300 basmati rice, 6 garlic cloves, 1 onions, 1 lemons, 1 stock cubes, 30 butter"
    ),
    method: """
      Brown the chicken in the butter, and lift it out.
      Soften the onion and garlic, then add the rice, the stock cube and twice the rice's volume of water.
      Put the chicken and sliced lemon on top, cover, and bake at 180°C for 30 minutes.
      """,
  },
  Recipe {
    title: "Tortilla pizzas",
    summary: "Thin, crisp and on the table in a quarter of an hour.",
    dish: :pizza,
    is_vegetarian: true,
    minutes: 15,
    serves: 2,
    uses: uses_in(
      "4 tortilla wraps, 0.5 tins of tomatoes, 120 Cheddar, 1 peppers, 1 garlic cloves"
    ),
    method: """
      Mash the tomatoes with the crushed garlic, and spread over the wraps.
      Top with sliced pepper and grated Cheddar, and bake at 220°C for 7 minutes.
      """,
  },
]

fn uses_in(list: Str) -> Uses { Uses(list.split(',').list().map(it => use_in(it.trim()))) }

// Reads an amount and a name, as in "0.5 lemons".
fn use_in(text: Str) -> Use {
  (amount, some(name)) = text.cut(' ') else panic("an amount is followed by a name")
  Use { ingredient_id: name, amount: Measure.read(amount) else panic("that isn't an amount") }
}
