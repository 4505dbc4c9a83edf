// The first screen, where a shopper picks her dinners.
import icons { Icon }
import text_search
import ../../src/account
import ../../src/basket { Basket }
import ../../src/menu { Card }
import ./basket_panel { BasketPanel, RemovedDinners }
import ./dinner_controls { DinnerControls, chosen_servings }
import ./dish_picture { DishPicture }
import ./layout { Shell }
import ./recipe_text { Facts }

view DinnersScreen(edit search: Text = "", edit vegetarian: Bool = false) at "/" in Shell {
  live me = await Server.account.me()
  live cards = await Server.menu.cards()
  live basket = await Server.basket.current()
  live shown =
    @cards.filter(card => matches(card, @search) and (card.is_vegetarian or not @vegetarian))

  <title>"Dinners"</title>
  <header>
    <hgroup>
      <h1>"What's for dinner?"</h1>
      <p>"Pick a few, and we'll work out the cheapest packs that cover them all."</p>
    </hgroup>
  </header>
  <RemovedDinners basket={@basket}/>
  <div class="with-panel">
    <div class="stack">
      <div class="filters">
        <input
          type="search"
          aria-label="Search"
          placeholder="Search by dish or ingredient"
          value={edit @search}
        />
        <label>
          <input type="checkbox" role="switch" checked={edit @vegetarian}/>"Vegetarian only"
        </label>
      </div>
      if @cards.is_empty() {
        <div class="empty">
          <p>"There are no recipes yet."</p>
          if @me.is_editor {
            <a class="button primary" href="/recipes">"Add some in the kitchen"</a>
          }
        </div>
      } else if @shown.is_empty() {
        <p class="empty">"No dinner matches that."</p>
      }
      <ul class="menu">
        for card in @shown { <RecipeCard card={card} basket={@basket}/> }
      </ul>
    </div>
    <BasketPanel list={@basket.list} class="docked">
      <a class="button primary" href="/cupboard">"Check the cupboard"</a>
    </BasketPanel>
  </div>
}

fn matches(card: Card, search: Str) -> Bool {
  text = "{card.title} {card.ingredients.join(" ")}"
  search.split(' ').all(word => text_search.contains(text, word))
}

view RecipeCard(card: Card, basket: Basket) {
  live is_chosen = chosen_servings(basket, card.id) is not none
  live leftovers = card.ingredients.filter(name => {
    basket.list.lines.any(line => line.label.name == name and line.leftover > 0)
  })

  <li class="recipe-card" class.is-chosen={@is_chosen}>
    <DishPicture dish={card.dish}/>
    <div class="about">
      <h2><a href="/dinners/{card.id}">{card.title}</a></h2>
      <p class="muted">{card.summary}</p>
      if not @is_chosen and not @leftovers.is_empty() {
        <p class="spare"><Icon name={icons.recycle}/>"Uses your leftover {in_brief(@leftovers)}"</p>
      }
      <Facts minutes={card.minutes} is_vegetarian={card.is_vegetarian}/>
      <DinnerControls basket={basket} recipe_id={card.id} title={card.title} serves={card.serves}/>
    </div>
  </li>
}

// Such as "rice, eggs and 2 more".
fn in_brief(names: [Text]) -> Text {
  if names.size <= 2 {
    names.join(" and ")
  } else {
    "{names[..2].join(", ")} and {names.size - 2} more"
  }
}

expect in_brief(["rice", "eggs", "peas", "feta"]) == "rice, eggs and 2 more"
