// The summary of a basket that stands beside each step of filling it.
import icons { Icon }
import ../../src/basket { Basket }
import ../../src/shopping_list { ListedDinner, ShoppingList }
import ./dish_picture { DishPicture }
import ./money { money }

// `children` has the buttons that lead on.
pub view BasketPanel(list: ShoppingList, children: view(), title: Str = "Your basket", ...aside) {
  live servings: Int = list.dinners.sum(it => Int(it.servings))

  <aside class="panel" aria-label={title} ...>
    <h2>{title}</h2>
    if list.dinners.is_empty() {
      <p class="muted">"Add a dinner, and its cost will show here."</p>
    } else {
      <ul class="chosen">
        for dinner in list.dinners { <ChosenDinner dinner={dinner}/> }
      </ul>
      <p class="total">
        <strong>{money(list.total)}</strong>
        <small>"{money(list.total.div(@servings, :half_up))} a serving"</small>
      </p>
      children()
    }
  </aside>
}

view ChosenDinner(dinner: ListedDinner) {
  <li>
    <DishPicture dish={dinner.dish}/>
    <span>{dinner.title}</span>
    <small>"for {dinner.servings}"</small>
  </li>
}

pub view RemovedDinners(basket: Basket) {
  for dinner in basket.removed {
    <div class="alert warning notice" role="status">
      <p>"{dinner.title} is no longer on the menu, so your list has nothing for it."</p>
      <button
        aria-label="Take out {dinner.title}"
        on.click={await Server.basket.take_out(dinner.recipe_id)}
      >
        "Take it out"
      </button>
    </div>
  }
}

pub view NoDinners() {
  <div class="empty">
    <Icon name={icons.shopping_basket}/>
    <p>"Your basket is empty."</p>
    <a class="button primary" href="/">"Pick some dinners"</a>
  </div>
}
