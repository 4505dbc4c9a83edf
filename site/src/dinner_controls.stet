// Putting a dinner in the basket, and choosing its servings.
import icons { Icon }
import ../../share/limits { max_servings }
import ../../src/basket { Basket }
import ../../src/catalog { Servings }

// Returns none if the dinner isn't in the basket.
pub fn chosen_servings(basket: Basket, recipe_id: Str) -> Servings? {
  basket.list.dinners.first_where(it => it.recipe_id == recipe_id)?.servings
}

// She's probably cooking for the same people as in the last dinner that she picked.
pub fn likely_servings(basket: Basket, recipe_serves: Servings) -> Servings {
  basket.list.dinners.last()?.servings else recipe_serves
}

pub view DinnerControls(basket: Basket, recipe_id: Text, title: Str, serves: Servings) {
  live likely = likely_servings(basket, serves)

  <div class="dinner-controls" tabindex="-1">
    if chosen_servings(basket, recipe_id) is some(servings) {
      <ServingsStepper recipe_id={recipe_id} title={title} saved={servings}/>
      <button
        class="ghost icon"
        aria-label="Take out {title}"
        on.click={await Server.basket.take_out(recipe_id)}
      >
        <Icon name={icons.trash_2}/>
      </button>
    } else {
      <button
        class="add"
        aria-label="Add {title}"
        on.click={await Server.basket.choose(recipe_id, @likely)}
      >
        <Icon name={icons.plus}/>"Add for {@likely}"
      </button>
    }
  </div>
}

// A press shows at once, so that quick ones add up. It goes back if it can't be saved.
view ServingsStepper(recipe_id: Text, title: Str, saved: Servings) {
  live servings = Server.basket.choose.pending_for(recipe_id)?.servings else saved

  fn step(by: Int) {
    if Servings.of(@servings + by) is some(next) { Server.basket.choose(recipe_id, next) }
  }

  <div class="stepper">
    <button
      class="icon"
      aria-label="Fewer servings of {title}"
      disabled={@servings == 1}
      on.click={step(-1)}
    >
      <Icon name={icons.minus}/>
    </button>
    <output>{@servings.with_noun("serving", "servings")}</output>
    <button
      class="icon"
      aria-label="More servings of {title}"
      disabled={@servings == max_servings}
      on.click={step(1)}
    >
      <Icon name={icons.plus}/>
    </button>
  </div>
}
