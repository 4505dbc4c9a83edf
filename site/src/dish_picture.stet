// A recipe's picture: a plate on a checked tablecloth, in a color that suits the dish.
import icons { Icon }
import ../../src/catalog { Dish }

pub view DishPicture(dish: Dish, ...span) {
  live look = look_of(dish)

  <span class="dish" style.color={@look.1} aria-hidden="true" ...>
    <span class="plate"><Icon name={@look.0}/></span>
  </span>
}

table look_of(dish: Dish) -> (icons.Drawing, Literal) {
  :pasta   => (icons.wheat, "#c2731b")
  :curry   => (icons.flame, "#cf5a1c")
  :rice    => (icons.sprout, "#6c8a24")
  :soup    => (icons.soup, "#c4452f")
  :stew    => (icons.cooking_pot, "#9a4632")
  :salad   => (icons.salad, "#38904b")
  :eggs    => (icons.egg_fried, "#b98a0a")
  :fish    => (icons.fish, "#2f7fa8")
  :chicken => (icons.drumstick, "#b5652a")
  :beef    => (icons.beef, "#96495f")
  :wraps   => (icons.sandwich, "#23897c")
  :pizza   => (icons.pizza, "#c23b45")
}
