// The sample that an editor can load, for scenes that need real recipes and prices.
import server/scenarios { TestClient }
import ../basket
import ../menu
import ../sample
import ./accounts { joined, signed_in }
import ./shopping { saving }

pub const carbonara_title = "Spaghetti carbonara"
pub const fried_rice_title = "Egg fried rice"
pub const frittata_title = "Spinach and feta frittata"

// An editor who has loaded the sample, and Ann.
pub fn with_sample() -> (TestClient, TestClient) {
  editor = signed_in("admin")
  editor.send(Server.sample.load())
  (editor, joined("ann"))
}

fn recipe_id(shopper: TestClient, title: Str) -> Text {
  shopper.send(Server.menu.cards()).first_where(it => it.title == title)?.id
    else panic("that isn't in the sample")
}

// Puts the sample's dinners that have these titles in her basket, each for 4.
pub fn choose_dinners(shopper: TestClient, titles: [Str]) {
  for title in titles {
    shopper.send(Server.basket.choose(recipe_id(shopper, title), 4))
  }
}

// Takes one dinner out of her basket without saving it, and then chooses another.
pub fn swap_dinner(shopper: TestClient, title: Str, new_title: Str) {
  shopper.send(Server.basket.take_out(recipe_id(shopper, title)))
  choose_dinners(shopper, [new_title])
}

// Returns the list's id.
pub fn save_dinners(shopper: TestClient, titles: [Str]) -> Text {
  choose_dinners(shopper, titles)
  shopper.send(saving(shopper))
}
