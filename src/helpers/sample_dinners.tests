// The sample that an editor can load, for scenes that need real recipes and prices.
import server/scenarios { TestClient }
import ../basket
import ../menu
import ../sample
import ./accounts { joined, signed_in }
import ./shopping { saving }

pub const carbonara_title = "Spaghetti carbonara"
pub const fried_rice_title = "Egg fried rice"
pub const frittata_title = "Spinach and feta frittata"

// An editor who has loaded the sample, and Ann.
pub fn with_sample() -> (TestClient, TestClient) {
  editor = signed_in("admin")
  editor.send(Server.sample.load())
  (editor, joined("ann"))
}

// Puts the sample's dinners that have these titles in her basket, each for 4.
pub fn choose_dinners(shopper: TestClient, titles: [Str]) {
  cards = shopper.send(Server.menu.cards())
  for title in titles {
    card = cards.first_where(it => it.title == title) else panic("that isn't in the sample")
    shopper.send(Server.basket.choose(card.id, 4))
  }
}

// Returns the list's id.
pub fn save_dinners(shopper: TestClient, titles: [Str]) -> Text {
  choose_dinners(shopper, titles)
  shopper.send(saving(shopper))
}
