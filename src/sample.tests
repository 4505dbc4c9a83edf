import test_tabs { css }
import server/scenarios { TestClient }
import ./basket
import ./helpers/accounts { joined, signed_in }
import ./main { play }
import ./menu
import ./saved_lists { saving }

with scenarios

// Puts the sample's dinners that have these titles in her basket, each for 4.
pub fn choose_dinners(shopper: TestClient, titles: [Str]) {
  cards = shopper.send(Server.menu.cards())
  for title in titles {
    card = cards.first_where(it => it.title == title) else panic("that isn't in the sample")
    shopper.send(Server.basket.choose(card.id, 4))
  }
}

// Returns the list's id.
pub fn save_dinners(shopper: TestClient, titles: [Str]) -> Text {
  choose_dinners(shopper, titles)
  shopper.send(saving(shopper))
}

test "an editor loads the sample, once, and a shopper can't" with test_tabs {
  play(() => {
    expect joined("ann").send(Server.sample.load()) fails e and e.kind is :forbidden
    editor = signed_in("admin")
    tab = editor.open_tab("/recipes")
    tab.click("Load 12 sample dinners")
    expect tab.count(css("tbody .name")) == 12
    expect editor.send(Server.sample.load()) fails e
      and e.message.contains("while there are no ingredients")
  })
}
