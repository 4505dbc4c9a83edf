// Stock that a recent list counts on mustn't be counted again for her next basket.
import test_tabs { BrowserTab, css }
import server/scenarios
import ./account { joined, signed_in }
import ./main { play }
import ./sample { choose_dinners, save_dinners }
import ./shopping_list { shown_lines }

with scenarios

const frittata = "Spinach and feta frittata"
const fried_rice = "Egg fried rice"

// The question, and anything that she's told of her recent lists.
fn asked(tab: BrowserTab) -> List<Text> { tab.texts(css(".question :is(h2, .set-aside)")) }

fn told_of(amount: Str) -> Text {
  "Your recent lists need {amount}. "
    + "Leave out what you still need for dinners that you haven't cooked yet."
}

test "she's asked for the eggs that she has to spare, beyond a saved frittata's" with test_tabs {
  play(() => {
    signed_in("admin").send(Server.sample.load())
    ann = joined("ann")
    _ = save_dinners(ann, [frittata])
    choose_dinners(ann, [fried_rice])
    tab = ann.open_tab("/cupboard")
    expect asked(tab) == ["Do you have at least 6 eggs to spare?", told_of("8 eggs")]
    expect tab.is_visible("A yes saves £1.65") and tab.is_visible("I have none to spare")
    tab.type("Or say how many you have to spare", "4")
    tab.click("Use this")

    expect asked(tab) == ["Do you have at least 300 g of basmati rice?"]
    expect not tab.has_text(css(".question"), "spare") and not tab.has_text(css("main"), "recent")
    tab.visit("/list")
    expect shown_lines(tab).has("Eggs | Need 6, have 4 | 1 × pack of 6 | £1.65")
    expect tab.texts(css(".leftovers li")).has("4 eggs")
  })
}
