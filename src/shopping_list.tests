import calls { Seen }
import test_tabs { BrowserTab, css }
import server/scenarios { TestClient }
import ./helpers/accounts { joined }
import ./helpers/kitchen { stocked, with_two_dinners }
import ./helpers/sample_dinners { choose_dinners, save_dinners, with_sample }
import ./helpers/screens { shown_lines, shown_total }
import ./helpers/shopping { reply, saving }
import ./main { play }
import ./menu

with scenarios

test "the list has the packs by aisle, their cost and the leftovers" with test_tabs {
  play(() => {
    tab = with_two_dinners(stocked()).open_tab("/list")
    expect tab.texts(css(".aisle h2")) == ["Dairy and eggs", "Pasta, rice and pulses"]
    expect shown_lines(tab) == [
      "Cheese | Need 120 g | 1 × 200 g | £3.00",
      "Eggs | Need 13 | 1 × pack of 6 + 1 × pack of 12 | £4.10",
      "Rice | Need 600 g | 1 × 1 kg | £2.00",
    ]
    expect shown_total(tab) == "£9.10"
    expect tab.texts(css(".leftovers li")) == ["80 g of cheese", "5 eggs", "400 g of rice"]
    expect tab.is_visible("3 ingredients left to check, which could save up to £9.10.")
  })
}

test "what's in the cupboard comes off the list, and counts toward the leftovers" with test_tabs {
  play(() => {
    ann = with_two_dinners(stocked())
    reply(ann, :exactly(2))    // eggs
    reply(ann, :exactly(150))  // cheese
    reply(ann, :exactly(100))  // rice
    tab = ann.open_tab("/list")
    expect shown_lines(tab) == [
      "Eggs | Need 13, have 2 | 1 × pack of 12 | £2.60",
      "Rice | Need 600 g, have 100 g | 1 × 500 g | £1.20",
    ]
    expect tab.texts(css(".owned li")) == ["120 g of cheese"]
    expect tab.texts(css(".leftovers li")) == ["30 g of cheese", "1 egg"]
    expect shown_total(tab) == "£3.80" and tab.count(css(".notice")) == 0
  })
}

test "an empty basket and a full cupboard each say so" with test_tabs {
  play(() => {
    expect joined("bo").open_tab(each("/list", "/cupboard")).is_visible("Your basket is empty.")
    ann = with_two_dinners(stocked())
    for _ in 0..3 { reply(ann, :yes) }
    tab = ann.open_tab("/list")
    expect tab.is_visible("There's nothing to buy. Your cupboard has it all.")
    expect tab.is_visible("None. These dinners use up everything.")
  })
}

test "the sample's salad for three costs what it does by hand" with test_tabs {
  play(() => {
    (_, ann) = with_sample()
    tab = ann.open_tab("/")
    tab.click("Add Greek salad with chickpeas")
    tab.click("More servings of Greek salad with chickpeas")
    tab.visit("/list")
    expect shown_lines(tab) == [
      "Cherry tomatoes | Need 300 g | 1 × 500 g | £1.70",
      "Cucumbers | Need 1 | 1 × single | £0.89",
      "Lemons | Need 1 | 1 × single | £0.35",
      "Feta | Need 150 g | 1 × 200 g | £1.80",
      "Tins of chickpeas | Need 2 | 2 × single | £1.10",
      "Olive oil | Need 45 ml | 1 × 250 ml | £3.20",
    ]
    expect shown_total(tab) == "£9.04"
  })
}

// A notice about a box quotes its label as it's written, with none of the gaps that styles add.
// `screen` writes a line in the same way.
test "a need of 4 onions and 1 single don't run together as 41" with test_tabs {
  play(() => {
    (_, ann) = with_sample()
    id = save_dinners(ann, ["Chicken fajitas", "Chickpea and spinach curry", "Chilli con carne"])
    onions = ann.open_tab("/saved/{id}")
      .screen()
      .lines()
      .filter(it => it.contains("Onions"))
      .map(it => Text(it))
    expect onions.size == 1
      and onions[0].ends_with("] Onions Need 4 1 × single + 1 × pack of 3 £0.55 [Sold out? Onions]")
  })
}

test "every box's label is written just as it reads on the screen" with test_tabs {
  play(() => {
    (_, ann) = with_sample()
    choose_dinners(ann, ann.send(Server.menu.cards()).map(it => it.title))
    reply(ann, :exactly(1))
    tab = ann.open_tab("/saved/{ann.send(saving(ann))}")
    (labels, written) = (tab.texts(css("label")), tab.screen())
    expect labels.size > 30
    for label in labels { expect written.contains("] {label}") }
  })
}
