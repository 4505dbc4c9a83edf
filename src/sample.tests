import test_tabs { css }
import server/scenarios { TestClient }
import ./helpers/accounts { joined, signed_in }
import ./helpers/sample_dinners { frittata_title }
import ./helpers/screens { shown_lines, shown_total }
import ./main { play }

with scenarios

test "an editor loads the sample, once, and a shopper can't" with test_tabs {
  play(() => {
    expect joined("ann").send(Server.sample.load()) fails e and e.kind is :forbidden
    editor = signed_in("admin")
    tab = editor.open_tab("/recipes")
    tab.click("Load 12 sample dinners")
    expect tab.count(css("tbody .name")) == 12
    expect editor.send(Server.sample.load()) fails e
      and e.message.contains("while there are no ingredients")
  })
}

test "the example in README.md goes as it's shown" with test_tabs {
  play(() => {
    tab = signed_in("admin").open_tab("/")
    for step in ["Kitchen", "Load 12 sample dinners", "Dinners", "Add {frittata_title}"] {
      tab.click(step)
    }

    expect shown_total(tab) == "£10.10"
    tab.click("Check the cupboard")
    expect tab.is_visible("Do you have at least 15 ml of olive oil?")
      and tab.is_visible("A yes saves £3.20")
    tab.click("Yes")
    expect shown_total(tab) == "£6.90"

    tab.click("List")
    expect shown_lines(tab) == [
      "Onions | Need 1 | 1 × single | £0.15",
      "Potatoes | Need 400 g | 1 × 1 kg | £1.10",
      "Spinach | Need 120 g | 1 × 120 g | £1.00",
      "Eggs | Need 8 | 1 × pack of 12 | £2.85",
      "Feta | Need 100 g | 1 × 200 g | £1.80",
    ]
    leftovers = tab.texts(css(".leftovers li"))
    expect leftovers == ["4 eggs", "100 g of feta", "600 g of potatoes"]

    tab.click("Save as final")
    tab.click("Save")
    expect tab.is_visible("5 of 5 left to find, for £6.90")
    tab.click("Cupboard")
    expect tab.texts(css(".remembered .name")).sorted() == leftovers.sorted()
  })
}
