import test_tabs { css }
import server/scenarios { anonymous }
import ./helpers/accounts { joined }
import ./helpers/kitchen { stocked }
import ./main { play }

with scenarios

test "a shopper finds dinners by title, by ingredient and by diet" with test_tabs {
  play(() => {
    tab = joined("ann").open_tab("/")
    expect tab.has_text(css("main"), "There are no recipes yet.")
    _ = stocked()
    tab.reload()
    titles = css(".menu h2")
    expect tab.texts(titles) == ["Egg fried rice", "Omelette"]
    tab.type("Search", "CHEESE eggs")
    expect tab.texts(titles) == ["Omelette"]
    tab.type("Search", "fried")
    expect tab.texts(titles) == ["Egg fried rice"]
    tab.click("Vegetarian only")
    expect tab.is_visible("No dinner matches that.")
    tab.type("Search", "")
    expect tab.texts(titles) == ["Omelette"]
  })
}

test "a recipe's screen has its amounts and its steps" with test_tabs {
  play(() => {
    _ = stocked()
    tab = joined("ann").open_tab("/")
    tab.click("Omelette")
    expect tab.texts(css(".amounts li")) == ["5 eggs", "60 g cheese"]
    expect tab.texts(css(".method li")) == ["Beat the eggs.", "Fry them, and add the cheese."]
    expect tab.texts(css("main .badge")) == ["10 min", "Vegetarian"]
    tab.visit("/dinners/no-such-thing")
    expect tab.is_visible("That recipe has been removed.")
  })
}

test "a visitor can't read the recipes" {
  play(() => {
    expect anonymous().send(Server.menu.cards()) fails e and e.kind is :signed_out
  })
}

test "only an editor is offered the kitchen, and a shopper who goes there is refused"
    with test_tabs {
  play(() => {
    expect stocked().editor.open_tab("/").is_visible("Kitchen")
    tab = joined("ann").open_tab("/", browser: "ann's")
    expect not tab.is_visible("Kitchen")
    tab.visit(each("/recipes", "/recipes/new", "/ingredients", "/people"))
    expect tab.is_visible("Back to the dinners")
  })
}
