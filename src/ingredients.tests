import test_tabs { css }
import server/scenarios { anonymous }
import ./account { joined, signed_in }
import ./kitchen { eggs, rice }
import ./main { play }

with scenarios

test "the table has each ingredient's aisle and packs, by name" with test_tabs {
  play(() => {
    editor = signed_in("admin")
    tab = editor.open_tab("/ingredients")
    expect tab.has_text(css("main"), "There are no ingredients yet.")
    for ingredient in [rice(), eggs()] { _ = editor.send(Server.ingredients.add(ingredient)) }
    tab.reload()
    expect tab.texts(css("tbody .name")) == ["Eggs", "Rice"]
    expect tab.texts(css("tbody .badge"))
      == ["6 for £1.50", "12 for £2.60", "500 g for £1.20", "1 kg for £2.00"]
    expect tab.has_text(css("tbody"), "Dairy and eggs")
  })
}

test "no two ingredients have the same name" {
  play(() => {
    editor = signed_in("admin")
    _ = editor.send(Server.ingredients.add(eggs()))
    var again = rice()
    again.label.name = " EGGS"
    expect editor.send(Server.ingredients.add(again)) fails e
      and e.message == "There's already an ingredient called eggs."
  })
}

test "only an editor can add an ingredient" {
  play(() => {
    expect joined("ann").send(Server.ingredients.add(eggs())) fails e and e.kind is :forbidden
    expect anonymous().send(Server.ingredients.add(eggs())) fails e and e.kind is :signed_out
  })
}
