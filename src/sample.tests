import test_tabs { css }
import server/scenarios { TestClient }
import ./helpers/accounts { joined, signed_in }
import ./main { play }

with scenarios

test "an editor loads the sample, once, and a shopper can't" with test_tabs {
  play(() => {
    expect joined("ann").send(Server.sample.load()) fails e and e.kind is :forbidden
    editor = signed_in("admin")
    tab = editor.open_tab("/recipes")
    tab.click("Load 12 sample dinners")
    expect tab.count(css("tbody .name")) == 12
    expect editor.send(Server.sample.load()) fails e
      and e.message.contains("while there are no ingredients")
  })
}
