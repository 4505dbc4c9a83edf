// No scene can save a list without its packs, as earlier releases did, so a fake server sends one.
import test_server { TestRequest, TestResponse, text_response }
import test_tabs { css, open_tab }

const old_list = """
  \{"saved_at": "2027-01-02T09:00:00Z", "meals": [], "ticks": [], "press_count": 0,
    "are_packs_todays": true,
    "packs": \{"eggs": [\{"size": 6, "price": 1.00}, \{"size": 12, "price": 2.85}]},
    "list": \{"dinners": [], "total": 3.95, "lines": [
      \{"ingredient_id": "eggs", "label": \{"name": "eggs", "unit": "items"}, "aisle": "dairy",
        "need": 8, "stock": \{}, "cost": 2.85, "leftover": 4,
        "purchases": [\{"pack": \{"size": 12, "price": 2.85}, "count": 1}]},
      \{"ingredient_id": "rice", "label": \{"name": "rice"}, "aisle": "dry_goods",
        "need": 400, "stock": \{}, "cost": 1.10, "leftover": 100,
        "purchases": [\{"pack": \{"size": 500, "price": 1.10}, "count": 1}]}]}}
  """

fn json_response(body: Str) -> TestResponse {
  var response = text_response(200, body)
  response.headers.push(("content-type", "application/json"))
  response
}

type WithOldList {}

WithOldList is Server {
  fn handle(edit self, request: TestRequest) -> TestResponse? {
    if request.path.contains("/saved_lists/one") { return json_response(old_list) }
    if request.path.contains("/account/me") {
      return json_response(`{"name": "Ann", "is_editor": false, "is_admin": false}`)
    }

    none
  }
}

test "an old list's suggestions say that they go by today's packs, or that those aren't known"
    with test_tabs, Server = WithOldList {} {
  tab = open_tab("/saved/1")
  tab.click("Sold out? Eggs")
  tab.click("Sold out? Rice")
  expect tab.texts(css(".suggestions p")) == [
    "Pack of 12 sold out: Buy 2 × pack of 6 for £2.00, which is £0.85 less and leaves 4.",
    "This goes by today's packs and prices.",
    "This has been renamed or removed since you saved the list, so we don't know its other sizes.",
  ]
}
