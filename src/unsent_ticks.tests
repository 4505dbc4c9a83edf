// Her ticks outlast a poor signal in the shop.
import test_server
import test_tabs { BrowserTab, css, in_row, role }
import server/scenarios { TestClient, becomes_true, wait }
import ./account { joined, signed_in }
import ./basket { with_two_dinners }
import ./catalog { Pounds }
import ./kitchen { stocked }
import ./main { play }
import ./sample { save_dinners }
import ./saved_lists { saving }

with scenarios

const still_to_send = "There are ticks still to be sent."

// Her list is open on both devices, which each have a session of their own.
data Trip { ann: TestClient, id: Text, phone: BrowserTab, laptop: BrowserTab }

fn Trip.new() -> Trip {
  signed_in("admin").send(Server.sample.load())
  ann = joined("ann")
  id = save_dinners(ann, ["Chicken fajitas", "Chickpea and spinach curry", "Chilli con carne"])
  phone = signed_in("ann").open_tab("/saved/{id}", browser: "phone")
  Trip { ann, id, phone, laptop: ann.open_tab("/saved/{id}") }
}

fn press(tab: BrowserTab, name: Str) { tab.click(css(".line .name", text: name)) }

fn ticked(tab: BrowserTab) -> List<Text> { tab.texts(css(".is-ticked .name")) }

test "ticks outlast 20 minutes with no signal, and then reach her laptop" with test_tabs {
  play(() => {
    Trip { phone, laptop, .. } = Trip()
    expect phone.is_visible("15 of 15 left to find, for £25.71")
    phone.set_network(:offline)
    press(phone, "Onions")
    press(phone, "Peppers")
    wait(20m)
    expect ticked(phone) == ["Onions", "Peppers"]
    expect phone.is_visible("13 of 15 left to find, for £22.81") and phone.is_visible(still_to_send)
    expect phone.attribute(css("progress"), "value") == "2"
    expect phone.count(role(:alert)) == 0

    phone.set_network(:ok)
    expect becomes_true(15s, () => not phone.is_visible(still_to_send))
    expect becomes_true(15s, () => ticked(laptop) == ["Onions", "Peppers"])
    expect ticked(phone) == ["Onions", "Peppers"]
  })
}

// ## Any trip to the shop, against a model

table Item | title: Str | price: Pounds {
  cheese   | "Cheese"   | 3.00
  eggs     | "Eggs"     | 4.10
  rice     | "Rice"     | 2.00
}

// With `one_way`, the phone hears from the server, but no tick gets through to it.
type Signal = good | gone | one_way

type Step = on_phone(Item) | on_laptop(Item) | signal(Signal) | reload | detour | linger
type Steps = [Step; 12]

// `heard` is what the server had when the phone last heard from it.
data Model {
  signal: Signal,
  on_server: List<Item> = [],
  heard: List<Item> = [],
  unsent: List<(Item, Bool)> = [],
  has_page: Bool = true,
}

fn after_presses(items: [Item], presses: [(Item, Bool)]) -> List<Item> {
  Item.all.filter(item => presses.last_where(it => it.0 == item)?.1 else items.has(item))
}

fn Model.on_phone(self) -> List<Item> { after_presses(@heard, @unsent) }

fn Model.catch_up(edit self) {
  if @signal is :gone { return }
  if @signal is :good {
    @on_server = after_presses(@on_server, @unsent)
    @unsent.clear()
  }

  @heard = @on_server
  @has_page = true
}

fn set_signal(phone: BrowserTab, signal: Signal) {
  phone.set_network(:ok)
  match signal {
    :good => {}
    :gone => phone.set_network(:offline)
    :one_way => phone.set_network(:lost_request(test_server.every_time), optional: true)
  }
}

fn expect_list(tab: BrowserTab, items: [Item], has_unsent: Bool) {
  left = Item.all.filter(item => not items.has(item))
  summary = "{left.size} of 3 left to find, for £{left.sum(it => it.price)}"
  expect ticked(tab) == items.map(it => Text(it.title))
  expect Item.all.all(
    item => tab.is_checked(in_row(item.title, role(:checkbox))) == items.has(item)
  )
  expect tab.is_visible(if left.is_empty() { "That's everything." } else { summary })
  expect tab.attribute(css("progress"), "value") == "{items.size}"
  expect tab.is_visible(still_to_send) == has_unsent
  expect_no_notice(tab)
}

// Stet's own notice that the page is behind isn't about a tick.
fn expect_no_notice(tab: BrowserTab) {
  notices = tab.screen().lines().filter(line => line.contains("[Dismiss]"))
  expect notices.all(it => it.starts_with("This page couldn't be brought up to date."))
  expect tab.browser_messages().is_empty()
}

test "each device shows what she has pressed, and the last press to reach the server stands" (
  first_signal: Signal,
  steps: Steps,
) with test_tabs {
  set_time_limit(5m)
  play(() => {
    ann = with_two_dinners(stocked())
    address = "/saved/{ann.send(saving(ann))}"
    (phone, laptop) = (ann.open_tab(address, browser: "phone"), ann.open_tab(address))
    var model = Model { signal: first_signal }
    set_signal(phone, first_signal)
    for step in steps[..] + [Step.signal(:good)] {
      match step {
        :on_phone(_) | :reload | :detour if not model.has_page => {}
        :on_phone(item) => {
          press(phone, item.title)
          model.unsent.push((item, not model.on_phone().has(item)))
        }
        :on_laptop(item) => {
          press(laptop, item.title)
          model.on_server = after_presses(model.on_server, [(item, not model.on_server.has(item))])
        }
        :signal(signal) => {
          set_signal(phone, signal)
          model.signal = signal
        }
        :reload => {
          phone.reload()
          model.has_page = false
        }
        :detour => {
          phone.click("Saved")
          wait(5s)
          phone.back()
        }
        :linger => wait(1m)
      }

      wait(10s)
      model.catch_up()
      expect_list(laptop, model.on_server, has_unsent: false)
      if model.has_page {
        expect_list(phone, model.on_phone(), has_unsent: not model.unsent.is_empty())
      }
    }
  })
}
