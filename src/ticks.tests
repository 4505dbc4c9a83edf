// Ticking off a saved list in the shop, where the signal may be poor.
import test_server
import test_tabs { BrowserTab, css, in_row, role }
import server/scenarios {
  Checkpoint, TestClient, becomes_true, checkpoint, kill, move_clock, set_disk_fault, start, wait,
}
import ../share/packs { Pounds }
import ./helpers/accounts { id_of, joined, sign_in_by_form, signed_in }
import ./helpers/kitchen { stocked, with_two_dinners }
import ./helpers/sample_dinners { fried_rice_title, frittata_title, save_dinners, with_sample }
import ./helpers/screens { press_item, ticked }
import ./helpers/shopping { reply, saving }
import ./main { play }
import ./people
import ./roles { Role }
import ./saved_lists

with scenarios

test "each press on a list is counted once, however often it's sent, even after a restart" {
  play(() => {
    kitchen = stocked()
    ann = with_two_dinners(kitchen)
    id = ann.send(saving(ann))
    (ticking, first) = (
      Server.saved_lists.set_ticked(kitchen.eggs_id, id, true),
      ann.with_header("idempotency-key", "first-press"),
    )
    expect first.send(ticking) == 1
    expect ann.send(Server.saved_lists.set_ticked(kitchen.eggs_id, id, false)) == 2
    kill()
    start([])
    wait(23h)
    expect first.send(ticking) == 1
    saved = ann.send(Server.saved_lists.one(id))
    expect saved.press_count == 2 and saved.ticks.is_empty()
  })
}

test "ticks show on her other device, and one that can't be sent yet stays" with test_tabs {
  play(() => {
    kitchen = stocked()
    ann = with_two_dinners(kitchen)
    id = ann.send(saving(ann))
    (phone, laptop) = (ann.open_tab("/saved/{id}", browser: "phone"), ann.open_tab("/saved/{id}"))
    expect laptop.is_visible("3 of 3 left to find, for £9.10")
    press_item(phone, "Eggs")
    press_item(laptop, "Rice")
    expect becomes_true(15s, () => phone.is_visible("1 of 3 left to find, for £3.00"))
    expect ticked(laptop) == ["Eggs", "Rice"]
    expect laptop.attribute(css("progress"), "value") == "2"

    phone.set_network(:offline)
    press_item(phone, "Eggs")
    expect ticked(phone) == ["Rice"]
    wait(1m)
    expect ticked(phone) == ["Rice"]
    press_item(laptop, "Eggs")
    expect laptop.is_visible("2 of 3 left to find, for £7.10")
    expect ann.send(Server.saved_lists.set_ticked("caviar", id, true)) fails e
      and e.message == "That isn't on this list."
  })
}

test "what's left to find follows her ticks while the shop has no signal" with test_tabs {
  play(() => {
    ann = with_two_dinners(stocked())
    tab = ann.open_tab("/saved/{ann.send(saving(ann))}")
    for name in ["Cheese", "Eggs", "Rice"] { press_item(tab, name) }
    tab.set_network(:offline)
    press_item(tab, "Eggs")
    expect tab.texts(css(".trolley p")) == ["1 of 3 left to find, for £4.10"]
  })
}

test "the boxes, the count and the bar all show what she has ticked, on any network"
    with test_tabs {
  play(() => {
    prices: List<(Text, Pounds)> = [("Cheese", 3.00), ("Eggs", 4.10), ("Rice", 2.00)]
    ann = with_two_dinners(stocked())
    tab = ann.open_tab("/saved/{ann.send(saving(ann))}")
    press_item(tab, "Rice")
    var pressed: Set<Text> = Set.of(["Rice"])
    tab.set_network(each(:ok, :offline))
    for (name, _) in [prices[each(0..3)], prices[each(0..3)]] {
      press_item(tab, name)
      if pressed.has(name) { _ = pressed.swap_remove(name) } else { _ = pressed.add(name) }
      left = prices.filter(it => not pressed.has(it.0))
      summary = "{left.size} of 3 left to find, for £{left.sum(it => it.1)}"
      expect tab.is_visible(if left.is_empty() { "That's everything." } else { summary })
      expect tab.attribute(css("progress"), "value") == "{pressed.size}"
      expect ticked(tab) == prices.map(it => it.0).filter(it => pressed.has(it))
    }
  })
}

test "what's in the cupboard isn't left to find, and a list with ticks can be deleted"
    with test_tabs {
  play(() => {
    ann = with_two_dinners(stocked())
    reply(ann, :yes)  // eggs
    tab = ann.open_tab("/saved/{ann.send(saving(ann))}")
    expect tab.is_visible("2 of 2 left to find, for £5.00")
    for name in ["Cheese", "Rice"] { press_item(tab, name) }
    expect tab.is_visible("That's everything.")
    tab.click("Delete list")
    tab.click("Delete")
    expect tab.address() == "/saved"
  })
}

// ## A poor signal

const still_to_send = "There are ticks still to be sent."

// Her list is open on both devices, which each have a session of their own.
data Trip { ann: TestClient, id: Text, phone: BrowserTab, laptop: BrowserTab }

fn Trip.new() -> Trip {
  (_, ann) = with_sample()
  id = save_dinners(ann, ["Chicken fajitas", "Chickpea and spinach curry", "Chilli con carne"])
  phone = signed_in("ann").open_tab("/saved/{id}", browser: "phone")
  Trip { ann, id, phone, laptop: ann.open_tab("/saved/{id}") }
}

test "ticks outlast 20 minutes with no signal, and then reach her laptop" with test_tabs {
  play(() => {
    Trip { phone, laptop, .. } = Trip()
    expect phone.is_visible("15 of 15 left to find, for £25.71")
    phone.set_network(:offline)
    press_item(phone, "Onions")
    press_item(phone, "Peppers")
    wait(20m)
    expect ticked(phone) == ["Onions", "Peppers"]
    expect phone.is_visible("13 of 15 left to find, for £22.81") and phone.is_visible(still_to_send)
    expect phone.attribute(css("progress"), "value") == "2"
    expect phone.count(role(:alert)) == 0

    phone.set_network(:ok)
    expect becomes_true(15s, () => not phone.is_visible(still_to_send))
    expect becomes_true(15s, () => ticked(laptop) == ["Onions", "Peppers"])
    expect ticked(phone) == ["Onions", "Peppers"]
  })
}

test "only the items that she pressed are sent, even after a reload" with test_tabs {
  play(() => {
    Trip { phone, laptop, .. } = Trip()
    phone.set_network(:offline)
    for name in ["Onions", "Peppers", "Onions"] { press_item(phone, name) }
    press_item(laptop, "Spinach")
    phone.reload()
    phone.set_network(:ok)
    for tab in [phone, laptop] {
      expect becomes_true(15s, () => tab.is_visible("13 of 15 left to find, for £21.81"))
      expect ticked(tab) == ["Peppers", "Spinach"]
      expect_no_notice(tab)
    }
  })
}

test "presses keep their order through a reload, even if her phone's clock goes back"
    with test_tabs {
  play(() => {
    Trip { phone, laptop, .. } = Trip()
    phone.set_network(:offline)
    names = ["Garlic cloves", "Onions", "Peppers", "Spinach", "Cheddar"]
    for name in names { press_item(phone, name) }
    move_clock(each(0s, -1h))
    for name in names[1..] { press_item(phone, name) }
    phone.reload()
    phone.set_network(:ok)
    wait(15s)
    expect ticked(phone) == ["Garlic cloves"] and ticked(laptop) == ["Garlic cloves"]
  })
}

test "ticks are sent from whichever screen she opens next" with test_tabs {
  play(() => {
    Trip { ann, phone, laptop, .. } = Trip()
    phone.set_network(:offline)
    press_item(phone, "Onions")
    wait(10s)
    phone.close()
    again = ann.open_tab("/", browser: "phone")
    again.set_network(:ok)
    expect becomes_true(15s, () => ticked(laptop) == ["Onions"])
  })
}

// How many ticks and unticks have reached the server, whether or not it took them.
fn arrivals(since: Checkpoint) -> Int {
  wait(1m)
  since.log_lines().count(line => line.contains("attempt") and line.contains("/set_ticked"))
}

test "ticks for a deleted list are dropped, and hold up no others" with test_tabs {
  play(() => {
    Trip { ann, phone, laptop, .. } = Trip()
    other = "/saved/{save_dinners(ann, [fried_rice_title])}"
    phone.set_network(:offline)
    press_item(phone, "Onions")
    press_item(phone, "Peppers")
    laptop.click("Delete list")
    laptop.click("Delete")
    laptop.visit(other)

    since = checkpoint()
    phone.set_network(:ok)
    phone.visit(other)
    press_item(phone, "Eggs")
    expect becomes_true(15s, () => ticked(laptop) == ["Eggs"])
    expect arrivals(since) == 3 and not phone.is_visible(still_to_send)
    expect_no_notice(phone)

    later = checkpoint()
    phone.reload()
    expect arrivals(later) == 0
  })
}

test "the next person to sign in on her phone sees and sends none of her ticks" with test_tabs {
  play(() => {
    (Trip { ann, id, phone, .. }, _) = (Trip(), joined("bo"))
    set_signal(phone, each(:gone, :one_way))
    press_item(phone, "Onions")
    since = checkpoint()
    phone.click("Account menu")
    phone.click("Sign out")
    wait(5s)
    phone.set_network(:ok)
    expect becomes_true(15s, () => phone.is_visible("Welcome back"))
    expect_no_notice(phone)

    sign_in_by_form(phone, "bo", "a-password")
    expect_no_notice(phone)
    phone.visit("/saved/{id}")
    expect phone.is_visible("You have no such list.") and not phone.screen().contains("tick")
    expect arrivals(since) == 0 and ann.send(Server.saved_lists.one(id)).ticks.is_empty()
  })
}

test "signing out leaves none of her ticks on a phone that she may share" with test_tabs {
  play(() => {
    Trip { id, phone, .. } = Trip()
    set_signal(phone, :one_way)
    press_item(phone, "Onions")
    phone.click("Account menu")
    phone.click("Sign out")
    phone.set_network(:ok)
    expect becomes_true(15s, () => phone.is_visible("Welcome back"))

    since = checkpoint()
    sign_in_by_form(phone, "ann", "a-password")
    phone.visit("/saved/{id}")
    expect arrivals(since) == 0 and ticked(phone).is_empty()
  })
}

test "if her session ends, her ticks wait for her, and for nobody else" with test_tabs {
  play(() => {
    (Trip { id, phone, .. }, _) = (Trip(), joined("bo"))
    phone.set_network(:offline)
    press_item(phone, "Onions")
    move_clock(31 * 24h)
    phone.set_network(:ok)
    expect becomes_true(15s, () => phone.is_visible("Your session has ended."))

    (name, since) = (each("ann", "bo"), checkpoint())
    sign_in_by_form(phone, name, "a-password")
    hers = if name == "ann" { 1 } else { 0 }
    expect arrivals(since) == hers and ticked(phone).size == hers
    expect signed_in("ann").send(Server.saved_lists.one(id)).ticks.size == hers
  })
}

test "a tick whose reply was lost doesn't undo a later untick when it's sent again" with test_tabs {
  play(() => {
    Trip { phone, laptop, .. } = Trip()
    phone.set_network(:lost_reply(test_server.every_time))
    press_item(phone, "Onions")
    expect becomes_true(15s, () => ticked(laptop) == ["Onions"])
    wait(1s)
    press_item(laptop, "Onions")
    wait(1m)
    if each(false, true) { phone.reload() }
    phone.set_network(:ok)
    expect becomes_true(30s, () => not phone.is_visible(still_to_send))
    expect ticked(phone).is_empty() and ticked(laptop).is_empty()
    expect_no_notice(phone)
  })
}

test "a press that's slow or repeated on its way doesn't undo her next one" with test_tabs {
  play(() => {
    Trip { phone, laptop, .. } = Trip()
    phone.set_network(each(:late_request(40s), :late_reply(40s), :repeat(40s)))
    press_item(phone, "Onions")
    if each(false, true) { phone.reload() }
    press_item(phone, "Onions")
    press_item(phone, "Peppers")
    wait(1m)
    expect ticked(phone) == ["Peppers"] and ticked(laptop) == ["Peppers"]
    expect_no_notice(phone)
  })
}

test "a tick stays if it's sent, but the screen then hears nothing more" with test_tabs {
  play(() => {
    Trip { phone, laptop, .. } = Trip()
    phone.set_network(:offline)
    press_item(phone, "Onions")
    wait(10s)
    phone.set_network(:lost_request(test_server.every_time), only: "saved_lists/one")
    wait(1m)
    expect ticked(laptop) == ["Onions"] and phone.has_text(css("body"), "brought up to date")
    expect ticked(phone) == ["Onions"] and not phone.is_visible(still_to_send)

    press_item(laptop, "Onions")
    phone.set_network(:ok)
    expect becomes_true(30s, () => ticked(phone).is_empty())
  })
}

test "two tabs on her phone share their unsent ticks, and each press counts once" with test_tabs {
  play(() => {
    Trip { ann, id, phone, laptop } = Trip()
    second = ann.open_tab("/saved/{id}", browser: "phone")
    phone.set_network(:offline)
    for name in ["Onions", "Peppers"] { press_item(phone, name) }
    for name in ["Onions", "Spinach"] { press_item(second, name) }
    phone.set_network(:ok)
    wait(15s)
    for tab in [phone, second, laptop] { expect ticked(tab) == ["Peppers", "Spinach"] }
    expect ann.send(Server.saved_lists.one(id)).press_count == 4
  })
}

test "a press stays on her list when another tab has sent it" with test_tabs {
  play(() => {
    (_, ann) = with_sample()
    list = ann.open_tab("/saved/{save_dinners(ann, [frittata_title])}", browser: "phone")
    was_ticked = each(false, true)
    if was_ticked { press_item(list, "Eggs") }
    wait(10s)
    list.set_network(:offline)
    press_item(list, "Eggs")
    wait(10s)
    _ = ann.open_tab("/", browser: "phone")
    list.hide()
    wait(5s)
    list.set_network(:ok)
    wait(20s)
    list.set_network(:offline)
    list.show()
    for pause in [0s, 10m] {
      wait(pause)
      if was_ticked {
        expect ticked(list).is_empty() and list.is_visible("6 of 6 left to find, for £10.10")
      } else {
        expect ticked(list) == ["Eggs"] and list.is_visible("5 of 6 left to find, for £7.25")
      }
    }
  })
}

test "a tick outlasts a server that's down or full" with test_tabs {
  play(() => {
    Trip { phone, laptop, .. } = Trip()
    is_down = each(true, false)
    if is_down { kill() } else { set_disk_fault(:full) }
    press_item(phone, "Onions")
    wait(1m)
    expect ticked(phone) == ["Onions"] and phone.is_visible(still_to_send)
    if is_down { start([]) } else { set_disk_fault(:ok) }
    expect becomes_true(1m, () => ticked(laptop) == ["Onions"])
  })
}

test "if her phone has no room to keep a tick, it's still shown and sent" with test_tabs {
  play(() => {
    Trip { phone, laptop, .. } = Trip()
    phone.set_storage_full(true)
    phone.set_network(:offline)
    press_item(phone, "Onions")
    wait(1m)
    expect ticked(phone) == ["Onions"] and phone.is_visible(still_to_send)
    phone.set_network(:ok)
    expect becomes_true(15s, () => ticked(laptop) == ["Onions"])
    expect not phone.is_visible(still_to_send)
  })
}

test "her list is still there when she comes back to it with no signal" with test_tabs {
  play(() => {
    Trip { phone, laptop, .. } = Trip()
    phone.set_network(:offline)
    press_item(phone, "Onions")
    wait(1m)
    phone.click("Saved")
    expect becomes_true(
      15s,
      () => phone.is_visible("The server can't be reached. Please try again."),
    )
    wait(6m)
    phone.back()
    expect becomes_true(15s, () => ticked(phone) == ["Onions"])
    press_item(phone, "Peppers")
    press_item(laptop, "Spinach")
    phone.set_network(:ok)
    for tab in [phone, laptop] {
      expect becomes_true(15s, () => ticked(tab) == ["Onions", "Peppers", "Spinach"])
    }
  })
}

test "a list that she goes Back to with no signal has its recipes too, and keeps its tick"
    with test_tabs {
  play(() => {
    (_, ann) = with_sample()
    phone = ann.open_tab("/saved/{save_dinners(ann, [frittata_title])}")
    phone.set_network(:offline)
    press_item(phone, "Eggs")
    phone.click("Saved")
    wait(10m)
    phone.back()
    expect becomes_true(15s, () => phone.is_visible("5 of 6 left to find, for £7.25"))

    phone.click("Cooking")
    amounts = phone.texts(css(".amounts li"))
    expect amounts.size == 6 and amounts[0] == "8 eggs"
    phone.click("Shopping")
    expect ticked(phone) == ["Eggs"] and phone.is_visible(still_to_send)
  })
}

// Once her role has been lowered, the server no longer gives out its earlier replies to her.
test "a tick whose reply is lost for good holds up no others" with test_tabs {
  play(() => {
    Trip { phone, laptop, .. } = Trip()
    admin = signed_in("admin")
    ann_id = id_of(admin, "ann")
    admin.send(Server.people.set_role(ann_id, :editor))
    phone.set_network(:lost_reply(test_server.every_time))
    press_item(phone, "Onions")
    press_item(phone, "Peppers")
    admin.send(Server.people.set_role(ann_id, :shopper))
    phone.set_network(:ok)
    expect becomes_true(30s, () => ticked(laptop) == ["Onions", "Peppers"])
  })
}

test "a tick whose reply is lost for good, and whose list is then deleted, holds up no others"
    with test_tabs {
  play(() => {
    Trip { ann, id, phone, .. } = Trip()
    (admin, other) = (signed_in("admin"), save_dinners(ann, [fried_rice_title]))
    admin.send(Server.people.set_role(id_of(admin, "ann"), :editor))
    phone.set_network(:lost_reply(test_server.every_time))
    press_item(phone, "Onions")
    phone.visit("/saved/{other}")
    press_item(phone, "Eggs")
    admin.send(Server.people.set_role(id_of(admin, "ann"), :shopper))
    ann.send(Server.saved_lists.delete(id))
    phone.set_network(:ok)
    expect becomes_true(30s, () => ann.send(Server.saved_lists.one(other)).ticks.size == 1)
  })
}

test "a tick whose reply is lost for good stays, if the screen then hears nothing more"
    with test_tabs {
  play(() => {
    Trip { phone, laptop, .. } = Trip()
    admin = signed_in("admin")
    ann_id = id_of(admin, "ann")
    admin.send(Server.people.set_role(ann_id, :editor))
    set_signal(phone, :one_way)
    press_item(phone, "Onions")

    // A hidden tab doesn't follow the server's changes.
    phone.hide()
    wait(1m)
    phone.set_network(:lost_reply(test_server.every_time))
    wait(1m)
    admin.send(Server.people.set_role(ann_id, :shopper))
    if each(true, false) {
      phone.set_network(:ok)
    } else {
      every_time = test_server.every_time
      phone.set_network(:lost_request(every_time), only: "saved_lists/one", optional: true)
    }

    wait(1m)
    phone.set_network(:offline)
    phone.show()
    expect ticked(phone) == ["Onions"] and ticked(laptop) == ["Onions"]

    press_item(laptop, "Onions")
    phone.set_network(:ok)
    expect becomes_true(30s, () => ticked(phone).is_empty() and not phone.is_visible(still_to_send))
  })
}

test "a press that an earlier release kept is sent, and leaves her phone after 30 days"
    with test_tabs {
  play(() => {
    Trip { ann, id, phone, laptop } = Trip()
    lines = ann.send(Server.saved_lists.one(id)).list.lines
    onions = lines.first_where(it => it.label.name == "onions")?.ingredient_id else ""
    key = "5d0c7d0e-6f0b-4a57-9d1c-0b1f6a1f2e3d"
    fields = "\"id\":\"{key}\",\"list_id\":\"{id}\",\"ingredient_id\":\"{onions}\""
    record = "\{{fields},\"at\":\"2027-03-01T09:00:00Z\",\"is_ticked\":true}"
    phone.store_file("unsent-ticks/{key}", record.bytes)
    expect becomes_true(15s, () => ticked(laptop) == ["Onions"])

    days = each(29, 31)
    move_clock(days * 24h)
    again = signed_in("ann").open_tab("/saved/{id}", browser: "phone")
    press_item(again, "Peppers")
    wait(15s)
    expect ticked(again) == ["Onions", "Peppers"]
    expect (again.stored_file("unsent-ticks/{key}") is none) == (days == 31)
  })
}

// ## Any trip to the shop, against a model

table Item | title: Str | price: Pounds {
  cheese   | "Cheese"   | 3.00
  eggs     | "Eggs"     | 4.10
  rice     | "Rice"     | 2.00
}

// With `one_way`, the phone hears from the server, but no tick gets through to it.
type Signal = good | gone | one_way

type Step = on_phone(Item) | on_laptop(Item) | signal(Signal) | reload | detour | linger
type Steps = [Step; 12]

// `heard` is what the server had when the phone last heard from it.
data Model {
  signal: Signal,
  on_server: List<Item> = [],
  heard: List<Item> = [],
  unsent: List<(Item, Bool)> = [],
  has_page: Bool = true,
}

fn after_presses(items: [Item], presses: [(Item, Bool)]) -> List<Item> {
  Item.all.filter(item => presses.last_where(it => it.0 == item)?.1 else items.has(item))
}

fn Model.on_phone(self) -> List<Item> { after_presses(@heard, @unsent) }

fn Model.catch_up(edit self) {
  if @signal is :gone { return }
  if @signal is :good {
    @on_server = after_presses(@on_server, @unsent)
    @unsent.clear()
  }

  @heard = @on_server
  @has_page = true
}

fn set_signal(phone: BrowserTab, signal: Signal) {
  match signal {
    :good => phone.set_network(:ok)
    :gone => phone.set_network(:offline)
    :one_way => phone.set_network(:lost_request(test_server.every_time), optional: true)
  }
}

fn expect_list(tab: BrowserTab, items: [Item], has_unsent: Bool) {
  left = Item.all.filter(item => not items.has(item))
  summary = "{left.size} of 3 left to find, for £{left.sum(it => it.price)}"
  expect ticked(tab) == items.map(it => Text(it.title))
  expect Item.all.all(
    item => tab.is_checked(in_row(item.title, role(:checkbox))) == items.has(item)
  )
  expect tab.is_visible(if left.is_empty() { "That's everything." } else { summary })
  expect tab.attribute(css("progress"), "value") == "{items.size}"
  expect tab.is_visible(still_to_send) == has_unsent
  expect_no_notice(tab)
}

// Stet's own notice that the page is behind isn't about a tick.
fn expect_no_notice(tab: BrowserTab) {
  notices = tab.screen().lines().filter(line => line.contains("[Dismiss]"))
  expect notices.all(it => it.starts_with("This page couldn't be brought up to date."))
  expect tab.browser_messages().is_empty()
}

test "each device shows what she has pressed, and the last press to reach the server stands" (
  first_signal: Signal,
  steps: Steps,
) with test_tabs {
  set_time_limit(5m)
  play(() => {
    ann = with_two_dinners(stocked())
    address = "/saved/{ann.send(saving(ann))}"
    (phone, laptop) = (ann.open_tab(address, browser: "phone"), ann.open_tab(address))
    var model = Model { signal: first_signal }
    set_signal(phone, first_signal)
    for step in steps[..] + [Step.signal(:good)] {
      match step {
        :on_phone(_) | :reload | :detour if not model.has_page => {}
        :on_phone(item) => {
          press_item(phone, item.title)
          model.unsent.push((item, not model.on_phone().has(item)))
        }
        :on_laptop(item) => {
          press_item(laptop, item.title)
          model.on_server = after_presses(model.on_server, [(item, not model.on_server.has(item))])
        }
        :signal(signal) => {
          set_signal(phone, signal)
          model.signal = signal
        }
        :reload => {
          phone.reload()
          model.has_page = false
        }
        :detour => {
          phone.click("Saved")
          wait(5s)
          phone.back()
        }
        :linger => wait(1m)
      }

      wait(10s)
      model.catch_up()
      expect_list(laptop, model.on_server, has_unsent: false)
      if model.has_page {
        expect_list(phone, model.on_phone(), has_unsent: not model.unsent.is_empty())
      }
    }
  })
}

// ## Any tabs on one phone

type Position = Int where 0 <= it <= 1

// With `spell`, the signal is like that for 20 seconds, and then goes.
type Spell = good | one_way | no_replies
type Move = press(Item) | switch_to(Position) | spell(Spell) | open_another | demote | next_day
type Moves = [Move; 12]

test "whichever tab she looks at with no signal, it shows her last press on each item" (
  moves: Moves,
) with test_tabs {
  set_time_limit(5m)
  play(() => {
    kitchen = stocked()
    ann = with_two_dinners(kitchen)
    ann_id = id_of(kitchen.editor, "ann")
    address = "/saved/{ann.send(saving(ann))}"
    tabs = List.filled_by(2, _ => ann.open_tab(address, browser: "phone"))
    var front = 0, pressed = List<Item>()
    tabs[1].hide()
    tabs[0].set_network(:offline)

    // She ends by looking at each tab after a spell of good signal.
    for move in moves[..] + [Move.spell(:good), :switch_to(0), :switch_to(1)] {
      tab = copy tabs[front]
      match move {
        :press(item) => {
          press_item(tab, item.title)
          pressed = after_presses(pressed, [(item, not pressed.has(item))])
        }
        :switch_to(position) => {
          tab.hide()
          front = position
          tabs[front].show()
        }
        :spell(spell) => {
          match spell {
            :good => tab.set_network(:ok)
            :one_way => set_signal(tab, :one_way)
            :no_replies => tab.set_network(:lost_reply(test_server.every_time), optional: true)
          }

          wait(20s)
          tab.set_network(:offline)
        }

        // It only gets its page in the next spell.
        :open_another => { _ = ann.open_tab("/", browser: "phone") }

        // The server then gives out none of its earlier replies.
        :demote => for given in [Role.editor, :shopper] {
          kitchen.editor.send(Server.people.set_role(ann_id, given))
        }
        :next_day => move_clock(25h)
      }

      wait(1s)
      expect ticked(tabs[front]) == pressed.map(it => Text(it.title))
    }
  })
}
