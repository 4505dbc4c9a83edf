// Her ticks outlast a poor signal in the shop.
import test_tabs { BrowserTab, css, role }
import server/scenarios { TestClient, becomes_true, wait }
import ./account { joined, signed_in }
import ./main { play }
import ./sample { save_dinners }

with scenarios

const still_to_send = "There are ticks still to be sent."

// Her list is open on both devices, which each have a session of their own.
data Trip { ann: TestClient, id: Text, phone: BrowserTab, laptop: BrowserTab }

fn Trip.new() -> Trip {
  signed_in("admin").send(Server.sample.load())
  ann = joined("ann")
  id = save_dinners(ann, ["Chicken fajitas", "Chickpea and spinach curry", "Chilli con carne"])
  phone = signed_in("ann").open_tab("/saved/{id}", browser: "phone")
  Trip { ann, id, phone, laptop: ann.open_tab("/saved/{id}") }
}

fn press(tab: BrowserTab, name: Str) { tab.click(css(".line .name", text: name)) }

fn ticked(tab: BrowserTab) -> List<Text> { tab.texts(css(".is-ticked .name")) }

test "ticks outlast 20 minutes with no signal, and then reach her laptop" with test_tabs {
  play(() => {
    Trip { phone, laptop, .. } = Trip()
    expect phone.is_visible("15 of 15 left to find, for £25.71")
    phone.set_network(:offline)
    press(phone, "Onions")
    press(phone, "Peppers")
    wait(20m)
    expect ticked(phone) == ["Onions", "Peppers"]
    expect phone.is_visible("13 of 15 left to find, for £22.81") and phone.is_visible(still_to_send)
    expect phone.attribute(css("progress"), "value") == "2"
    expect phone.count(role(:alert)) == 0

    phone.set_network(:ok)
    expect becomes_true(15s, () => not phone.is_visible(still_to_send))
    expect becomes_true(15s, () => ticked(laptop) == ["Onions", "Peppers"])
    expect ticked(phone) == ["Onions", "Peppers"]
  })
}
