// A press is a tick or an untick. Each is kept on the device, both before and after it's sent, and
// they're sent in order whenever there's a signal.
import calls { CallError, RefusalBody }
import json { Json }
import page
import storage

// `id` is its idempotency key, so it counts once even if a reply is lost, or two tabs send it.
data Press {
  id: Text,
  at: Moment,
  list_id: Text,
  ingredient_id: Text,
  is_ticked: Bool,
  sent: Sent? = none,
}

Press is Json

// The server has taken the press, and any screen whose `press_count` is at least `count` has it.
data Sent { at: Moment, count: Int }
Sent is Json

// A press is kept after it's sent, since a tab may not hear of it from the server for as long as
// the tab stays open. That's no longer than her session lasts.
const keep_sent_for = 30 * 24h

data Counted { press_count: Int }
Counted is Json

// These are exports of saved_lists. If they were called through `Server`, a try that failed would
// bring notices that a change wasn't saved, even after a reload or to the next person to sign in.
port Ticks at "/_calls/saved_lists" {
  set_ticked(header idempotency_key: Str, ingredient_id: Str, id: Str, is_ticked: Bool) within 20s
    -> Int at "POST /set_ticked"

  one(id: Str) within 20s -> Counted at "POST /one"
}

// Records outlast a killed browser, and a sign-out erases them. There's one for each press, so that
// no tab writes over another's. The name has to stay, since phones have presses stored under it.
live kept = storage.records<Press>("unsent-ticks")
live in_order = @kept.all.values().sorted_by(press => press.at)
live unsent = @in_order.filter(press => press.sent is none)

pub fn keep_and_send(list_id: Text, ingredient_id: Text, is_ticked: Bool) {
  // It follows the others even if the clock has been put back.
  at = max(Clock.now(), (@in_order.last()?.at else Moment.epoch()) + 1ms)
  id = page.uuid()
  @kept.set(id, Press { id, at, list_id, ingredient_id, is_ticked })
}

pub fn has_unsent(list_id: Str) -> Bool { @unsent.any(press => press.list_id == list_id) }

// Whether her latest press on each item ticked it, by ingredient id, for the presses that a screen
// with this `press_count` doesn't have yet.
pub fn newer_than(list_id: Str, press_count: Int) -> Map<Text, Bool> {
  latest = Map.of(@in_order.filter(it => it.list_id == list_id), it => (it.ingredient_id, copy it))
  unheard = latest.values().filter(it => it.sent is not some(sent) or sent.count > press_count)
  Map.of(unheard, it => (it.ingredient_id, it.is_ticked))
}

task send_all {
  // Until the earlier presses have been read, a new one could overtake them.
  run while not @kept.is_loading and not Server.session_ended

  loop {
    await until not @unsent.is_empty()
    press = copy @unsent[0]
    count = await send(press) catch error {
      if is_list_deleted(error) { @kept.remove(press.id) } else { await sleep(3s) }
      continue
    }

    mark_sent(press.id, count)
  }
}

// Returns a `press_count` that includes the press.
fn send(press: Press) -> Int {
  await Ticks.set_ticked(
    press.id, press.ingredient_id, press.list_id, press.is_ticked,
  ) catch error {
    // A 409 says that the server has taken this press before, and no longer has its reply.
    if error.status != 409 { fail error }
    (await Ticks.one(press.list_id)).press_count
  }
}

fn mark_sent(id: Text, count: Int) {
  now = Clock.now()
  @kept.change(id, press => { press.sent = Sent { at: now, count } })
  for old_press in @in_order.filter(it => it.sent is some(sent) and now - sent.at > keep_sent_for) {
    @kept.remove(old_press.id)
  }
}

// A 404 isn't enough, since a proxy or the shop's wifi may send one too.
fn is_list_deleted(error: CallError) -> Bool {
  json.try_decode<RefusalBody>(error.reply else "")?.kind == "not_found"
}
