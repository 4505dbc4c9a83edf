// Keeps her ticks and unticks on the device, and sends them in order whenever there's a signal.
import calls { CallError, RefusalBody }
import json { Json }
import page
import storage

// `id` is its idempotency key, so it counts once even if a reply is lost, or two tabs send it.
data Press { id: Text, at: Moment, list_id: Text, ingredient_id: Text, is_ticked: Bool }
Press is Json

// A press that the server has taken, and its list's `press_count` after it.
data Sent { press: Press, count: Int }

// This is the mutation saved_lists.set_ticked. If it were called through `Server`, a try that
// failed would bring notices that a change wasn't saved, even after a reload or to the next person
// to sign in.
port Ticks at "/_calls/saved_lists" {
  set_ticked(header idempotency_key: Str, ingredient_id: Str, id: Str, is_ticked: Bool) within 20s
    -> Int at "POST /set_ticked"
}

// Records outlast a killed browser, and a sign-out erases them. There's one for each press, so that
// no tab writes over another's.
live kept = storage.records<Press>("unsent-ticks")
live unsent = @kept.all.values().sorted_by(press => press.at)
var sent: List<Sent> = []

pub fn keep(list_id: Text, ingredient_id: Text, is_ticked: Bool) {
  // It follows the others even if the clock has been put back.
  at = max(Clock.now(), (@unsent.last()?.at else Moment.epoch()) + 1ms)
  id = page.uuid()
  @kept.set(id, Press { id, at, list_id, ingredient_id, is_ticked })
}

pub fn has_any(list_id: Str) -> Bool { @unsent.any(press => press.list_id == list_id) }

// Whether her latest press on each item ticked it, by ingredient id, for the presses that a screen
// with this `press_count` doesn't have yet.
pub fn since(list_id: Str, press_count: Int) -> Map<Text, Bool> {
  presses = @sent.filter(it => it.count > press_count).map(it => it.press) + @unsent
  Map.of(presses.filter(it => it.list_id == list_id), it => (it.ingredient_id, it.is_ticked))
}

task send_all {
  // Until the earlier presses have been read, a new one could overtake them.
  run while not @kept.is_loading and not Server.session_ended

  loop {
    await until not @unsent.is_empty()
    press = copy @unsent[0]
    if await send(press) { @kept.remove(press.id) } else { await sleep(3s) }
  }
}

// Returns false if it has to be sent again.
fn send(press: Press) -> Bool {
  count = await Ticks.set_ticked(
    press.id, press.ingredient_id, press.list_id, press.is_ticked,
  ) catch error {
    // A 409 says that the server has taken this press before, and no longer has its reply.
    return error.status == 409 or is_list_deleted(error)
  }

  @sent.push(Sent { press, count })
  true
}

// A 404 isn't enough, since a proxy or the shop's wifi may send one too.
fn is_list_deleted(error: CallError) -> Bool {
  json.try_decode<RefusalBody>(error.reply else "")?.kind == "not_found"
}
