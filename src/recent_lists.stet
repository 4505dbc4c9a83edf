// What a shopper's recent lists need. The app can't know what she has cooked, so she's told the
// amount, and asked to leave out what she still needs.
import server/backend { User }
import ./access
import ./plan { Line }
import ./state { SavedList, State }

const recent_for = 14 * 24h

// How much of an ingredient her recent lists need in all, whatever it was called when she saved
// them.
pub fn need(db: State, user: User, now: Moment, ingredient_id: Str) -> Int {
  claim result == total_need(db, user, now, ingredient_id)

  // If any list of the past 336 hours counts on some, she's told of at least that much.
  claim every id: Text {
    if access.saved_list(db, user, id) returns list and now - list.saved_at < 336h {
      every line in list.lines { line.ingredient_id != ingredient_id or result >= line.need }
    }
  }

  access.saved_list_ids(db, user).sum(id => {
    read_if_recent(db, user, id, now, list => need_of(list, ingredient_id)) else 0
  })
}

// The same for every ingredient, by id, in one pass over her lists.
pub fn needs(db: State, user: User, now: Moment) -> Map<Text, Int> {
  claim every id: Text { (result.get(id) else 0) == total_need(db, user, now, id) }

  var totals = Map<Text, Int>()
  ids = access.saved_list_ids(db, user)
  for done, id in ids {
    invariant every item: Text {
      (totals.get(item) else 0) == ids[..done].sum(it => need_if_recent(db, user, it, now, item))
    }

    _ = read_if_recent(db, user, id, now, list => add_needs(edit totals, list))
  }

  totals
}

// Returns none, without calling `look`, if the list isn't recent.
fn read_if_recent<R: Owned>(
  db: State,
  user: User,
  id: Str,
  now: Moment,
  look: fn(SavedList) -> R,
) -> R? {
  access.read_saved_list(db, user, id, list => {
    if now - list.saved_at < recent_for { some(look(list)) } else { none }
  })
}

fn add_needs(edit totals: Map<Text, Int>, list: SavedList) {
  claim every id: Text {
    (totals.get(id) else 0) == ((old totals).get(id) else 0) + need_in(list.lines, id)
  }

  for done, line in list.lines {
    invariant every id: Text {
      (totals.get(id) else 0) == ((old totals).get(id) else 0) + need_in(list.lines[..done], id)
    }

    totals.get_or_insert(line.ingredient_id, 0) += line.need
  }
}

fn need_of(list: SavedList, ingredient_id: Str) -> Int {
  list.lines.sum(line => if line.ingredient_id == ingredient_id { Int(line.need) } else { 0 })
}

pub spec fn total_need(db: State, user: User, now: Moment, ingredient_id: Str) -> Int {
  access.saved_list_ids(db, user).sum(id => need_if_recent(db, user, id, now, ingredient_id))
}

pub spec fn need_if_recent(
  db: State,
  user: User,
  list_id: Str,
  now: Moment,
  ingredient_id: Str,
) -> Int {
  if db.saved_lists.row((user.id, list_id)) is some(stored)
      and access.own(user, stored) is some(list)
      and now - list.saved_at < 336h {
    need_in(list.lines, ingredient_id)
  } else {
    0
  }
}

spec fn need_in(lines: [Line], ingredient_id: Str) -> Int {
  lines.filter(line => line.ingredient_id == ingredient_id).sum(line => line.need)
}
