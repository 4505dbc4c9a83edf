// Who may see and do what. Every test of who the user is goes here, apart from the one that the
// server makes itself: an export that takes `Staff` is only for editors and admins. A shopper's
// private rows are only opened and written here.
import calls
import server/backend { Staff, User }
import server/private_rows { Private }
import ./choices { Choices }
import ./remembered_amounts { RememberedAmounts }
import ./roles { Role }
import ./state { SavedList, State }

pub fn is_editor(user: User) -> Bool { user.role >= Role.editor.rank() }
pub fn is_admin(user: User) -> Bool { user.role >= Role.admin.rank() }

pub fn check_admin(staff: Staff) {
  if staff.role < Role.admin.rank() { fail calls.forbidden("Only an admin can manage people.") }
}

// Returns none if the row is someone else's, whatever the user's role. main.stet claims that
// there's no other way to look inside one.
pub fn own<T>(user: User, stored: Private<T>) -> read T? {
  from stored
  claim (result is not none) == (stored.owner == user.id)

  stored.read(private_rows.read_as(user.id))
}

pub fn choices(db: State, user: User) -> Choices {
  claim if db.baskets.row(user.id) is some(stored) {
    own(user, stored) is some(hers) and identical(result, hers)
  } else {
    result.dinners.is_empty() and result.answers.is_empty()
  }

  stored = db.baskets.get(user.id) else return Choices()
  own(user, stored) else panic("a basket is saved under its owner's id")
}

pub fn save_choices(edit db: State, user: User, take changed: Choices) {
  claim identical(choices(db, user), changed) and only_basket_differs(old db, db, user)

  db.baskets.put(user.id, Private(user.id, changed))
}

pub spec fn only_basket_differs(was: State, db: State, user: User) -> Bool {
  identical(db, State { ..was, baskets: db.baskets })
    and db.baskets.differs_only_at(was.baskets, user.id)
}

pub fn remembered(db: State, user: User) -> RememberedAmounts {
  claim if db.remembered.row(user.id) is some(stored) {
    own(user, stored) is some(hers) and identical(result, hers)
  } else {
    result.entries.is_empty()
  }

  stored = db.remembered.get(user.id) else return RememberedAmounts()
  own(user, stored) else panic("amounts are saved under their owner's id")
}

// Whatever sets an amount has to leave her basket counting on no more than that, so the two are
// saved together. If `basket` is none, hers is emptied, along with its answers.
pub fn save_remembered_and_basket(
  edit db: State,
  user: User,
  take amounts: RememberedAmounts,
  take basket: Choices?,
) {
  proved require every id, entry in amounts.entries {
    remembered(db, user).entries.get(id) == some(entry) or every now: Moment {
      if basket is some(hers) {
        hers.stock(id, entry.name, now).at_least <= entry.remembered.amount
      }
    }
  }

  claim identical(remembered(db, user), amounts)
    and only_basket_and_remembered_differ(old db, db, user)
  claim identical(db.remembered.row(user.id), some(Private(user.id, amounts)))
  claim if basket is some(hers) {
    identical(db.baskets.row(user.id), some(Private(user.id, hers)))
  } else {
    db.baskets.row(user.id) is none
  }

  db.remembered.put(user.id, Private(user.id, amounts))
  match take basket {
    some(hers) => save_choices(edit db, user, hers)
    none => db.baskets.remove(user.id)
  }
}

pub spec fn only_basket_and_remembered_differ(was: State, db: State, user: User) -> Bool {
  identical(db, State { ..was, baskets: db.baskets, remembered: db.remembered })
    and db.baskets.differs_only_at(was.baskets, user.id)
    and db.remembered.differs_only_at(was.remembered, user.id)
}

// The newest comes first. Open one list at a time, since all of them may not fit in memory.
pub fn saved_list_ids(db: State, user: User) -> List<Text> {
  claim every id: Text {
    result.has(id) == (db.saved_lists.row((user.id, id)) is not none)
  }

  claim every i in 1..result.size { result[i - 1] > result[i] }

  db.saved_lists.all().under(user.id).reversed().keys().map(((_, id)) => id)
}

pub spec fn has_list(db: State, user: User, id: Str, list: SavedList) -> Bool {
  db.saved_lists.row((user.id, id)) is some(stored)
    and own(user, stored) is some(hers)
    and identical(list, hers)
}

// Someone else's list gets the same answer as one that doesn't exist.
pub fn saved_list(db: State, user: User, id: Str) -> SavedList {
  claim succeeds == (db.saved_lists.row((user.id, id)) is not none)
  claim if succeeds { has_list(db, user, id, result) }

  stored = db.saved_lists.get((user.id, id)) else fail calls.not_found("You have no such list.")
  own(user, stored) else panic("a list is saved under its owner's id")
}

// Looks at a list where it is, since a copy of the largest is most of a megabyte. `id` is one of
// her `saved_list_ids`.
pub fn read_saved_list<R: Owned>(db: State, user: User, id: Str, look: fn(SavedList) -> R) -> R {
  found = db.saved_lists.read((user.id, id), stored => {
    look(own(user, stored) else panic("a list is saved under its owner's id"))
  })

  found else panic("its key was just found")
}

pub fn add_saved_list(edit db: State, user: User, id: Str, take list: SavedList) {
  db.saved_lists.insert((user.id, id), Private(user.id, list))
}

pub fn remove_saved_list(edit db: State, user: User, id: Str) {
  db.saved_lists.remove((user.id, id))
  db.ticks.remove((user.id, id))
  db.press_counts.remove((user.id, id))
}

pub fn ticks(db: State, user: User, list_id: Str) -> List<Text> {
  claim if db.ticks.row((user.id, list_id)) is some(stored) {
    own(user, stored) is some(hers) and result == hers
  } else {
    result.is_empty()
  }

  stored = db.ticks.get((user.id, list_id)) else return []
  own(user, stored) else panic("ticks are saved under their owner's id")
}

pub fn press_count(db: State, user: User, list_id: Str) -> Int {
  claim if db.press_counts.row((user.id, list_id)) is some(stored) {
    own(user, stored) is some(hers) and result == hers
  } else {
    result == 0
  }

  stored = db.press_counts.get((user.id, list_id)) else return 0
  own(user, stored) else panic("a count is saved under its owner's id")
}

// `ticked` is what her first `count` presses have left ticked.
pub fn save_ticks(edit db: State, user: User, list_id: Str, take ticked: List<Text>, count: Int) {
  db.ticks.put((user.id, list_id), Private(user.id, ticked))
  db.press_counts.put((user.id, list_id), Private(user.id, count))
}
