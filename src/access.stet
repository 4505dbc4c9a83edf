// Who may see and do what. Every test of who the user is goes here, apart from the one that the
// server makes itself: an export that takes `Staff` is only for editors and admins.
import calls
import server/backend { Staff, User }
import server/private_rows { Private }
import ./choices { Choices }
import ./roles { Role }
import ./state { SavedList, State }

pub fn is_editor(user: User) -> Bool { user.role >= Role.editor.rank() }
pub fn is_admin(user: User) -> Bool { user.role >= Role.admin.rank() }

pub fn check_admin(staff: Staff) {
  if staff.role < Role.admin.rank() { fail calls.forbidden("Only an admin can manage people.") }
}

// Returns none if the row is someone else's, whatever the user's role. main.stet claims that
// there's no other way to look inside one.
pub fn own<T>(user: User, stored: Private<T>) -> read T? {
  from stored
  claim (result is not none) == (stored.owner == user.id)

  stored.read(private_rows.read_as(user.id))
}

pub fn choices(db: State, user: User) -> Choices {
  stored = db.baskets.get(user.id) else return Choices()
  own(user, stored) else panic("a basket is saved under its owner's id")
}

pub fn save_choices(edit db: State, user: User, take choices: Choices) {
  db.baskets.put(user.id, Private(user.id, choices))
}

// Someone else's list gets the same answer as one that doesn't exist.
pub fn saved_list(db: State, user: User, id: Str) -> SavedList {
  stored = db.saved_lists.get((user.id, id)) else fail calls.not_found("You have no such list.")
  own(user, stored) else panic("a list is saved under its owner's id")
}

pub fn ticks(db: State, user: User, list_id: Str) -> List<Text> {
  stored = db.ticks.get((user.id, list_id)) else return []
  own(user, stored) else panic("ticks are saved under their owner's id")
}
