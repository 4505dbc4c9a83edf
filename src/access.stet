// Who may see and do what. Every test of who the user is goes here, apart from the one that the
// server makes itself: an export that takes `Staff` is only for editors and admins.
import calls
import server/backend { Staff, User }
import ./roles { Role }

pub fn is_editor(user: User) -> Bool { user.role >= Role.editor.rank() }
pub fn is_admin(user: User) -> Bool { user.role >= Role.admin.rank() }

pub fn check_admin(staff: Staff) {
  if staff.role < Role.admin.rank() { fail calls.forbidden("Only an admin can manage people.") }
}
