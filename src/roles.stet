// Each account has one role, which is saved as its rank (`user.role`). An export that takes `Staff`
// in place of `User` refuses anyone whose rank is below an editor's.

pub type Role = shopper | editor | admin

// The gap is for roles that you add later, since a saved rank can't change its meaning.
pub table Role.rank(self) -> Int {
  :shopper => 0
  :editor  => 1
  :admin   => 5
}

// The rules about editors and admins compare ranks, and whoever joins has rank 0.
claim 0 == Role.shopper.rank() < Role.editor.rank() < Role.admin.rank()

pub fn with_rank(rank: Int) -> Role {
  Role.all.filter(role => role.rank() <= rank).max_by(role => role.rank()) else :shopper
}
