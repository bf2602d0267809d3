// Each account has one role, which is saved as its rank (`user.role`). A role includes those below
// it. An export that takes `Staff` in place of `User` refuses anyone below an editor.
import calls

pub type Role = reader | reporter | editor | admin

// The gap is for roles that are added later, since a saved rank can't change its meaning.
pub table Role.rank(self) -> Int {
  :reader   => 0
  :reporter => 1
  :editor   => 2
  :admin    => 5
}

// The store's rules and the code that keeps them both go by these ranks.
claim every role: Role {
  (role.rank() >= Role.reporter.rank()) == (role is not :reader)
    and (role.rank() >= Role.editor.rank()) == (role is :editor | :admin)
    and (role.rank() >= Role.admin.rank()) == (role is :admin)
}

pub fn with_rank(rank: Int) -> Role {
  Role.all.filter(role => role.rank() <= rank).max_by(role => role.rank()) else :reader
}

pub fn check_at_least(rank: Int, least: Role) {
  if rank < least.rank() { fail calls.forbidden("You aren't allowed to do that.") }
}
