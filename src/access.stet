// Who may do what. Any member may read everything, and each role may do all that those below it
// may.
import error
import json { Json }
import server/members
import server/saved_state { Tx }
import server/verbs
import ./railroad { Train }

// A member's rank is saved with their account, so these can't be renumbered.
pub const dispatcher_rank = 1
pub const superintendent_rank = 2

pub table Role   | rank: Int {
  crew           | 0
  dispatcher     | dispatcher_rank
  superintendent | superintendent_rank
}

pub Role is Json

pub fn Role.of_rank(rank: Int) -> Role {
  Role.all.first_where(role => role.rank == rank) else panic("only a Role's rank is ever saved")
}

// A handler that takes one of these as its caller refuses lower roles with 403.
pub type Dispatcher = verbs.HasRole<Text, dispatcher_rank>
pub type Superintendent = verbs.HasRole<Text, superintendent_rank>

pub fn is_dispatcher(tx: Tx) -> Bool { tx.role >= dispatcher_rank }
pub fn is_superintendent(tx: Tx) -> Bool { tx.role >= superintendent_rank }

// A dispatcher may report for any train, as when its crew calls in by radio.
pub fn may_report_for(tx: Tx, train: Train) -> Bool {
  is_dispatcher(tx) or train.crew.any(member => member.id == tx.user_id)
}

pub fn check_crew(tx: Tx, train: Train) {
  if not may_report_for(tx, train) {
    fail error.forbidden("You aren't on that train's crew.", code: "not_your_train")
  }
}

// A superintendent manages every account but their own. So the club can replace one who has left,
// and can't be left with none.
pub fn to_manage(tx: Tx, member_id: Str) -> members.Permission {
  if not is_superintendent(tx) { fail error.forbidden() }
  if member_id == tx.user_id {
    fail error.forbidden("Another superintendent has to do that.", code: "own_account")
  }

  members.allowed_by_app()
}
