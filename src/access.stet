// Who may do what. Any member may read everything, and each role may do all that those below it
// may.
import server/saved_state { Tx }
import server/verbs

// These are saved with each member, so they can't be renumbered.
pub const superintendent_rank = 2

// A handler that takes this as its caller refuses lower roles with 403.
pub type Superintendent = verbs.HasRole<Text, superintendent_rank>

pub fn is_superintendent(tx: Tx) -> Bool { tx.role >= superintendent_rank }
