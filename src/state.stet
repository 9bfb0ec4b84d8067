// The stored data, and the rules that every change to it has to follow.
import server/saved_state { Tx }
import server/store
import ./access
import ./railroad { Stretch }

// Each table's key is its row's name. Every member may see all of it.
pub type State { pub stretches: store.Table<Text, Stretch> = store.Table() }
pub State is store.Tables

pub const database = saved_state.Database<State>.new()

pub State is saved_state.Stored {
  keeps_members = true

  // This runs after every change, whichever route made it. If a rule is broken, nothing is saved.
  fn rules(before: State, after: State, edit tx: Tx) {
    State { stretches: _ } = after  // A new table won't compile until it's listed here.

    tx.guard_rule(
      "only the superintendent changes the layout",
      access.is_superintendent(tx) or after.has_layout_of(before),
    )
  }
}

fn State.has_layout_of(self, before: State) -> Bool {
  @stretches.all_changes(before.stretches, (_, was, now) => was == now)
}
