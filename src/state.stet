// The stored data, and the rules that every change to it has to follow.
import error
import server/saved_state { Tx }
import server/store
import ./access
import ./railroad { Siding, Stretch }

pub data SidingIndexes { stretch: store.Index<Text> }

pub SidingIndexes is store.Indexes<Text, Siding> {
  fn add_keys(edit self, _name: Text, siding: Siding) { @stretch.add(siding.stretch) }
}

// Each table's key is its row's name. Every member may see all of it.
pub type State {
  pub stretches: store.Table<Text, Stretch> = store.Table(),
  pub sidings: store.Table<Text, Siding, store.InMemory, SidingIndexes> = store.Table(),
}

pub State is store.Tables

pub const database = saved_state.Database<State>.new()

pub fn State.stretch(self, name: Str) -> Stretch {
  @stretches.get(name) else fail error.new(404, "There's no such stretch.", code: "no_such_stretch")
}

pub fn State.siding(self, name: Str) -> Siding {
  @sidings.get(name) else fail error.new(404, "There's no such siding.", code: "no_such_siding")
}

pub State is saved_state.Stored {
  keeps_members = true

  // This runs after every change, whichever route made it. If a rule is broken, nothing is saved.
  fn rules(before: State, after: State, edit tx: Tx) {
    State { stretches: _, sidings: _ } = after  // A new table won't compile until it's listed here.

    tx.guard_rule(
      "only the superintendent changes the layout",
      access.is_superintendent(tx) or after.has_layout_of(before),
    )
  }
}

fn State.has_layout_of(self, before: State) -> Bool {
  @stretches.all_changes(before.stretches, (_, was, now) => was == now)
    and @sidings.all_changes(before.sidings, (_, was, now) => {
      was?.stretch == now?.stretch and was?.kind == now?.kind and was?.length == now?.length
    })
}
