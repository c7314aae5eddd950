// The stored data, and the rules that it follows. Rows are kept in memory, and each change is
// synced to a log on disk before its response is sent.
import server/saved_state { Tx }
import server/store
import ./names { Name }

pub const admin_role = 1

// A neighbourhood that's mapped as a whole.
pub data Area { name: Name }

pub type State { pub areas: store.Table<Text, Area> = store.Table() }
pub State is store.Tables

pub const database = saved_state.Database<State>.new()

// Deletes a removed member's rows. The library calls it as that member.
pub fn State.remove_member(edit self, edit _tx: Tx, _member_id: Str) {
  State { areas: _ } = self  // A new table won't compile until it's listed here.
}

pub State is saved_state.Stored {
  keeps_members = true

  // This runs after every change, whichever route made it. If a rule is broken, nothing is saved.
  fn rules(before: State, after: State, edit tx: Tx) {
    State { areas } = after  // A new table won't compile until it's listed here.

    is_admin = tx.role >= admin_role
    tx.guard_rule(
      "only an admin names areas",
      areas.all_changes(before.areas, (_, _, _) => is_admin),
    )
  }
}
