// The stored data, and the rules that every change to it has to follow.
import server/saved_state { Tx }
import server/store
import ./field { Field }
import ./role { Role }

pub type State { pub fields: store.Table<Text, Field> = store.Table() }
pub State is store.Tables

pub const database = saved_state.Database<State>.new()

pub State is saved_state.Stored {
  keeps_members = true

  fn rules(before: State, after: State, edit tx: Tx) {
    State { fields } = after  // A new table won't compile until it's listed here.

    is_treasurer = tx.role == Role.treasurer.rank
    tx.guard_rule(
      "only the treasurer sets charges",
      fields.all_changes(before.fields, (_, _, _) => is_treasurer),
    )

    tx.guard_rule("a field never changes", fields.all_old_rows(before.fields, _ => false))
    tx.guard_rule(
      "there are at most 50 fields",
      fields.size() <= 50,
      message: "A society can have at most 50 fields.",
    )
  }
}
