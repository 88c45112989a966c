// The stored data, and the rules that every change to it has to follow.
import server/private_rows { Private }
import server/saved_state { Tx }
import server/store
import ./apartment { Apartment }
import ./field { Field }
import ./head { Head }
import ./role { Role }

pub data Residency { since: Moment }
pub data ResidentIndexes { member: store.Index<Text> }

pub ResidentIndexes is store.Indexes<(Text, Text), Residency> {
  fn add_keys(edit self, key: (Text, Text), _residency: Residency) { @member.add(key.1) }
}

pub type State {
  pub fields: store.Table<Text, Field> = store.Table(),
  pub heads: store.Table<Text, Head> = store.Table(),
  // A private row's owner is its apartment's id.
  pub apartments: store.Table<Text, Private<Apartment>> = store.Table(),
  // By apartment and member.
  pub residents: store.Table<(Text, Text), Residency, store.InMemory, ResidentIndexes> =
    store.Table(),
}

pub State is store.Tables

pub const database = saved_state.Database<State>.new()

pub State is saved_state.Stored {
  keeps_members = true

  fn rules(before: State, after: State, edit tx: Tx) {
    // A new table won't compile until it's listed here.
    State { fields, heads, apartments, residents } = after

    is_treasurer = tx.role == Role.treasurer.rank
    tx.guard_rule(
      "only the treasurer sets charges",
      fields.all_changes(before.fields, (_, _, _) => is_treasurer)
        and heads.all_changes(before.heads, (_, _, _) => is_treasurer),
    )

    is_secretary = tx.role == Role.secretary.rank
    tx.guard_rule(
      "only the secretary changes apartments",
      apartments.all_changes(before.apartments, (_, _, _) => is_secretary)
        and residents.all_changes(before.residents, (_, _, _) => is_secretary),
    )

    // Even one that's no longer billed may be owed an adjustment.
    tx.guard_rule(
      "an apartment is never removed, and owns its row",
      apartments.all_changes(before.apartments, (id, _, row) => row is some(it) and it.owner == id),
    )

    tx.guard_rule(
      "a head is never removed",
      heads.all_changes(before.heads, (name, _, _) => heads.has(name)),
    )
    tx.guard_rule("a field never changes", fields.all_old_rows(before.fields, _ => false))
    tx.guard_rule(
      "there are at most 50 fields",
      fields.size() <= 50,
      message: "A society can have at most 50 fields.",
    )

    tx.guard_rule(
      "there are at most 100 heads",
      heads.size() <= 100,
      message: "A society can have at most 100 charge heads.",
    )

    tx.guard_rule(
      "there are at most 1,000 apartments",
      apartments.size() <= 1_000,
      message: "A society can have at most 1,000 apartments.",
    )
  }
}
