// Short ways to write a society and its members in a test.
import json
import time { YearMonth }
import server/members
import server/saved_state { Tx }
import ./apartment { Apartment }
import ./field { Field, Value }
import ./head { Head, Terms }
import ./role { Role }
import ./society { Society }
import ./state { database }

// A month of 2026.
pub fn month(number: Int) -> YearMonth { YearMonth { year: 2026, month: number } }

// Three apartments, of 500, 500 and 1,000 square feet, which are billed from January. The second is
// let out.
pub fn three_apartments() -> Society {
  fields = Map.of_pairs([
    (Text("area"), Field { kind: :number }),
    (Text("let_out"), Field { kind: :flag, default: :flag(false) }),
  ])

  var society = Society { fields, heads: [], apartments: [] }
  for (id, area) in [("A-1", 500), ("A-2", 500), ("B-1", 1_000)] {
    var apartment = Apartment {}
    apartment.billed.set(month(1), true)
    apartment.record("area", month(1), :number(field.Hundredths(area)))
    society.apartments.push((id, apartment))
  }

  record(edit society, 1, "let_out", 1, :flag(true))
  society
}

pub fn record(edit society: Society, row: Int, name: Str, from: Int, value: Value?) {
  society.apartments[row].1.record(name, month(from), value)
}

// Adds the head if it's new.
pub fn set_terms(edit society: Society, name: Str, from: Int, terms: Str) {
  if not society.heads.any(it => it.0 == name) {
    society.heads.push((name, Head { label: name.upper_ascii() }))
    society.heads.sort_by(it => it.0[..])
  }

  for edit row in society.heads {
    if row.0 == name {
      row.1.terms.set(month(from), Frozen.of(json.decode_strict<Terms>(terms)))
    }
  }
}

// A change for a member who has `role` now, and had `signed_in_as` when their request began.
pub fn change_by(role: Role, signed_in_as: Role) -> Tx {
  var joining = saved_state.fake_tx("", Moment.epoch())
  id = members.add_account(edit joining, "ann", members.no_password(), database).id
  members.set_role(edit joining, id, role.rank, members.allowed_by_app(), database)

  var tx = saved_state.fake_tx(id, Moment.epoch(), signed_in_as.rank)
  tx.members = joining.members
  tx
}
