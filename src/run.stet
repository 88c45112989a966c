// Drafting a month's bills from the stored data, and saving them.
import time { YearMonth }
import server/private_rows { Private }
import ./access { Viewer }
import ./bill { Bill }
import ./billing { TooManyEntries }
import ./errors
import ./ledger { Ledger }
import ./society { Unbillable }
import ./state { Run, State }

fn check_turn(state: State, month: YearMonth, now: Moment) {
  last = state.last_issued()
  billing.check_turn(last, month, now) catch e {
    fail match e {
      :already_issued =>
        errors.conflict("already_issued", "{month} or a later month has been issued.")
      :earlier_month_first =>
        errors.conflict("earlier_month_first", "The months before {month} come first.")
      :too_early => errors.conflict("too_early", "Bills are issued at most a month in advance.")
    }
  }
}

// The bills that a month would get, as of this revision of the State.
pub type Draft {
  month: YearMonth,
  pub readonly revision: Int,
  pub readonly bills: List<(Text, Bill)>,
}

pub fn draft(state: State, viewer: Viewer, month: YearMonth, now: Moment) -> Draft {
  society = access.society(state, viewer)
  check_turn(state, month, now)

  var charged = Ledger(society.apartments.size)
  for row, (id, _) in society.apartments {
    access.each_bill(state, viewer, id, (past, bill) => charged.add_bill(row, past, bill))
  }

  drafted = billing.draft(society, month, state.runs.all().keys(), charged) catch e {
    fail match e {
      Unbillable(it) => errors.conflict(it.reason.code(), it.message())
      TooManyEntries(_) => errors.conflict(
        "too_many",
        "A run can have {billing.max_entries.with_commas()} entries. Correct fewer months at a time.",
      )
    }
  }

  // The first run fixes where billing starts, so an empty one is surely a mistake.
  if drafted.is_empty() and state.runs.size() == 0 {
    fail errors.conflict("nothing_to_bill", "No apartment has a charge for {month}.")
  }

  Draft { month, revision: state.revision, bills: drafted }
}

// `previewed` is the revision that the treasurer has seen, if they gave one.
pub fn save(edit state: State, ready: Draft, previewed: Int?, now: Moment) {
  month = ready.month
  check_turn(state, month, now)
  if state.revision != ready.revision or (previewed else ready.revision) != ready.revision {
    fail errors.conflict("changed", "Something changed after these bills were worked out.")
  }

  state.runs.insert(month, Run { issued_at: now })
  for (id, bill) in ready.bills {
    invariant every key: (Text, YearMonth) {
      if (old state).bills.row(key) is some(issued) {
        state.bills.row(key) is some(kept) and identical(kept, issued)
      }
    }

    state.bills.insert((id, month), Private(id, bill))
  }
}
