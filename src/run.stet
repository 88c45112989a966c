// Drafting a month's bills from the stored data, and saving them.
import time { Date, YearMonth }
import ./access { Viewer }
import ./account { Account }
import ./bill { Bill }
import ./billing { Reworked, TooManyEntries }
import ./calendar
import ./errors
import ./interest { Accrued, IssuedMonth }
import ./ledger { Cell, Ledger }
import ./pages
import ./sheet
import ./society { Society, Unbillable }
import ./state { Run, State }

fn check_turn(state: State, month: YearMonth, now: Moment) {
  claim if succeeds {
    every past in state.issued() { past < month }
  }

  last = state.last_issued()
  calendar.check_turn(last, month, now) catch e {
    fail match e {
      :already_issued =>
        errors.conflict("already_issued", "{month} or a later month has been issued.")
      :earlier_month_first =>
        errors.conflict("earlier_month_first", "The months before {month} come first.")
      :too_early => errors.conflict("too_early", "Bills are issued at most a month in advance.")
    }
  }
}

// Until the last month's due date has passed, nobody knows what's overdue.
fn check_due(state: State, month: YearMonth, now: Moment) {
  last = state.last_issued() else return
  due_date = (state.runs.get(last) else panic("it was just found")).due(last)
  bears_interest = state.interest_terms().at(last) is some(terms) and terms.percent > 0
  if last.months_until(month) == 1 and bears_interest and calendar.today(now) <= due_date {
    fail errors.conflict(
      "not_yet_due",
      "The bills for {last} aren't overdue until after {due_date}.",
    )
  }
}

// The bills that a month would get, as of this revision of the State.
pub type Draft {
  pub readonly month: YearMonth,
  pub readonly due_date: Date,
  pub readonly revision: Int,
  pub readonly bills: List<(Text, Bill)>,
  pub readonly charged: ProofOnly<Ledger>,
  pub readonly accrued: ProofOnly<List<Accrued>>,
}
  claim every (_, bill) in @bills {
    every it in bill.adjustments { it.month < @month }
  }

pub fn draft(state: State, viewer: Viewer, month: YearMonth, now: Moment) -> Draft {
  claim if succeeds { result.month == month and result.revision == state.revision }
  claim if succeeds {
    access.society(state, viewer) returns society and result.is_right(state, society)
  }

  claim if succeeds {
    every (id, bill) in result.bills { state.carries(id, bill.carried, result.due_date) }
  }

  society = access.society(state, viewer)
  check_due(state, month, now)
  check_turn(state, month, now)

  issued = state.runs.all().keys()
  (charged, accounts) = add_up(state, viewer, society, issued)

  // If several things are wrong, the refusal names the first in this order. Interest depends on
  // every month's corrections, so they're found before any bill is drafted.
  var (accrued, drafted) = {
    due = sheet.work_out(society, month)
    reworked = billing.rework(society, issued, charged)
    interest_due = accrue(state, society, accounts, reworked, month)
    bills = billing.draft(society, due, reworked, charged, interest_due)
    (interest_due, bills)
  } catch e {
    fail match e {
      Unbillable(it) => errors.conflict(it.reason.code(), it.message())
      TooManyEntries(it) => errors.conflict("too_many", it.message())
    }
  }

  // The first run fixes where billing starts, so an empty one is surely a mistake.
  if drafted.is_empty() and state.runs.size() == 0 {
    fail errors.conflict("nothing_to_bill", "No apartment has a charge for {month}.")
  }

  due_date = interest.due_date(state.interest_terms(), month)
  spec bare = drafted
  carry_forward(edit drafted, accounts, due_date, proof_only(state))

  // What a bill carries forward makes no difference to its lines and adjustments.
  prove every row, (id, _) in society.apartments {
    billing.is_right(bill_among(drafted, id), society, month, issued, charged, accrued[row], row)
  } by {
    prove drafted.find_where(it => it.0 == id) == bare.find_where(it => it.0 == id)
    billing.ignores_carried(
      bill_among(bare, id),
      bill_among(drafted, id),
      society,
      month,
      issued,
      charged,
      accrued[row],
      row,
    )
  }

  Draft {
    month,
    due_date,
    revision: state.revision,
    bills: drafted,
    charged: proof_only(charged),
    accrued: proof_only(accrued),
  }
}

fn carry_forward(
  edit bills: List<(Text, Bill)>,
  accounts: Map<Text, Account>,
  due_date: Date,
  state: ProofOnly<State>,
) {
  proved require are_accounts(accounts, state)
  claim bills.size == (old bills).size and every at, (id, bill) in bills {
    id == (old bills)[at].0 and identical(bill, Bill { ..(old bills)[at].1, carried: bill.carried })
  }

  claim every (id, bill) in bills { state.carries(id, bill.carried, due_date) }

  for edit it in bills { it.1.carried = accounts[it.0].carry(due_date) }
}

// Reads each issued bill once, for both the ledger and its apartment's account.
fn add_up(
  state: State,
  viewer: Viewer,
  society: Society,
  issued: [YearMonth],
) -> (Ledger, Map<Text, Account>) {
  proved require issued == state.issued()
  claim if succeeds {
    is_ledger(result.0, state, society) and are_accounts(result.1, state)
  }

  var charged = Ledger(society.apartments.size), accounts = Map<Text, Account>()
  for row, (id, _) in society.apartments {
    invariant every cell: Cell {
      charged.paise(cell)
        == if 0 <= cell.row < row {
          state.charged(society.apartments[cell.row].0, cell.month, cell.head)
        } else {
          0
        }
    }

    var account = Account { postings: access.postings(state, viewer, id) }
    spec earlier = charged
    for at, past in issued {
      invariant every cell: Cell {
        charged.paise(cell) - earlier.paise(cell)
          == if cell.row == row {
            issued[..at].sum(
              billed => state.bill(id, billed).charges(billed, cell.month, cell.head)
            )
          } else {
            0
          }
      }

      invariant is_account(account, state, id, issued[..at])

      bill = access.bill(state, viewer, id, past) else Bill {}
      charged.add_bill(row, past, bill)
      account.add_bill(bill)
    }

    accounts[id] = account
  }

  (charged, accounts)
}

// Each apartment's interest, by its row.
fn accrue(
  state: State,
  society: Society,
  accounts: Map<Text, Account>,
  reworked: [Reworked],
  next: YearMonth,
) -> List<Accrued> {
  spec months = state.issued() + [next]
  proved require billing.months_of(reworked) == state.issued() and months.all_distinct(it => it)
  proved require billing.have_totals(reworked, society) and are_accounts(accounts, state)
  claim if succeeds { are_accrued(result, state, society, months) }

  terms = state.interest_terms()
  due_dates = state.runs.all().to_list().map(((month, run)) => run.due(month))
  var accrued = List<Accrued>()
  for row, (id, _) in society.apartments {
    invariant accrued.size == row and every i, lines in accrued {
      interest.is_accrued(lines, months, state.history(society, i))
    }

    account = accounts[id]
    issued = List.filled_by(reworked.size, at => IssuedMonth {
      month: reworked[at].month,
      due_date: due_dates[at],
      as_issued: account.charges[at],
      as_corrected: reworked[at].totals[row],
    })

    prove issued.map(it => it.month) + [next] == months
    prove interest.periods(terms, id, account.postings, issued) == state.history(society, row)
    accrued.push(interest.accrue(terms, id, account.postings, issued, next))
  }

  accrued
}

spec fn are_accrued(
  accrued: [Accrued],
  state: State,
  society: Society,
  months: [YearMonth],
) -> Bool {
  accrued.size == society.apartments.size and every row, lines in accrued {
    interest.is_accrued(lines, months, state.history(society, row))
  }
}

spec fn are_accounts(accounts: Map<Text, Account>, state: State) -> Bool {
  every id: Text {
    if accounts.get(id) is some(it) { is_account(it, state, id, state.issued()) }
  }
}

// Whether it has the apartment's postings, and its bills for these months.
spec fn is_account(account: Account, state: State, id: Text, months: [YearMonth]) -> Bool {
  identical(account.postings[..], state.posted(id))
    and account.billed.units == state.billed(id, months)
    and account.listed == state.listed(id, months)
    and account.charges.size == months.size
    and every at, month in months {
      account.charges[at].units == state.bill(id, month).other_charges()
    }
}

spec fn is_ledger(charged: Ledger, state: State, society: Society) -> Bool {
  every cell: Cell {
    if society.apartments.get(cell.row) is some((id, _)) {
      charged.paise(cell) == state.charged(id, cell.month, cell.head)
    }
  }
}

// The apartment's bill, which is empty if it gets none.
pub spec fn Draft.bill(self, id: Text) -> Bill { bill_among(@bills, id) }

spec fn bill_among(bills: [(Text, Bill)], id: Text) -> Bill {
  if bills.find_where(it => it.0 == id) is some(at) { bills[at].1 } else { Bill {} }
}

// Whether these are the right bills for that society, after those that are stored.
pub spec fn Draft.is_right(self, state: State, society: Society) -> Bool {
  is_ledger(@charged, state, society)
    and are_accrued(@accrued, state, society, state.issued() + [@month])
    and billing.can_work_out(society, state.issued() + [@month])
    and every row, (id, _) in society.apartments {
      billing.is_right(@bill(id), society, @month, state.issued(), @charged, @accrued[row], row)
    }
}

// `previewed` is the revision that the treasurer has seen, if they gave one.
pub fn save(edit state: State, ready: Draft, previewed: Int?, now: Moment) {
  claim if succeeds { (old state).revision == ready.revision }
  claim if succeeds {
    identical(state.fields, old state.fields) and identical(state.heads, old state.heads)
  }

  claim if succeeds { identical(state.apartments, old state.apartments) }
  claim if succeeds {
    identical(state.interest, old state.interest) and identical(state.postings, old state.postings)
  }

  claim if succeeds {
    identical(
      state.runs.entries(),
      (old state).runs.entries()
        + [(ready.month, Run { issued_at: now, due_date: ready.due_date })],
    )
  }

  claim if succeeds {
    every past in (old state).issued() { past < ready.month }
  }

  claim if succeeds and (old state).is_valid() { state.is_valid() }
  claim if succeeds {
    is_permutation(state.issued(), (old state).issued() + [ready.month])
  }

  claim if succeeds { ready.is_saved(old state, state, ready.bills.size) }
  claim if succeeds {
    pages.adds_pages(state.later_pages, old state.later_pages, ready.month)
  }

  month = ready.month
  check_turn(state, month, now)
  if state.revision != ready.revision or (previewed else ready.revision) != ready.revision {
    fail errors.conflict("changed", "Something changed after these bills were worked out.")
  }

  state.runs.insert(month, Run { issued_at: now, due_date: ready.due_date })
  for at, (id, bill) in ready.bills {
    invariant if (old state).is_valid() { state.is_valid() }

    // The bills before this one are stored, and no other has changed.
    invariant ready.is_saved(old state, state, at)
    invariant pages.adds_pages(state.later_pages, old state.later_pages, month)

    if not state.apartments.has(id) { panic("apartments are never removed") }
    pages.insert(edit state, id, month, bill)
  }
}

// Whether the only difference in the stored bills is that the first `count` of these were added.
spec fn Draft.is_saved(self, before: State, after: State, count: Int) -> Bool {
  every key: (Text, YearMonth) {
    if key.1 == @month and @bills.find_where(it => it.0 == key.0) is some(at) and at < count {
      before.bills.row(key) is none
        and after.bills.row(key)?.owner == some(key.0)
        and identical(after.bill(key.0, key.1), @bills[at].1)
    } else {
      identical(after.bills.row(key), before.bills.row(key))
        and identical(after.bill(key.0, key.1), before.bill(key.0, key.1))
    }
  }
}
