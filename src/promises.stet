// What a run promises, as claims about the stored bills. Nothing calls this code, and `stet prove`
// proves it. Amounts are in paise.
import time { Date, YearMonth }
import ./access { Viewer }
import ./apartment { Apartment }
import ./bill { Adjustment }
import ./billing { sheet_for }
import ./bylaws { Period }
import ./charge
import ./head { Terms }
import ./interest
import ./ledger { Cell }
import ./money { Amount }
import ./payment
import ./run { Draft }
import ./society { Society }
import ./state { State }

part lemmas/promises

// Issues a month as POST /runs does, and returns what the bills were worked out from. The route
// drafts and saves in two steps, and `save` refuses a draft if the revision has moved in between.
pub fn issue(edit state: State, viewer: Viewer, month: YearMonth, now: Moment) -> Society {
  proved require state.is_valid()
  claim if succeeds {
    state.is_valid() and state.holds(result) and result.has_no_repeats()
  }

  claim if succeeds {
    (old state).holds(result) and is_next(old state, state, month)
  }

  // Each new bill has one line for each head that applies, with a true working, and no others.
  claim if succeeds {
    every row, (id, _) in result.apartments {
      billing.has_lines(state.bill(id, month), result, month, row)
    }
  }

  // It has one adjustment wherever the earlier bills differ from what's due, and no others.
  claim if succeeds {
    every past in (old state).issued() { is_adjusted(old state, state, result, month, past) }
  }

  claim if succeeds {
    every (id, _) in result.apartments {
      every it in state.bill(id, month).adjustments {
        (old state).issued().has(it.month) and billing.is_known(result, it.head)
      }
    }
  }

  // Afterward, each apartment has been charged just what's due, for every head of every month.
  claim if succeeds {
    every past in state.issued() { is_settled(state, result, past) }
  }

  // So each month's charges keep to its terms, and the new month's charges are just its lines.
  claim if succeeds {
    every past in state.issued() {
      every position in 0..result.heads.size { keeps_terms(state, result, past, position) }
    }
  }

  claim if succeeds {
    every (id, _) in result.apartments {
      every (name, _) in result.heads {
        state.charged(id, month, name)
          == state.bill(id, month).lines_for(name).sum(line => line.amount.units)
      }
    }
  }

  // Each new bill ends with the month's interest if that's above zero, and has one adjustment for
  // each month whose interest differs from what was charged.
  claim if succeeds {
    every row, (id, _) in result.apartments {
      bills_interest(old state, state, id, month, (old state).history(result, row))
    }
  }

  // Afterward, each month's interest goes by the payments' dates, whenever they were recorded.
  claim if succeeds {
    every row, (id, _) in result.apartments {
      is_interest_settled(state, id, state.history(result, row))
    }
  }

  // Whoever paid on time what the months should have come to is left with no interest. So is
  // whoever paid what they were billed, whichever charges are corrected later.
  claim if succeeds {
    every (id, _) in result.apartments {
      every at, past in state.issued() {
        if paid_on_time(state, result, id, at) { state.charged(id, past, interest.name) == 0 }
      }
    }
  }

  // Each new bill lists the payments and reversals from where the last left off up to the latest.
  claim if succeeds {
    state.runs.row(month) is some(issued) and every (id, _) in result.apartments {
      state.bills.row((id, month)) is none
        or (old state).carries(id, state.bill(id, month).carried, issued.due(month))
    }
  }

  // What it asks for is all the apartment's bills, less all its payments, net of reversals.
  claim if succeeds {
    every (id, _) in result.apartments {
      state.bills.row((id, month)) is none or asks_for_balance(state, id, month)
    }
  }

  society = access.society(state, viewer)
  ready = run.draft(state, viewer, month, now)
  spec before = state
  run.save(edit state, ready, none, now)

  prove every id: Text { identical(state.bill(id, month), ready.bill(id)) }

  prove every past in before.issued() { is_adjusted(before, state, society, month, past) } by {
    adjusts(before, state, society, ready, past)
  }

  prove every past in state.issued() { is_settled(state, society, past) } by {
    settles(before, state, society, month, past)
  }

  prove every past in state.issued() {
    every position in 0..society.heads.size { keeps_terms(state, society, past, position) }
  } by {
    settled_keeps_terms(state, society, past, position)
  }

  prove every (id, _) in society.apartments {
    every (name, _) in society.heads {
      state.charged(id, month, name)
        == state.bill(id, month).lines_for(name).sum(line => line.amount.units)
    }
  } by {
    adds_one_bill(before, state, month, id, month, name)
    prove state.bill(id, month).adjustments_for(month, name).size == 0
  }

  prove every row, (id, _) in society.apartments {
    bills_interest(before, state, id, month, before.history(society, row))
      and is_interest_settled(state, id, state.history(society, row))
  } by {
    adjusts_interest(before, state, society, ready, row)
    extends_history(before, state, society, row, month)
    settles_interest(before, state, society, row, month)
  }

  prove every row, (id, _) in society.apartments {
    every at, past in state.issued() {
      if paid_on_time(state, society, id, at) { state.charged(id, past, interest.name) == 0 }
    }
  } by {
    if paid_on_time(state, society, id, at) { spares_punctual(state, society, row, id, at) }
  }

  prove every id: Text {
    if state.bills.row((id, month)) is not none {
      before.carries(id, state.bill(id, month).carried, ready.due_date)
        and asks_for_balance(state, id, month)
    }
  } by {
    carries_balance(before, state, id, month, ready.due_date)
  }

  society
}

// A correction isn't billed again: if nothing is edited after a run, the next has no adjustments.
pub fn is_not_adjusted_again(
  edit state: State,
  viewer: Viewer,
  month: YearMonth,
  next: YearMonth,
  now: Moment,
) -> Society {
  proved require state.is_valid()
  claim if succeeds {
    state.holds(result)
      and every (id, _) in result.apartments { state.bill(id, next).adjustments.size == 0 }
  }

  was = issue(edit state, viewer, month, now)
  spec between = state
  society = issue(edit state, viewer, next, now)
  proof {
    same_society(between, was, society)
    prove every (id, _) in society.apartments { state.bill(id, next).adjustments.size == 0 } by {
      if state.bill(id, next).adjustments.first() is some(it) {
        prove is_settled(between, society, it.month)
        prove is_adjusted(between, state, society, next, it.month)
        prove state.bill(id, next).adjustments_for(it.month, it.head).size == 0
      }
    }
  }

  society
}

// If a head shares out the same total for `past` as it did at the last run, the next run's
// adjustments to it add up to zero. `edited` is the data after any edits in between, which may add
// apartments and heads, and change any details and terms.
pub fn redistributes_to_zero(
  edit state: State,
  edit edited: State,
  viewer: Viewer,
  month: YearMonth,
  next: YearMonth,
  now: Moment,
  past: YearMonth,
  name: Text,
  total: Amount,
) -> ProofOnly<Bool> {
  proved require state.is_valid() and edited.is_valid()
  claim if succeeds { result }

  was = issue(edit state, viewer, month, now)
  spec between = edited
  society = issue(edit edited, viewer, next, now)
  spec applies = identical(between.bills, state.bills)
    and identical(between.later_pages, state.later_pages)
    and identical(between.runs, state.runs)
    and is_among(was.apartments, society.apartments)
    and state.issued().has(past)
    and shares_out(was, past, name, total)
    and shares_out(society, past, name, total)

  proof {
    if applies {
      // The bills come to the total both before and after, so what the run adds comes to nothing.
      prove collected(state, was, past, name) == total.units
      prove edited.issued().has(past) and past != next
      prove collected(edited, society, past, name) == total.units
      newcomers_paid_nothing(state, was, society, past, name)
      collects_adjustments(between, edited, society, next, past, name)
    }
  }

  proof_only(not applies or net(edited, society, next, past, name) == 0)
}

spec fn shares_out(society: Society, month: YearMonth, name: Text, total: Amount) -> Bool {
  any position, (it, _) in society.heads {
    it == name
      and bylaws.terms(society, month, position) is some(Terms { method: :share(by), .. })
      and by.total == total
  }
}

spec fn is_among(few: [(Text, Apartment)], all: [(Text, Apartment)]) -> Bool {
  every (id, _) in few { all.any(it => it.0 == id) }
}

// The sum of the adjustments to one head of `past`, on all of a month's bills.
spec fn net(state: State, society: Society, month: YearMonth, past: YearMonth, name: Text) -> Int {
  society.apartments.sum(it => {
    state.bill(it.0, month).adjustments_for(past, name).sum(found => found.amount.units)
  })
}

// Whether all that has been billed for one head of a month keeps to the terms in force.
spec fn keeps_terms(state: State, society: Society, month: YearMonth, position: Int) -> Bool {
  (name, _) = society.heads.get(position) else return false
  terms = bylaws.terms(society, month, position)
    else return every (id, _) in society.apartments { state.charged(id, month, name) == 0 }

  (every row, (id, _) in society.apartments {
    bylaws.allows(society, month, row, terms, state.charged(id, month, name))
  })
    and match terms.method {
      :share(by) => collected(state, society, month, name) == by.total.units
      :percent(by) => every row, (id, _) in society.apartments {
        if bylaws.pays(society, month, row, terms) {
          exact = by.of.sum(base => state.charged(id, month, base)) * by.percent.units
          charge.is_priced(
            state.charged(id, month, name),
            exact,
            1_000_000,
            terms.cap,
            terms.whole_rupees,
          )
        }
      }
      :rate(_) | :stopped => true
    }
}

spec fn collected(state: State, society: Society, month: YearMonth, name: Text) -> Int {
  society.apartments.sum(it => state.charged(it.0, month, name))
}

spec fn is_adjusted(
  before: State,
  after: State,
  society: Society,
  month: YearMonth,
  past: YearMonth,
) -> Bool {
  sheet_for(society, past) is some(due) and every row, (id, _) in society.apartments {
    every position, (name, _) in society.heads {
      found = after.bill(id, month).adjustments_for(past, name)
      due.is_corrected(position, row, before.charged(id, past, name), found)
    }
  }
}

spec fn is_settled(state: State, society: Society, month: YearMonth) -> Bool {
  sheet_for(society, month) is some(due) and every row, (id, _) in society.apartments {
    every position, (name, _) in society.heads {
      state.charged(id, month, name) == due.due(position, row)
    }
  }
}

spec fn bills_interest(
  before: State,
  after: State,
  id: Text,
  month: YearMonth,
  history: [Period],
) -> Bool {
  bill = after.bill(id, month)
  line = bill.lines_for(interest.name).first()
  history.size == before.issued().size
    and billing.has_interest_line(bill, line)
    and interest.is_line(line, history)
    and every at, past in before.issued() {
      charged = before.charged(id, past, interest.name)
      is_interest_adjusted(history[..at], charged, bill.adjustments_for(past, interest.name))
    }
}

spec fn is_interest_adjusted(history: [Period], charged: Int, found: [Adjustment]) -> Bool {
  if charged == bylaws.unpaid(history).next_interest { return found.size == 0 }
  [it] = found else return false
  it.charged.units == charged
    and bylaws.is_interest(history, it.due.units, it.working, it.whole_rupees)
}

spec fn is_interest_settled(state: State, id: Text, history: [Period]) -> Bool {
  history.size == state.issued().size and every at, month in state.issued() {
    state.charged(id, month, interest.name) == bylaws.unpaid(history[..at]).next_interest
  }
}

// Whether, by each of the first `count` due dates, the apartment had paid all the charges for the
// months so far: either as their bills were issued, or as adjustments have corrected them since.
spec fn paid_on_time(state: State, society: Society, id: Text, count: Int) -> Bool {
  every at, (month, issued) in state.runs.entries() {
    (paid, months) = (bylaws.paid_by(state.posted(id), issued.due(month)), state.issued()[..at + 1])
    at >= count
      or paid >= months.sum(past => state.bill(id, past).other_charges())
      or paid >= months.sum(past => corrected(state, society, id, past))
  }
}

spec fn corrected(state: State, society: Society, id: Text, month: YearMonth) -> Int {
  society.heads.sum(it => state.charged(id, month, it.0))
}

// `account.dues` claims that the sum on the left is what the bill shows as payable.
spec fn asks_for_balance(state: State, id: Text, month: YearMonth) -> Bool {
  (bill, posted) = (state.bill(id, month), state.posted(id))
  bill.carried is some(it)
    and it.first <= it.end <= posted.size
    and it.previous_balance.units + bill.paise() - payment.paise(posted[it.first..it.end])
      == state.billed(id, state.issued()) - payment.paise(posted)
}

// Whether `after` has the bills of `before`, and one later month's.
spec fn is_next(before: State, after: State, month: YearMonth) -> Bool {
  is_permutation(after.issued(), before.issued() + [month]) and every it in before.issued() {
    it < month and every id: Text { identical(after.bill(id, it), before.bill(id, it)) }
  }
}
