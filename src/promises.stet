// What a run promises, as claims about the stored bills. Nothing calls this code, and `stet prove`
// proves it. Amounts are in paise.
import time { YearMonth }
import ./access { Viewer }
import ./billing { sheet_for }
import ./bylaws
import ./charge
import ./head { Terms }
import ./ledger { Cell }
import ./run { Draft }
import ./society { Society }
import ./state { State }

// Issues a month as POST /runs does, and returns what the bills were worked out from. The route
// drafts and saves in two steps, and `save` refuses a draft if the revision has moved in between.
pub fn issue(edit state: State, viewer: Viewer, month: YearMonth, now: Moment) -> Society {
  proved require state.is_valid()
  claim if succeeds {
    state.is_valid() and state.holds(result) and result.has_no_repeats()
  }

  claim if succeeds {
    is_permutation(state.issued(), (old state).issued() + [month])
  }

  // Each new bill has one line for each head that applies, with a true working, and no others.
  claim if succeeds {
    every row, (id, _) in result.apartments {
      billing.has_lines(state.bill(id, month), result, month, row)
    }
  }

  // It has one adjustment wherever the earlier bills differ from what's due, and no others.
  claim if succeeds {
    every past in (old state).issued() { is_adjusted(old state, state, result, month, past) }
  }

  claim if succeeds {
    every (id, _) in result.apartments {
      every it in state.bill(id, month).adjustments {
        (old state).issued().has(it.month) and result.has_head(it.head)
      }
    }
  }

  // Afterward, each apartment has been charged just what's due, for every head of every month.
  claim if succeeds {
    every past in state.issued() { is_settled(state, result, past) }
  }

  // So each month's charges keep to its terms, and the new month's charges are just its lines.
  claim if succeeds {
    every past in state.issued() {
      every position in 0..result.heads.size { keeps_terms(state, result, past, position) }
    }
  }

  claim if succeeds {
    every (id, _) in result.apartments {
      every (name, _) in result.heads {
        state.charged(id, month, name)
          == state.bill(id, month).lines_for(name).sum(line => line.amount.units)
      }
    }
  }

  society = access.society(state, viewer)
  ready = run.draft(state, viewer, month, now)
  spec before = state
  run.save(edit state, ready, none, now)

  prove before.runs.row(month) is none
  prove every id: Text { before.bills.row((id, month)) is none }
  prove every id: Text { identical(state.bill(id, month), ready.bill(id)) } by {
    prove state.bills.row((id, month)) is none or ready.bills.any(it => it.0 == id)
    cases ready.bills.any(it => it.0 == id)
  }

  prove every past in before.issued() { is_adjusted(before, state, society, month, past) } by {
    adjusts(before, state, society, ready, past)
  }

  prove every past in state.issued() { is_settled(state, society, past) } by {
    prove past == month or before.issued().has(past)
    settles(before, state, society, month, past)
  }

  prove every past in state.issued() {
    every position in 0..society.heads.size { keeps_terms(state, society, past, position) }
  } by {
    settled_keeps_terms(state, society, past, position)
  }

  prove every (id, _) in society.apartments {
    every (name, _) in society.heads {
      state.charged(id, month, name)
        == state.bill(id, month).lines_for(name).sum(line => line.amount.units)
    }
  } by {
    adds_one_bill(before, state, month, id, month, name)
    prove state.bill(id, month).adjustments_for(month, name).size == 0
  }

  society
}

// Whether all that has been billed for one head of a month keeps to the terms in force.
spec fn keeps_terms(state: State, society: Society, month: YearMonth, position: Int) -> Bool {
  (name, _) = society.heads.get(position) else return false
  terms = bylaws.terms(society, month, position)
    else return every (id, _) in society.apartments { state.charged(id, month, name) == 0 }

  (every row, (id, _) in society.apartments {
    bylaws.allows(society, month, row, terms, state.charged(id, month, name))
  })
    and match terms.method {
      :share(by) => collected(state, society, month, name) == by.total.units
      :percent(by) => every row, (id, _) in society.apartments {
        if bylaws.pays(society, month, row, terms) {
          exact = by.of.sum(base => state.charged(id, month, base)) * by.percent.units
          charge.is_priced(state.charged(id, month, name), exact, 1_000_000, terms.cap)
        }
      }
      :rate(_) | :stopped => true
    }
}

spec fn collected(state: State, society: Society, month: YearMonth, name: Text) -> Int {
  society.apartments.sum(it => state.charged(it.0, month, name))
}

proof fn settled_keeps_terms(state: State, society: Society, month: YearMonth, position: Int) {
  require is_settled(state, society, month), 0 <= position < society.heads.size
  claim keeps_terms(state, society, month, position)

  if sheet_for(society, month) is some(due) {
    due.keeps_bylaws(society, month, position)
    name = society.heads[position].0
    same_sum(
      society.apartments,
      it => state.charged(it.0, month, name),
      range_list(0, society.apartments.size),
      row => due.due(position, row),
    )

    if bylaws.terms(society, month, position) is some(Terms { method: :percent(by), .. }) {
      prove every row, (id, _) in society.apartments {
        by.of.sum(base => state.charged(id, month, base))
          == due.bases(position).sum(it => due.due(it, row))
      } by {
        same_sum(
          by.of,
          base => state.charged(id, month, base),
          due.bases(position),
          it => due.due(it, row),
        )
      }
    }
  }
}

proof fn same_sum<A: Exact, B: Exact>(xs: [A], f: fn(A) -> Int, ys: [B], g: fn(B) -> Int) {
  require xs.size == ys.size, every i in 0..xs.size { f(xs[i]) == g(ys[i]) }
  claim xs.sum(f) == ys.sum(g)
}

spec fn is_adjusted(
  before: State,
  after: State,
  society: Society,
  month: YearMonth,
  past: YearMonth,
) -> Bool {
  sheet_for(society, past) is some(due) and every row, (id, _) in society.apartments {
    every position, (name, _) in society.heads {
      found = after.bill(id, month).adjustments_for(past, name)
      due.is_corrected(position, row, before.charged(id, past, name), found)
    }
  }
}

spec fn is_settled(state: State, society: Society, month: YearMonth) -> Bool {
  sheet_for(society, month) is some(due) and every row, (id, _) in society.apartments {
    every position, (name, _) in society.heads {
      state.charged(id, month, name) == due.due(position, row)
    }
  }
}

proof fn adjusts(before: State, after: State, society: Society, ready: Draft, past: YearMonth) {
  require ready.is_right(before, society), before.issued().has(past)
  require every id: Text { identical(after.bill(id, ready.month), ready.bill(id)) }
  claim is_adjusted(before, after, society, ready.month, past)

  prove every row, (id, _) in society.apartments {
    billing.has_adjustments(ready.bill(id), society, past, ready.charged, row)
      and every (head, _) in society.heads {
        ready.charged.paise(Cell { row, month: past, head }) == before.charged(id, past, head)
      }
  }
}

proof fn settles(before: State, after: State, society: Society, month: YearMonth, past: YearMonth) {
  require before.is_valid(), after.is_valid(), is_next(before, after, month)
  require if past == month {
    sheet_for(society, month) is not none and every row, (id, _) in society.apartments {
      billing.has_lines(after.bill(id, month), society, month, row)
    }
  } else {
    is_adjusted(before, after, society, month, past)
  }

  claim is_settled(after, society, past)

  if sheet_for(society, past) is some(due) {
    prove every row, (id, _) in society.apartments {
      every position, (name, _) in society.heads {
        after.charged(id, past, name) == due.due(position, row)
      }
    } by {
      adds_one_bill(before, after, month, id, past, name)
      prove after.bill(id, month).adjustments_for(month, name).size == 0
      cases past == month
    }
  }
}

// Whether `after` has the bills of `before`, and one later month's.
spec fn is_next(before: State, after: State, month: YearMonth) -> Bool {
  is_permutation(after.issued(), before.issued() + [month]) and every it in before.issued() {
    it < month and every id: Text { identical(after.bill(id, it), before.bill(id, it)) }
  }
}

proof fn adds_one_bill(
  before: State,
  after: State,
  month: YearMonth,
  id: Text,
  past: YearMonth,
  name: Text,
) {
  require before.is_valid(), is_next(before, after, month)
  claim after.charged(id, past, name)
    == before.charged(id, past, name) + after.bill(id, month).charges(month, past, name)
  claim before.charged(id, month, name) == 0

  permutation_sum(
    after.issued(),
    before.issued() + [month],
    it => after.bill(id, it).charges(it, past, name),
  )
  sum_same(
    before.issued(),
    it => after.bill(id, it).charges(it, past, name),
    it => before.bill(id, it).charges(it, past, name),
  )
  prove every it in before.issued() { before.bill(id, it).charges(it, month, name) == 0 }
}
