// The steps behind the claims in src/promises.stet.
part of promises

proof fn settled_keeps_terms(state: State, society: Society, month: YearMonth, position: Int) {
  require is_settled(state, society, month), 0 <= position < society.heads.size
  claim keeps_terms(state, society, month, position)

  if sheet_for(society, month) is some(due) {
    due.keeps_bylaws(society, month, position)
    name = society.heads[position].0
    same_sum(
      society.apartments,
      it => state.charged(it.0, month, name),
      range_list(0, society.apartments.size),
      row => due.due(position, row),
    )

    if bylaws.terms(society, month, position) is some(Terms { method: :percent(by), .. }) {
      prove every row, (id, _) in society.apartments {
        by.of.sum(base => state.charged(id, month, base))
          == due.bases(position).sum(it => due.due(it, row))
      } by {
        same_sum(
          by.of,
          base => state.charged(id, month, base),
          due.bases(position),
          it => due.due(it, row),
        )
      }
    }
  }
}

proof fn same_sum<A: Exact, B: Exact>(xs: [A], f: fn(A) -> Int, ys: [B], g: fn(B) -> Int) {
  require xs.size == ys.size, every i in 0..xs.size { f(xs[i]) == g(ys[i]) }
  claim xs.sum(f) == ys.sum(g)
}

proof fn adjusts(before: State, after: State, society: Society, ready: Draft, past: YearMonth) {
  require ready.is_right(before, society), before.issued().has(past)
  require every id: Text { identical(after.bill(id, ready.month), ready.bill(id)) }
  claim is_adjusted(before, after, society, ready.month, past)

  prove every row, (id, _) in society.apartments {
    billing.has_adjustments(ready.bill(id), society, past, ready.charged, row)
      and every (head, _) in society.heads {
        ready.charged.paise(Cell { row, month: past, head }) == before.charged(id, past, head)
      }
  }
}

proof fn settles(before: State, after: State, society: Society, month: YearMonth, past: YearMonth) {
  require before.is_valid(), after.is_valid(), is_next(before, after, month)
  require if past == month {
    sheet_for(society, month) is not none and every row, (id, _) in society.apartments {
      billing.has_lines(after.bill(id, month), society, month, row)
    }
  } else {
    is_adjusted(before, after, society, month, past)
  }

  claim is_settled(after, society, past)

  if sheet_for(society, past) is some(due) {
    prove every row, (id, _) in society.apartments {
      every position, (name, _) in society.heads {
        after.charged(id, past, name) == due.due(position, row)
      }
    } by {
      adds_one_bill(before, after, month, id, past, name)
      prove after.bill(id, month).adjustments_for(month, name).size == 0
    }
  }
}

proof fn adds_one_bill(
  before: State,
  after: State,
  month: YearMonth,
  id: Text,
  past: YearMonth,
  name: Text,
) {
  require before.is_valid(), is_next(before, after, month)
  claim after.charged(id, past, name)
    == before.charged(id, past, name) + after.bill(id, month).charges(month, past, name)
  claim before.charged(id, month, name) == 0

  prove every it in before.issued() { before.bill(id, it).charges(it, month, name) == 0 }
}

proof fn same_society(state: State, a: Society, b: Society) {
  require state.holds(a), state.holds(b)
  claim identical(a, b)
}

proof fn collects_adjustments(
  before: State,
  after: State,
  society: Society,
  month: YearMonth,
  past: YearMonth,
  name: Text,
) {
  require before.is_valid(), is_next(before, after, month), past != month
  claim collected(after, society, past, name)
    == collected(before, society, past, name) + net(after, society, month, past, name)

  prove every (id, _) in society.apartments {
    after.charged(id, past, name)
      == before.charged(id, past, name)
        + after.bill(id, month).adjustments_for(past, name).sum(found => found.amount.units)
  }
}

// An apartment that's added after a run has no bills yet.
proof fn newcomers_paid_nothing(
  state: State,
  was: Society,
  society: Society,
  past: YearMonth,
  name: Text,
) {
  require state.is_valid(), state.holds(was), is_among(was.apartments, society.apartments)
  require was.has_no_repeats(), society.has_no_repeats()
  claim collected(state, society, past, name) == collected(state, was, past, name)

  sum_of_more(was.apartments, society.apartments, id => state.charged(id, past, name))
}

proof fn sum_of_more(few: [(Text, Apartment)], all: [(Text, Apartment)], f: fn(Text) -> Int) {
  require few.all_distinct(it => it.0), all.all_distinct(it => it.0), is_among(few, all)
  require every (id, _) in all { few.any(it => it.0 == id) or f(id) == 0 }
  claim all.sum(it => f(it.0)) == few.sum(it => f(it.0))

  sum_by_rows_or_columns(
    few,
    all,
    (a, b) => if a.0 == b.0 { f(a.0) } else { 0 },
    it => f(it.0),
    it => f(it.0),
  )
}

proof fn adjusts_interest(before: State, after: State, society: Society, ready: Draft, row: Int) {
  require ready.is_right(before, society), 0 <= row < society.apartments.size

  spec id = society.apartments[row].0

  require identical(after.bill(id, ready.month), ready.bill(id))

  claim bills_interest(before, after, id, ready.month, before.history(society, row))

  months = before.issued() + [ready.month]
  prove interest.is_accrued(ready.accrued[row], months, before.history(society, row))
  prove interest.is_line(ready.accrued[row].get(ready.month), before.history(society, row))
  prove every at, past in before.issued() {
    months[at] == past
      and interest.is_line(ready.accrued[row].get(past), before.history(society, row)[..at])
      and ready.charged.paise(Cell { row, month: past, head: interest.name })
        == before.charged(id, past, interest.name)
  }
}

proof fn extends_history(
  before: State,
  after: State,
  society: Society,
  row: Int,
  month: YearMonth,
) {
  require is_next(before, after, month), before.runs.entries().is_prefix_of(after.runs.entries())
  require identical(after.interest, before.interest), identical(after.postings, before.postings)
  claim before.history(society, row).is_prefix_of(after.history(society, row))
}

proof fn settles_interest(
  before: State,
  after: State,
  society: Society,
  row: Int,
  month: YearMonth,
) {
  require 0 <= row < society.apartments.size

  spec id = society.apartments[row].0

  require before.is_valid(), after.is_valid(), is_next(before, after, month)
  require after.issued() == before.issued() + [month]
  require before.history(society, row).is_prefix_of(after.history(society, row)),
    bills_interest(before, after, id, month, before.history(society, row))

  claim is_interest_settled(after, id, after.history(society, row))

  prove every at, past in after.issued() {
    after.charged(id, past, interest.name)
      == bylaws.unpaid(after.history(society, row)[..at]).next_interest
  } by {
    adds_one_bill(before, after, month, id, past, interest.name)
    prove after.bill(id, month).adjustments_for(month, interest.name).size == 0
    prove after.history(society, row)[..at] == before.history(society, row)[..at]
  }
}

proof fn spares_punctual(state: State, society: Society, row: Int, id: Text, count: Int) {
  require 0 <= row < society.apartments.size, society.apartments[row].0 == id
  require 0 <= count < state.issued().size

  spec history = state.history(society, row)

  require every past in state.issued() { is_settled(state, society, past) }
  require is_interest_settled(state, id, history), paid_on_time(state, society, id, count)

  claim state.charged(id, state.issued()[count], interest.name) == 0

  // The adjustments have brought each month's charges to what's due.
  prove every past in state.issued() {
    corrected(state, society, id, past) == billing.total_due(society, past, row)
  }

  prove every at in 0..count { history[at].paid >= bylaws.chargeable(history[..at + 1]) } by {
    (periods, months) = (history[..at + 1], state.issued()[..at + 1])
    same_sum(periods, it => it.charges, months, past => state.bill(id, past).other_charges())
    same_sum(periods, it => it.corrected, months, past => corrected(state, society, id, past))
  }

  bylaws.punctual_owe_nothing(history[..count])
}

proof fn carries_balance(before: State, after: State, id: Text, month: YearMonth, due_date: Date) {
  require is_next(before, after, month), identical(after.postings, before.postings)
  require before.carries(id, after.bill(id, month).carried, due_date)
  claim asks_for_balance(after, id, month)

  prove identical(after.posted(id), before.posted(id))

  sum_same(before.issued(), it => after.bill(id, it).paise(), it => before.bill(id, it).paise())
  prove after.billed(id, after.issued())
    == before.billed(id, before.issued()) + after.bill(id, month).paise()
}
