// Who pays a head in a month and by what, and who owes interest. These are the terms that claims
// use. They read the timelines themselves, and share no other code with what they judge.
import time { Date, YearMonth }
import ./bill { Exemption, Working }
import ./charge
import ./field { Value }
import ./head { Terms }
import ./interest
import ./label { Label }
import ./payment { Posting }
import ./society { Society }
import ./timeline { Timeline }

// Returns none if the head hasn't begun, or is stopped.
pub spec fn terms(society: Society, month: YearMonth, position: Int) -> Terms? {
  found = try (try society.heads.get(position)).1.terms.at(month)
  if found.method is :stopped { none } else { found }
}

pub spec fn is_billed(society: Society, month: YearMonth, row: Int) -> Bool {
  society.apartments.get(row) is some((_, it)) and it.billed.at(month) == some(true)
}

// The apartment's own value for that month, or else the field's default.
pub spec fn value(society: Society, month: YearMonth, row: Int, field: Str) -> Value? {
  apartment = (try society.apartments.get(row)).1
  if apartment.details.get(field) is some(history) and history.at(month) is some(own) { return own }
  (try society.fields.get(field)).default
}

pub spec fn is_named(society: Society, row: Int, ids: Set<Text>) -> Bool {
  society.apartments.get(row) is some((id, _)) and ids.has(id)
}

pub spec fn is_exempt(society: Society, month: YearMonth, row: Int, given: Terms) -> Bool {
  is_named(society, row, given.exempt_apartments)
    or (any flag in given.only_if { value(society, month, row, flag) is some(:flag(false)) })
    or (any flag in given.exempt_if { value(society, month, row, flag) is some(:flag(true)) })
}

// Whether `hundredths` is how much the apartment has of a field. Without a field it has 1.
pub spec fn has_units(
  society: Society,
  month: YearMonth,
  row: Int,
  field: Text?,
  hundredths: Int,
) -> Bool {
  name = field else return hundredths == 100
  match value(society, month, row, name) {
    some(:number(quantity)) => hundredths == quantity.units
    some(:flag(is_set)) => hundredths == if is_set { 100 } else { 0 }
    none => false
  }
}

// Whether the reason that a line gives for an exemption is true, and is one of the head's.
pub spec fn is_reason(
  society: Society,
  month: YearMonth,
  row: Int,
  given: Terms,
  reason: Exemption,
) -> Bool {
  flag = reason.flag else return is_named(society, row, given.exempt_apartments)
  is_set = reason.value else return false
  value(society, month, row, flag) == some(:flag(is_set))
    and if is_set { given.exempt_if.has(flag) } else { given.only_if.has(flag) }
}

// Whether `paise` is what this apartment may be charged under these terms, leaving aside how much a
// share or a percentage comes to.
pub spec fn allows(society: Society, month: YearMonth, row: Int, given: Terms, paise: Int) -> Bool {
  if not pays(society, month, row, given) { return paise == 0 }
  0 <= paise
    and (if given.cap is some(cap) { paise <= cap.units })
    and (if has_no_paise(given) { paise % 100 == 0 })
    and if given.method is :rate(by) {
      any units: Int {
        has_units(society, month, row, by.per, units)
          and charge.is_priced(paise, units * by.rate.units, 10_000, given.cap, given.whole_rupees)
      }
    }
}

// Whether these terms rule out paise. A share whose total or cap has paise may need them to add up.
pub spec fn has_no_paise(given: Terms) -> Bool {
  given.whole_rupees
    and if given.method is :share(by) {
      by.total.units % 100 == 0 and (given.cap else by.total).units % 100 == 0
    }
}

pub spec fn pays(society: Society, month: YearMonth, row: Int, given: Terms) -> Bool {
  is_billed(society, month, row) and not is_exempt(society, month, row, given)
}

// One issued month of an apartment's account. `charges` is its bill as issued, and `corrected` is
// what its lines should have been, both apart from interest. `paid` is all that's dated up to its
// due date. Nothing here says when a payment was recorded.
pub spec data Period {
  due_date: Date,
  percent: Int,
  whole_rupees: Bool,
  charges: Int,
  corrected: Int,
  paid: Int,
}

pub spec fn period(
  dated: Timeline<interest.Terms>,
  id: Str,
  month: YearMonth,
  due_date: Date,
  charges: Int,
  corrected: Int,
  postings: [Posting],
) -> Period {
  Period {
    due_date,
    percent: if dated.at(month) is some(it) and not it.exempt_apartments.has(id) {
      it.percent.units
    } else {
      0
    },
    whole_rupees: dated.at(month) is some(it) and it.whole_rupees,
    charges,
    corrected,
    paid: paid_by(postings, due_date),
  }
}

pub spec fn paid_by(postings: [Posting], date: Date) -> Int {
  postings.sum(it => if it.date <= date { it.amount.units } else { 0 })
}

// The order in which payments and reversals were recorded makes no difference to interest.
pub proof fn order_is_ignored(a: [Posting], b: [Posting], date: Date) {
  require is_permutation(a, b)
  claim paid_by(a, date) == paid_by(b, date)
}

// A reversed payment counts as never made, in the balance and on every due date.
pub proof fn reversal_cancels(others: [Posting], paid: Posting, reason: Label, date: Date) {
  require paid.amount > 0

  spec all = others + [paid, paid.reversal(reason)]
  claim paid_by(all, date) == paid_by(others, date) and payment.paise(all) == payment.paise(others)
}

// The charges that count by the last of these months' due dates.
pub spec fn chargeable(history: [Period]) -> Int {
  min(history.sum(it => it.charges), history.sum(it => it.corrected))
}

// What's unpaid after a due date, the payments counted so far, and the next month's interest.
pub spec data Unpaid { interest: Int, charges: Int, counted: Int, next_interest: Int }

pub spec fn unpaid(history: [Period]) -> Unpaid {
  last = history.last() else return Unpaid { interest: 0, charges: 0, counted: 0, next_interest: 0 }
  earlier = history[..history.size - 1]
  before = unpaid(earlier)
  left = before.interest + before.next_interest - (last.paid - before.counted)
  charges = before.charges + chargeable(history) - chargeable(earlier) + min(left, 0)
  Unpaid {
    interest: max(left, 0),
    charges,
    counted: last.paid,
    next_interest: monthly(max(charges, 0), last.percent, last.whole_rupees),
  }
}

// Paise × percent ÷ 1,200, with a half going up. The percent is in ten-thousandths.
pub spec fn monthly(overdue: Int, percent: Int, whole_rupees: Bool) -> Int {
  claim if whole_rupees and overdue >= 0 and percent >= 0 {
    result % 100 == 0 and (result * 12_000_000 - overdue * percent).abs() < 100 * 12_000_000
  }

  if whole_rupees {
    return (overdue * percent + 600_000_000) / 1_200_000_000 * 100
  }

  (overdue * percent + 6_000_000) / 12_000_000
}

// Whether this is the interest for the month after `history`, with a true working if it's above 0.
pub spec fn is_interest(
  history: [Period],
  paise: Int,
  working: Working?,
  whole_rupees: Bool,
) -> Bool {
  paise == unpaid(history).next_interest
    and if paise == 0 {
      working is none and not whole_rupees
    } else {
      working is some(:interest(it))
        and history.last() is some(last)
        and it.overdue.units == unpaid(history).charges
        and it.percent.units == last.percent
        and it.due_date == last.due_date
        and whole_rupees == last.whole_rupees
    }
}

// Whoever has paid the charges so far by each due date, as billed or as corrected, owes no
// interest.
pub proof fn punctual_owe_nothing(history: [Period]) {
  require every at, it in history { it.paid >= chargeable(history[..at + 1]) }

  spec left = unpaid(history)
  claim left.next_interest == 0
  claim left.interest + left.charges == chargeable(history) - left.counted

  if history.size > 0 { punctual_owe_nothing(history[..history.size - 1]) }
}
