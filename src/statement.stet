// A bill as plain text, with each line's working in words.
import time { YearMonth }
import ./account { Dues }
import ./bill { Bill, Exemption, ShareWorking, Working }
import ./money { Amount, FourPlaces, Money }
import ./payment { Posting }

pub fn text(id: Str, month: YearMonth, bill: Bill, postings: [Posting]) -> Text {
  var out = "Bill for {id}, {month}\n"
  if not bill.lines.is_empty() { out.add("\nCharges\n") }
  for line in bill.lines {
    out.add(entry(line.label, line.amount))
    out.add("    {explain(line.working, line.amount, line.cap, line.whole_rupees)}\n")
  }

  if not bill.adjustments.is_empty() { out.add("\nAdjustments to earlier months\n") }
  for it in bill.adjustments {
    out.add(entry("{it.label}, {it.month}", it.amount))
    out.add("    Should have been {rupees(it.due)}, and {rupees(it.charged)} was charged.\n")
    why = if it.working is some(working) {
      explain(working, it.due, it.cap, it.whole_rupees)
    } else {
      "It didn't apply."
    }

    out.add("    {why}\n")
  }

  out.add("\n" + entry("Total", bill.total()))
  if account.dues(bill, postings) is some(dues) { add_dues(edit out, dues) }
  out
}

fn add_dues(edit out: Text, dues: Dues) {
  out.add(entry("Previous balance", dues.previous_balance))
  if not dues.payments.is_empty() { out.add("\nLess payments\n") }
  for it in dues.payments {
    label = if it.amount < 0 { "Reversal of receipt" } else { "Receipt" }
    out.add(entry("{label} {it.receipt}, dated {it.date}", it.amount))
  }

  out.add("\n" + entry("Payable, due {dues.due_date}", dues.payable))
}

fn entry(label: Str, amount: Money) -> Text {
  "  {label.pad_end(50)} {rupees(amount).pad_start(16)}\n"
}

// Groups the digits in lakhs and crores, as in ₹12,34,567.00.
fn rupees(amount: Money) -> Text {
  var digits = amount.abs().text(), at = digits.size - "000.00".size
  while at > 0 {
    digits.insert(at, ",")
    at -= 2
  }

  if amount < 0 { "-₹{digits}" } else { "₹{digits}" }
}

fn short<D: Decimal>(number: D) -> Text { number.text().without_trailing_zeros() }

fn explain(working: Working, amount: Amount, cap: Amount?, whole_rupees: Bool) -> Text {
  rounding = if whole_rupees { ", in whole rupees" } else { "" }
  match working {
    :rate(it) => {
      units = if it.per is some(field) { "× {short(it.quantity)} {field}" } else { "an apartment" }
      "₹{short(FourPlaces(it.rate))} {units} is {capped(it.before_cap, cap)}{rounding}."
    }
    :percent(it) => {
      parts = it.of.map(part => "{part.head} {rupees(part.amount)}").join(" + ")
      "{short(FourPlaces(it.percent))}% of {parts} is {capped(it.before_cap, cap)}{rounding}."
    }
    :share(it) if whole_rupees and amount != money.without_paise(amount) =>
      "{explain_share(it, cap, rounding)} It has paise so that the shares add up."
    :share(it) => explain_share(it, cap, rounding)
    :exempt(Exemption { flag: some(flag), value }) =>
      "Exempt, since {flag} is {if value == some(true) { "yes" } else { "no" }}."
    :exempt(_) => "This apartment is exempt."
    :interest(it) => "{rupees(it.overdue)} was overdue after {it.due_date}. "
      + "This is a month's interest at {short(FourPlaces(it.percent))}% a year{rounding}."
  }
}

fn capped(full: Money, cap: Amount?) -> Text {
  if cap is some(limit) and full > limit {
    "{rupees(full)}, capped at {rupees(limit)}"
  } else {
    rupees(full)
  }
}

fn explain_share(share: ShareWorking, cap: Amount?, rounding: Str) -> Text {
  how = if share.by is some(field) { "by {field}" } else { "equally" }
  whole = "{rupees(share.total)} is shared {how}{rounding}"
  if share.total == 0 { return "{whole}." }

  portion = "{rupees(share.divided)} × {short(share.weight)} ÷ {short(share.divided_weight)}"
  match cap {
    some(limit) if share.is_capped => "{whole}. {portion} is over the cap of {rupees(limit)}."
    some(limit) if share.divided != share.total =>
      "{whole}. Once those at the cap of {rupees(limit)} have paid, yours is {portion}."
    else => "{whole}. Yours is {portion}."
  }
}
