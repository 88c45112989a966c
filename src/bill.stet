// What a resident is given. A line holds every figure that it was worked out from, so it can be
// checked without the heads and details, which may have changed since.
import json { Json }
import time { Date, YearMonth }
import ./field { Hundredths }
import ./head { Percent, Rate }
import ./interest { YearlyPercent }
import ./money { Amount, Money }

// `carried` is none on a bill that was issued before there were payments.
pub data Bill {
  lines: List<Line> = [],
  adjustments: List<Adjustment> = [],
  carried: Carried? = none,
}

// What a bill brings forward. It lists the apartment's postings from position `first` to just
// before `end`. They never change, and nothing limits their number, so they aren't copied into its
// row.
pub data Carried { due_date: Date, previous_balance: Money, first: Size, end: Size }

pub fn Bill.total(self) -> Money {
  claim result.units == @paise()

  @lines.sum(line => Money(line.amount)) + @adjustments.sum(it => it.amount)
}

pub spec fn Bill.paise(self) -> Int {
  @lines.sum(it => it.amount.units) + @adjustments.sum(it => it.amount.units)
}

pub spec fn Bill.lines_for(self, head: Str) -> List<Line> { @lines.filter(it => it.head == head) }

pub spec fn Bill.adjustments_for(self, month: YearMonth, head: Str) -> List<Adjustment> {
  @adjustments.filter(it => it.month == month and it.head == head)
}

// What this bill, which was issued for `billed`, charges for one head of `month`, in paise.
pub spec fn Bill.charges(self, billed: YearMonth, month: YearMonth, head: Str) -> Int {
  (if billed == month { @lines_for(head).sum(it => it.amount.units) } else { 0 })
    + @adjustments_for(month, head).sum(it => it.amount.units)
}

// What it comes to apart from interest, in paise.
pub spec fn Bill.other_charges(self) -> Int {
  @lines.sum(it => if it.head == interest.name { 0 } else { it.amount.units })
    + @adjustments.sum(it => if it.head == interest.name { 0 } else { it.amount.units })
}

pub data Line {
  head: Text,
  label: Text,
  amount: Amount,
  cap: Amount? = none,
  whole_rupees: Bool = false,
  working: Working,
}

pub Line is Json { omits_defaults = true }

// A correction to one head of an earlier month. `charged` is what earlier bills came to for it, and
// `due` is what it should have been. The fields after `due` explain it, and there's no working if
// the line shouldn't have been charged at all.
pub data Adjustment {
  month: YearMonth,
  head: Text,
  label: Text,
  amount: Money,
  charged: Money,
  due: Amount,
  cap: Amount? = none,
  whole_rupees: Bool = false,
  working: Working? = none,
} where amount.units == due.units - charged.units

pub Adjustment is Json { omits_defaults = true }

pub type Working =
  | rate(RateWorking)
  | share(ShareWorking)
  | percent(PercentWorking)
  | exempt(Exemption)
  | interest(InterestWorking)

pub Working is Json { tag = :member("type") }

pub data RateWorking { rate: Rate, per: Text?, quantity: Hundredths, before_cap: Money }

// `total` is the whole cost. Once the capped apartments have paid the cap, `divided` is left for
// the others, whose weights add up to `divided_weight`.
pub data ShareWorking {
  total: Amount,
  by: Text?,
  weight: Hundredths,
  is_capped: Bool,
  divided: Amount,
  divided_weight: Hundredths,
}

pub data PercentWorking { percent: Percent, of: List<Part>, base: Money, before_cap: Money }
pub data Part { head: Text, amount: Amount }

// What was overdue on the last month's due date, and that month's percent.
pub data InterestWorking { overdue: Money, percent: YearlyPercent, due_date: Date }

// The flag that exempts the apartment, and its value. There's none if the head names the apartment.
pub data Exemption { flag: Text? = none, value: Bool? = none }

// How many entries a line with this working takes up: itself, and each line that it lists.
pub fn entry_count(working: Working?) -> Int {
  if working is some(:percent(it)) { 1 + it.of.size } else { 1 }
}

// Whether someone who does the sum in this working gets the amount.
pub spec fn Working.gives(self, amount: Amount, cap: Amount?, whole_rupees: Bool) -> Bool {
  step = money.step(whole_rupees)
  match self {
    :rate(it) => is_rounded(it.before_cap.units, it.quantity.units * it.rate.units, 10_000, step)
      and is_capped(amount, it.before_cap, cap, step)
    :percent(it) => it.base.units == it.of.sum(part => part.amount.units)
      and is_rounded(it.before_cap.units, it.base.units * it.percent.units, 1_000_000, step)
      and is_capped(amount, it.before_cap, cap, step)
    :share(it) => it.gives(amount, cap, step)
    :exempt(_) => amount == 0
    :interest(it) => is_rounded(amount.units, it.overdue.units * it.percent.units, 12_000_000, step)
  }
}

// Whether `paise` is `exact / scale` to the nearest multiple of `step`, with a half going up.
spec fn is_rounded(paise: Int, exact: Int, scale: Int, step: Int) -> Bool {
  step > 0 and paise % step == 0 and -step * scale < 2 * (paise * scale - exact) <= step * scale
}

spec fn is_capped(amount: Amount, full: Money, cap: Amount?, step: Int) -> Bool {
  limit = cap else return amount == full
  step > 0 and amount.units == min(limit.units - limit.units % step, full.units)
}

// The working doesn't say who gets an odd paisa or rupee, so it gives a share only to within one.
spec fn ShareWorking.gives(self, amount: Amount, cap: Amount?, step: Int) -> Bool {
  if @total == 0 { return amount == 0 }
  whole = @divided_weight.units
  excess = @divided.units * @weight.units - amount.units * whole
  whole > 0
    and if @is_capped {
      cap is some(limit)
        and amount.units <= limit.units < amount.units + step
        and @divided.units * @weight.units > limit.units * whole
    } else {
      amount <= (cap else amount) and -step * whole < excess < step * whole
    }
}

// Whatever the rounding and the cap do together, a line is less than ₹1 from its exact figure.
pub proof fn Working.is_near_exact(self, amount: Amount, cap: Amount?, whole_rupees: Bool) {
  require @gives(amount, cap, whole_rupees)
  claim match self {
    :rate(it) => is_near(amount, it.quantity.units * it.rate.units, 10_000, cap)
    :percent(it) => is_near(amount, it.base.units * it.percent.units, 1_000_000, cap)
    :share(it) if it.total > 0 =>
      is_near(amount, it.divided.units * it.weight.units, it.divided_weight.units, cap)
    :share(_) | :exempt(_) => amount == 0
    :interest(it) => is_near(amount, it.overdue.units * it.percent.units, 12_000_000, none)
  }
}

spec fn is_near(amount: Amount, exact: Int, scale: Int, cap: Amount?) -> Bool {
  capped = if cap is some(limit) { min(exact, limit.units * scale) } else { exact }
  -100 * scale < amount.units * scale - capped < 100 * scale
}
