// A slow, plain version of what's due. It's written from the rules in README.md and NOTES.md, and
// calls none of the program's code. Money is in paise, and a field's number is in hundredths.

// A rate and a percentage are in ten-thousandths.
pub type Way =
  | rate(rate: Int, per: Text?)
  | share(total: Int, by: Text?)
  | percent(percent: Int, of: List<Text>)
  | stopped

pub data Rule {
  way: Way,
  cap: Int? = none,
  only_if: List<Text> = [],
  exempt_if: List<Text> = [],
  exempt: List<Text> = [],
  whole_rupees: Bool = false,
}

// A flag is 100 if it's set, and 0 if it isn't.
pub table Fact | is_flag: Bool | default: Int? {
  area         | false         | none
  parking      | false         | 150
  let_out      | true          | 0
  has_lift     | true          | 100
  is_shop      | true          | none
}

// Everything that has been recorded, in the order that it was. None withdraws a month's entry.
pub data History<T> { edits: List<(Int, T?)> = [] }

pub fn History.at<T: Copy>(self, month: Int) -> T? {
  for from in reverse 1..=month {
    if @edits.last_where(it => it.0 == from) is some((_, some(value))) { return value }
  }

  none
}

pub data Flat { billed: History<Bool> = History {}, facts: Map<Text, History<Int>> = Map() }

fn Flat.fact(self, name: Str, month: Int) -> Int? {
  @facts.get(name)?.at(month) else (Fact.from_name(name) else panic("that's a fact")).default
}

pub data Model {
  flats: Map<Text, Flat> = Map(),
  heads: Map<Text, History<Rule>> = Map(),
  interest: History<InterestRule> = History {},
  payments: List<Payment> = [],
  runs: List<Issued> = [],
}

pub fn Model.ids(self) -> List<Text> { @flats.keys().sorted() }

fn Model.way(self, head: Str, month: Int) -> Way { @heads.get(head)?.at(month)?.way else :stopped }

// Whether a chain of percentages from this head is too long not to repeat one.
pub fn Model.is_circular(self, head: Str, month: Int, depth: Int = 0) -> Bool {
  :percent(_, of) = @way(head, month) else return false
  depth == @heads.size or of.any(base => @is_circular(base, month, depth + 1))
}

// The total that a head shares out in that month, if it does.
pub fn Model.shared_cost(self, head: Str, month: Int) -> Int? {
  :share(total, _) = @way(head, month) else return none
  total
}

pub fn Model.has_line(self, id: Str, head: Str, month: Int) -> Bool {
  @way(head, month) is not :stopped and @flats[id].billed.at(month) == some(true)
}

// Returns none if that depends on a flag which has no value.
fn Model.pays(self, id: Str, rule: Rule, month: Int) -> Bool? {
  flat = @flats[id]
  if flat.billed.at(month) != some(true) or rule.exempt.has(id) { return false }
  needed = rule.only_if.map(flag => flat.fact(flag, month))
  barred = rule.exempt_if.map(flag => flat.fact(flag, month))
  if needed.has(some(0)) or barred.has(some(100)) { return false }
  if needed.has(none) or barred.has(none) { none } else { true }
}

// Returns an amount for each of `ids()`, or none if the head can't be charged that month.
pub fn Model.due(self, head: Str, month: Int) -> List<Int>? {
  if @way(head, month) is :stopped { return List.filled(@flats.size, 0) }
  rule = @heads[head].at(month) else panic("it isn't stopped")

  var bases = List<List<Int>>(), units = List<Int>()
  if rule.way is :percent(_, of) {
    for base in of { bases.push(try @due(base, month)) }
  }

  for i, id in @ids() {
    if not (try @pays(id, rule, month)) {
      units.push(0)
      continue
    }

    units.push(match rule.way {
      :rate(_, some(fact)) | :share(_, some(fact)) => try @flats[id].fact(fact, month)
      :percent(_, _) => bases.sum(it => it[i])
      else => 100
    })
  }

  full = match rule.way {
    :rate(rate, _) => units.map(it => nearest(it * rate, 10_000, rule.whole_rupees))
    :percent(percent, _) => units.map(it => nearest(it * percent, 1_000_000, rule.whole_rupees))
    :share(total, _) => return shares(total, units, rule.cap else total, rule.whole_rupees)
    :stopped => panic("that was handled above")
  }

  capped = full.map(it => min(it, rule.cap else it))
  if rule.whole_rupees { capped.map(it => it - it % 100) } else { capped }
}

fn nearest(exact: Int, scale: Int, whole_rupees: Bool) -> Int {
  if whole_rupees {
    (exact + 50 * scale) / (100 * scale) * 100
  } else {
    (exact + scale / 2) / scale
  }
}

// Tries every set of apartments as the ones that are capped, until one is consistent.
fn shares(total: Int, weights: [Int], cap: Int, whole_rupees: Bool) -> List<Int>? {
  if total == 0 { return weights.map(_ => 0) }
  count = weights.size
  for set in 0..(1 << count) {
    is_capped = List.filled_by(count, i => ((set >> i) & 1) == 1)
    open = List.filled_by(count, i => if is_capped[i] { 0 } else { weights[i] })
    (rest, whole) = (total - cap * is_capped.count(it => it), open.sum())
    if rest <= 0 or whole == 0 { continue }
    if is_capped != weights.map(weight => rest * weight > cap * whole) { continue }
    if whole_rupees {
      exact = List.filled_by(count, i => if is_capped[i] { cap * whole } else { rest * open[i] })
      return in_rupees(total, exact, whole, cap)
    }

    var paid = List.filled_by(count, i => if is_capped[i] { cap } else { rest * open[i] / whole })
    var lost = open.map(weight => rest * weight % whole)
    while paid.sum() < total {
      worst_off = lost.find(lost.max() else 0) else panic("there are apartments")
      paid[worst_off] += 1
      lost[worst_off] = -1
    }

    return paid
  }

  none
}

// The exact shares are in paise times `scale`. What rounding them down leaves goes out a paisa at a
// time, and last to those whose next rupee is over the cap.
fn in_rupees(total: Int, exact: [Int], scale: Int, cap: Int) -> List<Int> {
  down = exact.map(it => it / (100 * scale) * 100)
  lost = exact.map(it => it % (100 * scale))
  var paid = copy down
  while paid.sum() < total {
    open = List
      .filled_by(paid.size, i => i)
      .filter(i => lost[i] > 0 and paid[i] < min(down[i] + 100, cap))
    next = open.min_by(i => (down[i] + 100 > cap, -lost[i], i)) else panic("someone has room")
    paid[next] += 1
  }

  paid
}

pub data InterestRule { percent: Int, due_day: Int, exempt: List<Text>, whole_rupees: Bool }

// A date is a month and a day. A payment's receipt is 1 more than its position.
pub data Payment { id: Text, date: (Int, Int), paise: Int, is_reversed: Bool = false }

// `charges` has each bill's lines and adjustments, apart from interest.
pub data Issued { month: Int, due_day: Int, charges: Map<Text, Int> }

pub fn Model.due_day(self, month: Int) -> Int {
  @interest.at(month)?.due_day else [31, 28, 31, 30, 31, 30, 31, 31, 30, 31, 30, 31][month - 1]
}

pub fn Model.payments_by(self, id: Str) -> List<Payment> {
  @payments.filter(it => it.id == id and not it.is_reversed)
}

// What each apartment's lines for each of the runs should have come to, as things are known now.
pub fn Model.corrected(self) -> Map<Text, List<Int>> {
  by_run = @runs.map(run => {
    @heads.map((head, _) => @due(head, run.month) else panic("an issued month can be charged"))
  })

  var found = Map<Text, List<Int>>()
  for row, id in @ids() { found[id] = by_run.map(heads => heads.sum(it => it[row])) }
  found
}

// The interest that this apartment should have been charged in each of the runs, given its
// `corrected` lines.
pub fn Model.interest_for(self, id: Str, corrected: [Int]) -> List<Int> {
  var found = List<Int>(), next = 0, interest = 0, toward_charges = 0, uncounted = @payments_by(id)
  for at, run in @runs {
    found.push(next)
    interest += next
    for it in uncounted.filter(it => it.date <= (run.month, run.due_day)) {
      toward_charges += max(it.paise - interest, 0)
      interest = max(interest - it.paise, 0)
    }

    uncounted.retain(it => it.date > (run.month, run.due_day))
    as_issued = @runs[..at + 1].sum(it => it.charges.get(id) else 0)
    overdue = min(as_issued, corrected[..at + 1].sum()) - toward_charges
    next = 0
    if overdue > 0 and @interest.at(run.month) is some(rule) and not rule.exempt.has(id) {
      next = nearest(overdue * rule.percent, 12_000_000, rule.whole_rupees)
    }
  }

  found
}
