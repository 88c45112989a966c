// A slow, plain version of what's due. It's written from the rules in README.md and NOTES.md, and
// calls none of the program's code. Money is in paise, and a field's number is in hundredths.

// A rate and a percentage are in ten-thousandths.
pub type Way =
  | rate(rate: Int, per: Text?)
  | share(total: Int, by: Text?)
  | percent(percent: Int, of: List<Text>)
  | stopped

pub data Rule {
  way: Way,
  cap: Int? = none,
  only_if: List<Text> = [],
  exempt_if: List<Text> = [],
  exempt: List<Text> = [],
}

// A flag is 100 if it's set, and 0 if it isn't.
pub table Fact | is_flag: Bool | default: Int? {
  area         | false         | none
  parking      | false         | 150
  let_out      | true          | 0
  has_lift     | true          | 100
  is_shop      | true          | none
}

// Everything that has been recorded, in the order that it was. None withdraws a month's entry.
pub data History<T> { edits: List<(Int, T?)> = [] }

pub fn History.at<T: Copy>(self, month: Int) -> T? {
  for from in reverse 1..=month {
    if @edits.last_where(it => it.0 == from) is some((_, some(value))) { return value }
  }

  none
}

pub data Flat { billed: History<Bool> = History {}, facts: Map<Text, History<Int>> = Map() }

fn Flat.fact(self, name: Str, month: Int) -> Int? {
  @facts.get(name)?.at(month) else (Fact.from_name(name) else panic("that's a fact")).default
}

pub data Model { flats: Map<Text, Flat> = Map(), heads: Map<Text, History<Rule>> = Map() }

pub fn Model.ids(self) -> List<Text> { @flats.keys().sorted() }

fn Model.way(self, head: Str, month: Int) -> Way { @heads.get(head)?.at(month)?.way else :stopped }

// Whether a chain of percentages from this head is too long not to repeat one.
pub fn Model.is_circular(self, head: Str, month: Int, depth: Int = 0) -> Bool {
  :percent(_, of) = @way(head, month) else return false
  depth == @heads.size or of.any(base => @is_circular(base, month, depth + 1))
}

// The total that a head shares out in that month, if it does.
pub fn Model.shared_cost(self, head: Str, month: Int) -> Int? {
  :share(total, _) = @way(head, month) else return none
  total
}

pub fn Model.has_line(self, id: Str, head: Str, month: Int) -> Bool {
  @way(head, month) is not :stopped and @flats[id].billed.at(month) == some(true)
}

// Returns none if that depends on a flag which has no value.
fn Model.pays(self, id: Str, rule: Rule, month: Int) -> Bool? {
  flat = @flats[id]
  if flat.billed.at(month) != some(true) or rule.exempt.has(id) { return false }
  needed = rule.only_if.map(flag => flat.fact(flag, month))
  barred = rule.exempt_if.map(flag => flat.fact(flag, month))
  if needed.has(some(0)) or barred.has(some(100)) { return false }
  if needed.has(none) or barred.has(none) { none } else { true }
}

// Returns an amount for each of `ids()`, or none if the head can't be charged that month.
pub fn Model.due(self, head: Str, month: Int) -> List<Int>? {
  if @way(head, month) is :stopped { return List.filled(@flats.size, 0) }
  rule = @heads[head].at(month) else panic("it isn't stopped")

  var bases = List<List<Int>>(), units = List<Int>()
  if rule.way is :percent(_, of) {
    for base in of { bases.push(try @due(base, month)) }
  }

  for i, id in @ids() {
    if not (try @pays(id, rule, month)) {
      units.push(0)
      continue
    }

    units.push(match rule.way {
      :rate(_, some(fact)) | :share(_, some(fact)) => try @flats[id].fact(fact, month)
      :percent(_, _) => bases.sum(it => it[i])
      else => 100
    })
  }

  full = match rule.way {
    :rate(rate, _) => units.map(it => (it * rate + 5_000) / 10_000)
    :percent(percent, _) => units.map(it => (it * percent + 500_000) / 1_000_000)
    :share(total, _) => return shares(total, units, rule.cap else total)
    :stopped => panic("that was handled above")
  }

  full.map(it => min(it, rule.cap else it))
}

// Tries every set of apartments as the ones that are capped, until one is consistent.
fn shares(total: Int, weights: [Int], cap: Int) -> List<Int>? {
  if total == 0 { return weights.map(_ => 0) }
  count = weights.size
  for set in 0..(1 << count) {
    is_capped = List.filled_by(count, i => ((set >> i) & 1) == 1)
    open = List.filled_by(count, i => if is_capped[i] { 0 } else { weights[i] })
    (rest, whole) = (total - cap * is_capped.count(it => it), open.sum())
    if rest <= 0 or whole == 0 { continue }
    if is_capped != weights.map(weight => rest * weight > cap * whole) { continue }

    var paid = List.filled_by(count, i => if is_capped[i] { cap } else { rest * open[i] / whole })
    var lost = open.map(weight => rest * weight % whole)
    while paid.sum() < total {
      worst_off = lost.find(lost.max() else 0) else panic("there are apartments")
      paid[worst_off] += 1
      lost[worst_off] = -1
    }

    return paid
  }

  none
}
