// A slow, plain version of what's due, in paise. It's written from README.md's rules, and calls
// none of the program's code.

pub const apartment_count = 4

pub type Way = rate(Int) | share(Int) | stopped

pub data Rule { way: Way, is_by_area: Bool, cap: Int?, spares_let_out: Bool, spared: Int? }

// Everything that has been recorded, in the order that it was. None withdraws a month's entry.
pub data History<T> { edits: List<(Int, T?)> = [] }

fn History.at<T: Copy>(self, month: Int) -> T? {
  for from in reverse 1..=month {
    if @edits.last_where(it => it.0 == from) is some((_, some(value))) { return value }
  }

  none
}

pub data Flat {
  billed: History<Bool> = History {},
  area: History<Int> = History {},
  let_out: History<Bool> = History {},
}

// There are two heads with rules of their own, and then a tax of 18% on both.
pub data Model { flats: List<Flat>, rules: [History<Rule>; 2] = [History {}, History {}] }

// Returns an amount for each head and apartment, or none if the month can't be billed.
pub fn Model.due(self, month: Int) -> List<List<Int>>? {
  (first, second) = (try @column(0, month), try @column(1, month))
  [first, second, List.filled_by(apartment_count, i => ((first[i] + second[i]) * 18 + 50) / 100)]
}

// The total that a head shares out in that month, if it does.
pub fn Model.shared_cost(self, head: Int, month: Int) -> Int? {
  :share(total) = (try (try @rules.get(head)).at(month)).way else return none
  total
}

fn Model.column(self, head: Int, month: Int) -> List<Int>? {
  rule = @rules[head].at(month) else return List.filled(apartment_count, 0)
  if rule.way is :stopped { return List.filled(apartment_count, 0) }

  var units = List<Int>()
  for i, flat in @flats {
    is_exempt =
      rule.spared == some(i) or (rule.spares_let_out and flat.let_out.at(month) == some(true))
    if flat.billed.at(month) != some(true) or is_exempt {
      units.push(0)
    } else {
      units.push(if rule.is_by_area { try flat.area.at(month) } else { 1 })
    }
  }

  match rule.way {
    :rate(paise) => units.map(it => min(it * paise, rule.cap else it * paise))
    :share(total) => shares(total, units, rule.cap else total)
    :stopped => panic("that was handled above")
  }
}

// Tries every set of apartments as the ones that are capped, until one is consistent.
fn shares(total: Int, weights: [Int], cap: Int) -> List<Int>? {
  if total == 0 { return weights.map(_ => 0) }
  for set in 0..(1 << apartment_count) {
    is_capped = List.filled_by(apartment_count, i => ((set >> i) & 1) == 1)
    open = List.filled_by(apartment_count, i => if is_capped[i] { 0 } else { weights[i] })
    (rest, whole) = (total - cap * is_capped.count(it => it), open.sum())
    if rest <= 0 or whole == 0 { continue }
    if is_capped != weights.map(weight => rest * weight > cap * whole) { continue }

    var paid =
      List.filled_by(apartment_count, i => if is_capped[i] { cap } else { rest * open[i] / whole })
    var lost = open.map(weight => rest * weight % whole)
    while paid.sum() < total {
      worst_off = lost.find(lost.max() else 0) else panic("there are apartments")
      paid[worst_off] += 1
      lost[worst_off] = -1
    }

    return paid
  }

  none
}
