// Dividing a cost by weights, to the last paisa, when nobody may pay more than a cap.
import ./money { Amount, Money, rupee }

pub type Weight = Int where it >= 0

// Those who are capped pay the cap, and the rest of the total is divided among the others.
pub data Division { shares: List<Amount>, pool: Pool }

// What's left to divide. `weights` has 0 for those who are capped, and adds up to `weight`.
pub data Pool { amount: Amount, weights: List<Weight>, weight: Int }

spec fn payers(weights: [Weight]) -> Int { weights.count(weight => weight > 0) }

// Whether an exact share of the pool, for this weight, would be more than the cap.
fn Pool.exceeds(self, cap: Amount, weight: Weight) -> Bool {
  i128(@amount.units) * weight > i128(cap.units) * @weight
}

// Whether `pool` is what's left of the total once some payers, who would each owe more than the cap
// at the pool's rate, have paid the cap.
spec fn is_left(pool: Pool, total: Amount, weights: [Weight], cap: Amount) -> Bool {
  pool.weights.size == weights.size
    and pool.weight == pool.weights.sum()
    and pool.amount > 0
    and pool.amount.units == total.units - cap.units * (payers(weights) - payers(pool.weights))
    and every i in 0..weights.size {
      pool.weights[i] == weights[i]
        or (pool.weights[i] == 0
          and cap < total
          and pool.amount.units * weights[i] > cap.units * pool.weight)
    }
}

// Capping one payer raises the others' shares, which may take them over the cap in turn.
fn pool_after_cap(total: Amount, weights: [Weight], cap: Amount) -> Pool {
  require total > 0
  claim is_left(result, total, weights, cap)
  claim every weight in result.weights { result.amount.units * weight <= cap.units * result.weight }

  var pool = Pool { amount: total, weights: copy weights, weight: weights.sum() }
  loop {
    var is_settled = true
    for i in 0..weights.size {
      invariant is_left(pool, total, weights, cap)
      invariant if is_settled {
        every j in 0..i {
          pool.amount.units * pool.weights[j] <= cap.units * pool.weight
        }
      }

      weight = pool.weights[i]
      if not pool.exceeds(cap, weight) { continue }
      prove 0 < weight <= pool.weight

      // A payer who was rightly capped stays so when another is capped.
      prove every j in 0..weights.size {
        if pool.amount.units * weights[j] > cap.units * pool.weight {
          (pool.amount.units - cap.units) * weights[j] > cap.units * (pool.weight - weight)
        }
      }

      pool.amount -= cap
      pool.weight -= weight
      pool.weights[i] = 0
      is_settled = false
    }

    if is_settled { return pool }
  }
}

// Whether the pool is the total less what the capped pay, and each share follows from it.
pub spec fn Pool.explains(
  self,
  shares: [Amount],
  total: Amount,
  weights: [Weight],
  cap: Amount?,
  whole_rupees: Bool,
) -> Bool {
  step = money.step(whole_rupees)
  shares.size == weights.size
    and @weights.size == weights.size
    and @weight == @weights.sum()
    and @amount.units == total.units - (cap else total).units * (payers(weights) - payers(@weights))
    and (total == 0 or @weight > 0)
    and every i in 0..weights.size {
      if @weights[i] == weights[i] {
        total == 0 or is_within(step, shares[i].units, @amount.units * weights[i], @weight)
      } else {
        @weights[i] == 0
          and cap is some(limit)
          and shares[i].units <= limit.units < shares[i].units + step
          and @amount.units * weights[i] > limit.units * @weight
      }
    }
}

// Whether `paise` is less than `step` from `exact / scale`.
pub spec fn is_within(step: Int, paise: Int, exact: Int, scale: Int) -> Bool {
  -step * scale < paise * scale - exact < step * scale
}

// Returns none if the total can't be collected, because nobody has a weight or the cap is too low.
// Odd paise go to the shares that lost most in rounding down, and in a tie to the earlier.
pub fn divide(total: Amount, weights: [Weight], cap: Amount?) -> Division? {
  claim (result is none) == (total.units > (cap else total).units * payers(weights))
  claim if result is some(Division { shares, .. }) {
    shares.size == weights.size and shares.sum(share => share.units) == total.units
  }

  claim if result is some(Division { shares, .. }) {
    every i in 0..weights.size {
      shares[i] <= (cap else total) and (weights[i] > 0 or shares[i] == 0)
    }
  }

  // There's one rate for everyone, the pool's. Each pays at that rate to within a paisa, or pays
  // the cap if that's less.
  claim if result is some(Division { shares, pool }) and total > 0 {
    pool.weight > 0 and every i in 0..weights.size {
      -pool.weight < shares[i].units * pool.weight - pool.amount.units * weights[i] < pool.weight
        or (cap == some(shares[i])
          and shares[i].units * pool.weight <= pool.amount.units * weights[i])
    }
  }

  claim if result is some(Division { shares, pool }) {
    pool.explains(shares, total, weights, cap, whole_rupees: false)
  }

  if total == 0 {
    pool = Pool { amount: total, weights: copy weights, weight: weights.sum() }
    return Division { shares: weights.map(_ => Amount(0)), pool }
  }

  limit = cap else total
  pool = pool_after_cap(total, weights, limit)
  parts = try Money(pool.amount).split_by_weights(pool.weights)
  var shares = List<Amount>()
  for i, part in parts {
    invariant shares.size == i
    invariant every j in 0..i {
      shares[j] == if pool.weights[j] == weights[j] { parts[j] } else { limit }
    }

    invariant shares.sum(share => share.units)
      == parts[..i].sum(it => it.units)
        + limit.units * (payers(weights[..i]) - payers(pool.weights[..i]))

    invariant shares.sum(share => share.units) <= limit.units * payers(weights[..i])

    prove part <= limit and (pool.weights[i] > 0 or part == 0)
    shares.push(if pool.weights[i] == weights[i] { part } else { limit })
  }

  Division { shares, pool }
}

// Like `divide`, but each exact share is rounded down to the rupee, and it's odd rupees that go to
// those who lost most. The total and the cap come first, so if whole rupees can't meet both, the
// next in line pay what's left over, paise and all.
pub fn divide_in_rupees(total: Amount, weights: [Weight], cap: Amount?) -> Division? {
  claim (result is none) == (total.units > (cap else total).units * payers(weights))
  claim if result is some(Division { shares, pool }) {
    shares.sum(share => share.units) == total.units
      and pool.explains(shares, total, weights, cap, whole_rupees: true)
  }

  claim if result is some(Division { shares, .. }) {
    every i in 0..weights.size {
      shares[i] <= (cap else total) and (weights[i] > 0 or shares[i] == 0)
    }
  }

  claim if result is some(Division { shares, .. })
      and is_whole(total)
      and is_whole(cap else total) {
    every share in shares { is_whole(share) }
  }

  if total == 0 { return divide(total, weights, cap) }

  limit = cap else total
  pool = pool_after_cap(total, weights, limit)
  if pool.weight == 0 { return none }

  brackets = weights.map(weight => pool.bracket(limit, weight))
  proof brackets_span(pool, total, weights, limit, brackets, weights.size)
  shares = round_to_total(total, brackets, limit)
  prove every i, share in shares {
    is_within(100, share.units, pool.exact(limit, weights[i]), pool.weight)
  }

  proof within_cap(shares, weights, limit, weights.size)
  Division { shares, pool }
}

// A share whose next rupee is over the cap is raised only once all the others have been rounded up.
fn round_to_total(total: Amount, brackets: [Bracket], cap: Amount) -> List<Amount> {
  proved require brackets.sum(it => it.low.units)
    <= total.units
    <= brackets.sum(it => min(it.high, cap).units)
  proved require every it in brackets {
    is_whole(it.low) and is_whole(it.high) and it.low <= min(it.high, cap)
  }

  claim result.size == brackets.size and result.sum(share => share.units) == total.units
  claim every row, share in result { brackets[row].low <= share <= min(brackets[row].high, cap) }
  claim if is_whole(total) and is_whole(cap) {
    every share in result { is_whole(share) }
  }

  var order = List.filled_by(brackets.size, row => row)
  order.sort_by_int(row => -brackets[row].lost)

  var shares = brackets.map(it => it.low)
  top_up(edit shares, total, brackets, order, money.without_paise(cap))
  top_up(edit shares, total, brackets, order, cap)
  shares
}

// An exact share, rounded down and up to the rupee. `lost` is what rounding down takes off it, in
// paise times the pool's weight.
data Bracket { low: Amount, high: Amount, lost: Int }

spec fn is_whole(amount: Amount) -> Bool { amount.units % 100 == 0 }

// Whether this is the bracket for `exact / scale` paise, which is no more than the cap.
spec fn Bracket.holds(self, exact: Int, scale: Int, cap: Amount) -> Bool {
  is_whole(@low)
    and is_whole(@high)
    and @low <= min(@high, cap)
    and exact - 100 * scale < @low.units * scale <= exact
    and exact <= @high.units * scale < exact + 100 * scale
}

spec fn Pool.exact(self, cap: Amount, weight: Weight) -> Int {
  min(@amount.units * weight, cap.units * @weight)
}

fn Pool.bracket(self, cap: Amount, weight: Weight) -> Bracket {
  require @weight > 0
  claim result.holds(@exact(cap, weight), @weight, cap)

  exact = min(i128(@amount.units) * weight, i128(cap.units) * @weight)
  scale = i128(@weight) * rupee
  (low, lost) = (Money(Int(exact / scale)), Int(exact % scale))
  Bracket { low, high: if lost > 0 { low + 1 } else { low }, lost }
}

// Rounds shares up in this order, though not past `limit`, until they reach the total.
fn top_up(
  edit shares: List<Amount>,
  total: Amount,
  brackets: [Bracket],
  order: [Int],
  limit: Amount,
) {
  proved require shares.size == brackets.size and shares.sum(share => share.units) <= total.units
  proved require every row, share in shares {
    order.has(row) and share <= min(brackets[row].high, limit)
  }

  claim shares.size == brackets.size and shares.sum(share => share.units) <= total.units
  claim every row, share in shares { (old shares)[row] <= share <= min(brackets[row].high, limit) }
  claim shares.sum(share => share.units) == total.units
    or every row, share in shares { share == min(brackets[row].high, limit) }
  spec are_whole = is_whole(total)
    and is_whole(limit)
    and every row, share in old shares { is_whole(share) and is_whole(brackets[row].high) }
  claim if are_whole {
    every share in shares { is_whole(share) }
  }

  var left = total - shares.sum(share => Money(share))
  for at, row in order {
    invariant 0 <= left.units == total.units - shares.sum(share => share.units)
    invariant left == 0
      or every done in order[..at] { shares[done] == min(brackets[done].high, limit) }
    invariant if are_whole {
      left.units % 100 == 0 and every share in shares { is_whole(share) }
    }

    added = min(left, min(brackets[row].high, limit) - shares[row])
    shares[row] += added
    left -= added
  }
}

// The first `count` exact shares add up to no less than their lows, and no more than their highs.
proof fn brackets_span(
  pool: Pool,
  total: Amount,
  weights: [Weight],
  cap: Amount,
  brackets: [Bracket],
  count: Int,
) {
  require is_left(pool, total, weights, cap), 0 <= count <= weights.size == brackets.size
  require every weight in pool.weights { pool.amount.units * weight <= cap.units * pool.weight }
  require every i, it in brackets { it.holds(pool.exact(cap, weights[i]), pool.weight, cap) }

  spec capped = payers(weights[..count]) - payers(pool.weights[..count])
  spec exact = pool.amount.units * pool.weights[..count].sum() + cap.units * pool.weight * capped
  claim brackets[..count].sum(it => it.low.units) * pool.weight <= exact
  claim exact <= brackets[..count].sum(it => min(it.high, cap).units) * pool.weight

  if count > 0 {
    brackets_span(pool, total, weights, cap, brackets, count - 1)
  }
}

proof fn within_cap(shares: [Amount], weights: [Weight], cap: Amount, count: Int) {
  require 0 <= count <= weights.size == shares.size
  require every i, share in shares { share <= cap and (weights[i] > 0 or share == 0) }
  claim shares[..count].sum(share => share.units) <= cap.units * payers(weights[..count])

  if count > 0 { within_cap(shares, weights, cap, count - 1) }
}
