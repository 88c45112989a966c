// Dividing a cost by weights, to the last paisa, when nobody may pay more than a cap.
import ./money { Amount, Money }

pub type Weight = Int where 0 <= it <= 100_000_000

// Those who are capped pay the cap, and the rest of the total is divided among the others.
pub data Division { shares: List<Amount>, pool: Pool }

// What's left to divide. `weights` has 0 for those who are capped, and adds up to `weight`.
pub data Pool { amount: Amount, weights: List<Weight>, weight: Int }

// Whether an exact share of the pool, for this weight, would be more than the cap.
fn Pool.exceeds(self, cap: Amount, weight: Weight) -> Bool {
  i128(@amount.units) * weight > i128(cap.units) * @weight
}

// Capping one payer raises the others' shares, which may take them over the cap in turn.
fn Pool.apply_cap(edit self, cap: Amount) {
  var is_settled = false
  while not is_settled {
    is_settled = true
    for i in 0..@weights.size {
      if not @exceeds(cap, @weights[i]) { continue }
      @amount -= cap
      @weight -= @weights[i]
      @weights[i] = 0
      is_settled = false
    }
  }
}

// Returns none if the total can't be collected, because nobody has a weight or the cap is too low.
// Odd paise go to the shares that lost most in rounding down, and in a tie to the earlier.
pub fn divide(total: Amount, weights: [Weight], cap: Amount?) -> Division? {
  var pool = Pool { amount: total, weights: copy weights, weight: weights.sum() }
  if total == 0 {
    return Division { shares: weights.map(_ => Amount(0)), pool }
  }

  if cap is some(limit) { pool.apply_cap(limit) }

  parts = try Money(pool.amount).split_by_weights(pool.weights)
  var shares = List<Amount>()
  for i, part in parts {
    shares.push(if cap is some(limit) and pool.weights[i] != weights[i] { limit } else { part })
  }

  Division { shares, pool }
}
