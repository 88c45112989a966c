// What one head comes to for each apartment.
import ./head { Method, Terms }
import ./money { Amount, Money }
import ./share { Pool, Weight }

// `pool` is for a share, whose working shows it.
pub data Charges { amounts: List<Amount>, pool: Pool? = none }

pub type Unchargeable = nobody_pays | cap_too_low | too_large

// A rate has four places, and a percentage has two more.
fn price(method: Method) -> (Int, Int) {
  match method {
    :rate(by) => (by.rate.units, 10_000)
    :percent(by) => (by.percent.units, 1_000_000)
    :share(_) | :stopped => (0, 1)
  }
}

// What a rate or a percentage comes to for this weight, to the nearest paisa. Half goes up.
pub fn before_cap(method: Method, weight: Weight) -> Money? {
  claim if result is some(full) and method is :rate(by) {
    is_priced(full.units, weight * by.rate.units, 10_000, none)
  }

  claim if result is some(full) and method is :percent(by) {
    is_priced(full.units, weight * by.percent.units, 1_000_000, none)
  }

  (numerator, denominator) = price(method)
  Money.units(try weight.mul_div(numerator, denominator, :half_up))
}

// A weight is what the method goes by, in hundredths: a field's value, or for a percentage the sum
// of the other lines. It's 0 for an apartment that doesn't pay.
pub fn charge(terms: Terms, weights: [Weight]) -> Charges {
  claim if succeeds { result.amounts.size == weights.size }
  claim if succeeds and terms.method is :share(by) {
    result.amounts.sum(amount => amount.units) == by.total.units
  }

  claim if succeeds and terms.cap is some(cap) {
    every amount in result.amounts { amount <= cap }
  }

  claim if succeeds {
    every i in 0..weights.size {
      if weights[i] == 0 { result.amounts[i] == 0 }
    }
  }

  claim if succeeds and terms.method is :rate(by) {
    every i in 0..weights.size {
      is_priced(result.amounts[i].units, weights[i] * by.rate.units, 10_000, terms.cap)
    }
  }

  claim if succeeds and terms.method is :percent(by) {
    every i in 0..weights.size {
      is_priced(result.amounts[i].units, weights[i] * by.percent.units, 1_000_000, terms.cap)
    }
  }

  claim if succeeds { result.follow(terms, weights) }

  if terms.method is :share(by) {
    division = share.divide(by.total, weights, terms.cap) else {
      fail if weights.any(it => it > 0) {
        Unchargeable.cap_too_low
      } else {
        Unchargeable.nobody_pays
      }
    }

    return Charges { amounts: division.shares, pool: division.pool }
  }

  amounts = weights.map(weight => {
    full = before_cap(terms.method, weight) else fail Unchargeable.too_large
    Amount.of(min(full, terms.cap else full)) else fail Unchargeable.too_large
  })

  Charges { amounts }
}

// Whether `paise` is `exact / scale` to the nearest whole number, or the cap if that's less.
pub spec fn is_priced(paise: Int, exact: Int, scale: Int, cap: Amount?) -> Bool {
  2 * paise * scale <= 2 * exact + scale
    and (2 * exact < 2 * paise * scale + scale or (cap is some(limit) and paise == limit.units))
}

// Whether these are what the terms come to, for these weights.
pub spec fn Charges.follow(self, terms: Terms, weights: [Weight]) -> Bool {
  @amounts.size == weights.size
    and (every row, amount in @amounts {
      amount <= (terms.cap else amount) and (weights[row] > 0 or amount == 0)
    })
    and match terms.method {
      :rate(by) => every row, amount in @amounts {
        is_priced(amount.units, weights[row] * by.rate.units, 10_000, terms.cap)
      }
      :percent(by) => every row, amount in @amounts {
        is_priced(amount.units, weights[row] * by.percent.units, 1_000_000, terms.cap)
      }
      :share(by) => @amounts.sum(amount => amount.units) == by.total.units
        and @pool is some(pool)
        and pool.explains(@amounts, by.total, weights, terms.cap)
      :stopped => true
    }
}
