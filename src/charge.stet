// What one head comes to for each apartment.
import ./head { Method, Terms }
import ./money { Amount, Money }
import ./share { Pool, Weight }
import ./bylaws

// `pool` is for a share, whose working shows it.
pub data Charges { amounts: List<Amount>, pool: Pool? = none }

pub type Unchargeable = nobody_pays | cap_too_low | too_large

// A rate has four places, and a percentage has two more.
fn price(method: Method) -> (Int, Int) {
  match method {
    :rate(by) => (by.rate.units, 10_000)
    :percent(by) => (by.percent.units, 1_000_000)
    :share(_) | :stopped => (0, 1)
  }
}

// What a rate or a percentage comes to for this weight, to the nearest paisa or rupee.
pub fn before_cap(terms: Terms, weight: Weight) -> Money? {
  claim if result is some(full) and terms.method is :rate(by) {
    is_priced(full.units, weight * by.rate.units, 10_000, none, terms.whole_rupees)
  }

  claim if result is some(full) and terms.method is :percent(by) {
    is_priced(full.units, weight * by.percent.units, 1_000_000, none, terms.whole_rupees)
  }

  (numerator, denominator) = price(terms.method)
  money.nearest(weight, numerator, denominator, terms.whole_rupees)
}

// A weight is what the method goes by, in hundredths: a field's value, or for a percentage the sum
// of the other lines. It's 0 for an apartment that doesn't pay.
pub fn charge(terms: Terms, weights: [Weight]) -> Charges {
  claim if succeeds { result.follow(terms, weights) }

  if terms.method is :share(by) {
    divided = if terms.whole_rupees {
      share.divide_in_rupees(by.total, weights, terms.cap)
    } else {
      share.divide(by.total, weights, terms.cap)
    }

    division = divided else {
      fail if weights.any(it => it > 0) {
        Unchargeable.cap_too_low
      } else {
        Unchargeable.nobody_pays
      }
    }

    return Charges { amounts: division.shares, pool: division.pool }
  }

  cap = if terms.whole_rupees { terms.cap.map(it => money.without_paise(it)) } else { terms.cap }
  amounts = weights.map(weight => {
    full = before_cap(terms, weight) else fail Unchargeable.too_large
    Amount.of(min(full, cap else full)) else fail Unchargeable.too_large
  })

  Charges { amounts }
}

// Whether `paise` is `exact / scale` to the nearest paisa or rupee, or as many of those as the cap
// allows if that's less.
pub spec fn is_priced(
  paise: Int,
  exact: Int,
  scale: Int,
  cap: Amount?,
  whole_rupees: Bool,
) -> Bool {
  step = money.step(whole_rupees)
  paise % step == 0
    and 2 * paise * scale <= 2 * exact + step * scale
    and (2 * exact < 2 * paise * scale + step * scale
      or (cap is some(limit) and paise <= limit.units < paise + step))
}

// Whether these are what the terms come to, for these weights.
pub spec fn Charges.follow(self, terms: Terms, weights: [Weight]) -> Bool {
  @amounts.size == weights.size
    and (every row, amount in @amounts {
      amount <= (terms.cap else amount) and (weights[row] > 0 or amount == 0)
    })
    and (if bylaws.has_no_paise(terms) {
      every amount in @amounts { amount.units % 100 == 0 }
    })
    and match terms.method {
      :rate(by) => every row, amount in @amounts {
        is_priced(amount.units, weights[row] * by.rate.units, 10_000, terms.cap, terms.whole_rupees)
      }
      :percent(by) => every row, amount in @amounts {
        is_priced(
          amount.units,
          weights[row] * by.percent.units,
          1_000_000,
          terms.cap,
          terms.whole_rupees,
        )
      }
      :share(by) => @amounts.sum(amount => amount.units) == by.total.units
        and @pool is some(pool)
        and pool.explains(@amounts, by.total, weights, terms.cap, terms.whole_rupees)
      :stopped => true
    }
}
