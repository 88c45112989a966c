fn shares(total: Amount, weights: [Weight], cap: Amount? = none) -> Text {
  division = divide(total, weights, cap) else return "refused"
  division.shares.map(share => "{share}").join(" ")
}

expect shares(100, [1, 1, 1]) == "33.34 33.33 33.33"
expect shares(1, [1, 2]) == "0.33 0.67"
expect shares(100, [0, 1, 1, 1]) == "0.00 33.34 33.33 33.33"
expect shares(0.01, [1, 1, 0]) == "0.01 0.00 0.00"
expect shares(0, [0, 0]) == "0.00 0.00"
expect shares(0.01, [0, 0]) == "refused"
expect shares(0.01, []) == "refused"

// The second is under the cap until it takes its part of the third's excess.
expect shares(100, [1, 3, 6], 35) == "30.00 35.00 35.00"
expect shares(105, [1, 3, 6], 35) == "35.00 35.00 35.00"
expect shares(105.01, [1, 3, 6, 0], 35) == "refused"
expect shares(1, [1], 0) == "refused"
expect shares(1_000_000_000, [100_000_000, 1], 600_000_000) == "600000000.00 400000000.00"

test "every small division adds up, keeps to the cap and asks no less of a larger weight" {
  for total in 0..=12 {
    for cap in 0..=7 {
      for digits in 0..256 {
        weights = [0, 2, 4, 6].map(shift => Weight((digits >> shift) & 3))
        divided = divide(Money.units(total), weights, Money.units(cap))
        expect (divided is none) == (cap * weights.count(weight => weight > 0) < total)

        paid = (divided else continue).shares.map(share => share.units)
        expect paid.sum() == total
        for i, weight in weights {
          expect paid[i] <= cap and (weight > 0 or paid[i] == 0)
          for j, other in weights {
            if other > weight { expect paid[j] >= paid[i] }
          }
        }
      }
    }
  }
}

fn rupees(total: Amount, weights: [Weight], cap: Amount? = none) -> Text {
  division = divide_in_rupees(total, weights, cap) else return "refused"
  division.shares.map(share => share.text().without_trailing_zeros()).join(" ")
}

expect rupees(100, [0, 1, 1, 1]) == "0 34 33 33"
expect rupees(1, [1, 2]) == "0 1"
expect rupees(0, [0, 0]) == "0 0"
expect rupees(1, []) == "refused"
expect rupees(100, [1, 3, 6], 35) == "30 35 35"
expect rupees(106, [1, 3, 6, 0], 35) == "refused"
expect rupees(1_000_000_000, [100_000_000, 1], 600_000_000) == "600000000 400000000"

// Both are ₹0.50 to the paisa, but the second is more.
expect rupees(1, [4_999, 5_001]) == "0 1"

// The odd rupee passes over someone whom it would take past the cap.
expect rupees(1_000, [1, 1, 2], 400.90) == "300 300 400"

// Whole rupees can't add up to these.
expect rupees(100.50, [1, 1, 1]) == "34 33.5 33"
expect rupees(0.01, [0, 1]) == "0 0.01"
expect rupees(100, [1, 1, 1], 33.50) == "33.5 33.5 33"

// Here they could only if the first paid ₹2.70 over their exact share.
expect rupees(100, [1, 9, 9, 9], 30.90) == "8 30.9 30.9 30.2"

type Paise = Int where 1 <= it <= 2_000

test "a division in rupees has paise only if no way of rounding its shares adds up" (
  paise: Paise,
  is_whole: Bool,
  cap: Paise,
  sizes: [u8; 4],
) {
  (total, weights) =
    (if is_whole { paise.round_up(100) } else { paise }, sizes.map(it => Weight(it)))
  divided = divide_in_rupees(Money.units(total), weights, Money.units(cap))
  expect (divided is none) == (cap * weights.count(weight => weight > 0) < total)

  division = divided else return
  (paid, scale) = (division.shares.map(share => share.units), division.pool.weight)
  expect paid.sum() == total

  var sums: List<Int> = [0]
  for i, weight in weights {
    exact = min(division.pool.amount.units * weight, cap * scale)
    expect paid[i] <= cap and (paid[i] * scale - exact).abs() < 100 * scale
    near = List
      .filled_by(cap / 100 + 1, n => n * 100)
      .filter(it => (it * scale - exact).abs() < 100 * scale)
    sums = sums.flat_map(sum => near.map(it => sum + it))
  }

  with_paise = paid.count(it => it % 100 != 0)
  expect (with_paise == 0) == sums.has(total)
  if cap % 100 == 0 { expect with_paise <= 1 }
}
