fn shares(total: Amount, weights: [Weight], cap: Amount? = none) -> Text {
  division = divide(total, weights, cap) else return "refused"
  division.shares.map(share => "{share}").join(" ")
}

expect shares(100, [1, 1, 1]) == "33.34 33.33 33.33"
expect shares(1, [1, 2]) == "0.33 0.67"
expect shares(100, [0, 1, 1, 1]) == "0.00 33.34 33.33 33.33"
expect shares(0.01, [1, 1, 0]) == "0.01 0.00 0.00"
expect shares(0, [0, 0]) == "0.00 0.00"
expect shares(0.01, [0, 0]) == "refused"
expect shares(0.01, []) == "refused"

// The second is under the cap until it takes its part of the third's excess.
expect shares(100, [1, 3, 6], 35) == "30.00 35.00 35.00"
expect shares(105, [1, 3, 6], 35) == "35.00 35.00 35.00"
expect shares(105.01, [1, 3, 6, 0], 35) == "refused"
expect shares(1, [1], 0) == "refused"
expect shares(1_000_000_000, [100_000_000, 1], 600_000_000) == "600000000.00 400000000.00"

test "every small division adds up, keeps to the cap and asks no less of a larger weight" {
  for total in 0..=12 {
    for cap in 0..=7 {
      for digits in 0..256 {
        weights = [0, 2, 4, 6].map(shift => Weight((digits >> shift) & 3))
        divided = divide(Money.units(total), weights, Money.units(cap))
        expect (divided is none) == (cap * weights.count(weight => weight > 0) < total)

        paid = (divided else continue).shares.map(share => share.units)
        expect paid.sum() == total
        for i, weight in weights {
          expect paid[i] <= cap and (weight > 0 or paid[i] == 0)
          for j, other in weights {
            if other > weight { expect paid[j] >= paid[i] }
          }
        }
      }
    }
  }
}
