import ./head { ByPercent, ByRate, ByShare }

fn amounts(take method: Method, weights: [Weight], cap: Amount? = none) -> Text {
  charge(Terms { method, cap }, weights).amounts.map(amount => "{amount}").join(" ")
}

expect amounts(:rate(ByRate { rate: 2.5 }), [650_50, 0]) == "1626.25 0.00"
expect amounts(:rate(ByRate { rate: 0.005 }), [1_00, 99]) == "0.01 0.00"
expect amounts(:rate(ByRate { rate: 300 }), [1_00, 3_00], 500) == "300.00 500.00"
expect amounts(:percent(ByPercent { percent: 18, of: ["water"] }), [333_34]) == "60.00"
expect amounts(:share(ByShare { total: 1 }), [1, 0, 2]) == "0.33 0.00 0.67"
expect amounts(:stopped, [1_00]) == "0.00"

expect amounts(:share(ByShare { total: 1 }), [0]) fails :nobody_pays
expect amounts(:share(ByShare { total: 1 }), [1, 0], 0.99) fails :cap_too_low
expect amounts(:rate(ByRate { rate: 1_000_000_000 }), [1_01]) fails :too_large
expect amounts(:rate(ByRate { rate: 1_000_000_000 }), [1_000_000_00], 5) == "5.00"

fn rupees(take method: Method, weights: [Weight], cap: Amount? = none) -> Text {
  terms = Terms { method, cap, whole_rupees: true }
  charge(terms, weights).amounts.map(amount => "{amount}").join(" ")
}

expect rupees(:rate(ByRate { rate: 0.5 }), [20_99, 21_00, 99, 0]) == "10.00 11.00 0.00 0.00"
expect rupees(:percent(ByPercent { percent: 50, of: ["water"] }), [20_99, 21_00]) == "10.00 11.00"
expect rupees(:share(ByShare { total: 100 }), [1, 1, 1]) == "34.00 33.00 33.00"

// Nobody is rounded up past the cap.
expect rupees(:rate(ByRate { rate: 1 }), [100_60, 200_00], 100.75) == "100.00 100.00"
expect rupees(:rate(ByRate { rate: 1 }), [5_00], 0.99) == "0.00"

expect rupees(:rate(ByRate { rate: 1_000_000_000 }), [1_01]) fails :too_large
expect rupees(:rate(ByRate { rate: 1_000_000_000 }), [1_000_000_00], 5) == "5.00"
