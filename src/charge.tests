import ./head { ByPercent, ByRate, ByShare }

fn amounts(take method: Method, weights: [Weight], cap: Amount? = none) -> Text {
  charge(Terms { method, cap }, weights).amounts.map(amount => "{amount}").join(" ")
}

expect amounts(:rate(ByRate { rate: 2.5 }), [650_50, 0]) == "1626.25 0.00"
expect amounts(:rate(ByRate { rate: 0.005 }), [1_00, 99]) == "0.01 0.00"
expect amounts(:rate(ByRate { rate: 300 }), [1_00, 3_00], 500) == "300.00 500.00"
expect amounts(:percent(ByPercent { percent: 18, of: ["water"] }), [333_34]) == "60.00"
expect amounts(:share(ByShare { total: 1 }), [1, 0, 2]) == "0.33 0.00 0.67"
expect amounts(:stopped, [1_00]) == "0.00"

expect amounts(:share(ByShare { total: 1 }), [0]) fails :nobody_pays
expect amounts(:share(ByShare { total: 1 }), [1, 0], 0.99) fails :cap_too_low
expect amounts(:rate(ByRate { rate: 1_000_000_000 }), [1_01]) fails :too_large
expect amounts(:rate(ByRate { rate: 1_000_000_000 }), [1_000_000_00], 5) == "5.00"
