// Rupees, exact to the paisa.
pub type Money = Decimal(2)

// What one line of a bill, or one shared cost, can come to: up to ₹100 crore.
pub type Amount = Money where 0 <= it <= 1_000_000_000

// What a rate or a percent is written to, before the amount that it gives is rounded.
pub type FourPlaces = Decimal(4)

// In paise.
pub const rupee = 100

// What a line is rounded to, in paise.
pub fn step(whole_rupees: Bool) -> Int {
  claim result == if whole_rupees { 100 } else { 1 }

  if whole_rupees { rupee } else { 1 }
}

// Rounds `a × b ÷ scale` paise once, with a half going up. Returns none if that's too large.
pub fn nearest(a: Int, b: Int, scale: Int, whole_rupees: Bool) -> Money? {
  steps = try a.mul_div(b, scale * step(whole_rupees), :half_up)
  Money.units(try steps.checked_mul(step(whole_rupees)))
}

pub fn without_paise(amount: Amount) -> Amount { Money.units(amount.units / rupee * rupee) }
