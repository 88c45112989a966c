// Rupees, exact to the paisa.
pub type Money = Decimal(2)

// What one line of a bill, or one shared cost, can come to: up to ₹100 crore.
pub type Amount = Money where 0 <= it <= 1_000_000_000

// In paise.
pub const rupee = 100

pub fn without_paise(amount: Amount) -> Amount { Money.units(amount.units / rupee * rupee) }
