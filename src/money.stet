// An exact amount in the council's currency, negative for money that goes back to the council.
pub type Money = Decimal(2)

// The limit keeps a total over every month of the calendar in range.
pub const max_amount: Money = 100_000_000_000

// An allowance or a payment.
pub type Amount = Money where 0 <= it <= max_amount
