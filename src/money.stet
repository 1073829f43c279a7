// Money is in Egyptian pounds, and is exact to the piastre.

pub type Egp = Decimal(2)

// What one entry may be for. The limit is far above any real bill, and keeps totals from
// overflowing.
pub type Amount = Egp where 0 <= it <= 1_000_000_000
pub type PositiveAmount = Egp where 0 < it <= 1_000_000_000

// A sum of entries.
pub type Total = Egp where it >= 0
