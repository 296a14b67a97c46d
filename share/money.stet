// Money is in whole units, with no currency. It has nothing to do with credits.

pub type Budget = Int where 1 <= it <= 10_000_000, "Choose a budget from 1 to 10,000,000."
pub type Price = Int where 0 <= it <= 10_000_000, "Choose a price from 0 to 10,000,000."
