// Money is in whole units, with no currency. It has nothing to do with credits.

pub type Budget = Int where 1 <= it <= 10_000_000, "Choose a budget from 1 to 10,000,000."
pub type Price = Int where 0 <= it <= 10_000_000, "Choose a price from 0 to 10,000,000."

// What a decision commits. Only the budget limits it, so that a refusal can say by how much.
pub type Amount = Int where it >= 0, "Enter an amount of zero or more."
