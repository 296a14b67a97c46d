// What votes cost. The page and the server both use this, so they can't disagree.

pub type Allowance = Int where 1 <= it <= 1_000, "Choose from 1 to 1,000 credits."
