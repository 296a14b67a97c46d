// Whether a poll's totals could show how someone voted, if it closed with this many ballots. Blank
// ones count, so that the answer tells nothing of what any ballot says.
pub fn is_low(ballot_count: Int) -> Bool { ballot_count < 3 }
