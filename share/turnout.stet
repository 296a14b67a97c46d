// Whether a poll's totals could show how someone voted, if it closed with this many ballots. Blank
// ones count, so that the answer tells nothing of what any ballot says.
pub fn is_low(ballot_count: Int) -> Bool { ballot_count < 3 }

// How many people have yet to vote in a poll, out of the `voter_count` who can.
//
// A disabled account's ballot is taken off like any other, so each makes this one too low. If it
// weren't, a manager could disable someone, and tell from this whether they had voted.
pub fn still_to_vote(voter_count: Int, ballot_count: Int) -> Int {
  max(0, voter_count - ballot_count)
}
