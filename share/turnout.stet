// Whether a poll's totals could show how someone voted, if it closed with this many ballots. Blank
// ones count, so that the answer tells nothing of what any ballot says.
pub fn is_low(ballot_count: Int) -> Bool { ballot_count < 3 }

// How many people have yet to vote in a poll, out of the `voter_count` who can.
//
// A disabled account's ballot is taken off like any other, so each makes this one too low. If it
// weren't, a manager could disable someone, and tell from this whether they had voted.
pub fn still_to_vote(voter_count: Int, ballot_count: Int) -> Int {
  claim result >= 0

  max(0, voter_count - ballot_count)
}

// An account as it stands in one poll. Only the proof below is told who has voted.
pub data Account { is_disabled: Bool, has_ballot: Bool }

pub proof fn counts_who_has_yet_to_vote(accounts: [Account]) {
  spec shown =
    still_to_vote(accounts.count(it => not it.is_disabled), accounts.count(it => it.has_ballot))
  spec exact = accounts.count(it => not it.is_disabled and not it.has_ballot)
  spec voted_and_left = accounts.count(it => it.is_disabled and it.has_ballot)

  // So it's exact unless someone who voted is disabled, and never keeps a manager waiting for
  // nobody.
  claim exact - voted_and_left <= shown <= exact
}
