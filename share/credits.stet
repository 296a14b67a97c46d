// What votes cost, in credits. The page and the server both use this, so they can't disagree. A
// "price" is always money, as in money.stet.

pub type Allowance = Int where 1 <= it <= 1_000, "Choose from 1 to 1,000 credits."

// Someone's votes on one idea. They're for it if positive, and against it if negative. The largest
// allowance buys 31.
pub type VoteCount = Int where -31 <= it <= 31, "No allowance buys that many votes."

// A ballot's votes, by idea id. It's a map so that nobody can list an idea twice, and buy three
// votes as three single ones.
pub type Votes = Map<Text, VoteCount>

// What this many votes on one idea cost.
pub fn vote_cost(count: VoteCount) -> Int {
  // Voting against an idea never earns credits, and no vote is free.
  claim result >= count.abs()

  count * count
}

pub fn ballot_cost(votes: Votes) -> Int {
  claim result == votes.values().sum(count => count * count)

  votes.values().sum(vote_cost)
}

pub proof fn louder_costs_more(count: VoteCount) {
  require 0 < count < 31
  claim vote_cost(-count) == vote_cost(count)
  claim vote_cost(count + 1) - vote_cost(count) > vote_cost(count) - vote_cost(count - 1)
}

test "one vote costs one credit, two cost four and three cost nine, whichever way they point" {
  expect vote_cost(0) == 0
  expect vote_cost(each(1, -1)) == 1
  expect vote_cost(each(2, -2)) == 4
  expect vote_cost(each(3, -3)) == 9
}

test "a ballot costs the sum of what its votes on each idea cost" {
  var votes = Votes()
  expect ballot_cost(votes) == 0
  votes["dogs"] = 3
  votes["desks"] = -4
  expect ballot_cost(votes) == 25
}
