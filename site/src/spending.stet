// The sums behind the ballot on the screen. They're kept out of the views, so that they're proved.
import ../../share/credits { Allowance, VoteCount, Votes }

pub data Balance { spent_for: Int, spent_against: Int, left: Int }

pub fn balance(votes: Votes, allowance: Allowance) -> Balance {
  claim result.left == allowance - squares(votes)
  claim result.spent_for == votes.values().sum(count => if count > 0 { count * count } else { 0 })

  // No credit goes missing, or is shown twice.
  claim result.spent_for + result.spent_against + result.left == allowance

  spent = credits.ballot_cost(votes)
  spent_for = votes.values().sum(count => credits.vote_cost(max(0, count)))
  Balance { spent_for, spent_against: spent - spent_for, left: allowance - spent }
}

// What a button adds to an idea's votes.
pub type Step = Int where it == 1 or it == -1

// `extra` is what a press costs, and is negative if it frees credits. `count` is the votes that the
// idea would then have, or none if that can't be afforded.
pub data Offer { extra: Int, count: VoteCount? }

pub fn offer(votes: Votes, allowance: Allowance, idea_id: Str, by: Step) -> Offer {
  spec had = votes_on(votes, idea_id)
  spec new_cost = squares(votes) - had * had + (had + by) * (had + by)
  claim (result.count is not none) == (new_cost <= allowance)

  from = votes.get(idea_id) else 0
  to = VoteCount.of(from + by)
  extra = credits.vote_cost(to else from) - credits.vote_cost(from)
  Offer { extra, count: if extra <= allowance - credits.ballot_cost(votes) { to } else { none } }
}

// Gives the ballot after a button is pressed, or none if that vote isn't on offer.
pub fn press(votes: Votes, allowance: Allowance, idea_id: Str, by: Step) -> Votes? {
  spec shown = offer(votes, allowance, idea_id, by)
  claim (result is none) == (shown.count is none)
  claim if result is some(next) {
    votes_on(next, idea_id) == votes_on(votes, idea_id) + by
      and every other: Text { other == idea_id or next.get(other) == votes.get(other) }
  }

  // Nobody is led into a ballot that's too dear to save, or charged other than the button said.
  claim if result is some(next) { squares(next) <= allowance }
  claim if result is some(next) { squares(next) == squares(votes) + shown.extra }

  count = try offer(votes, allowance, idea_id, by).count
  var next = copy votes
  if count == 0 { _ = next.swap_remove(idea_id) } else { next[idea_id] = count }
  next
}

spec fn squares(votes: Votes) -> Int { votes.values().sum(count => count * count) }

spec fn votes_on(votes: Votes, idea_id: Str) -> Int { votes.get(idea_id) else 0 }
