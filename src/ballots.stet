// A person's own ballot.
import calls { Seen }
import server/backend { Now, User }
import server/private_rows { Private }
import ../share/credits { Allowance, Votes }
import ./access
import ./rows { Ballot }
import ./state { State }

// Until one has been saved, it has the defaults.
pub data MyBallot { votes: Votes = Map(), revision: Int = 0, saved_at: Moment? = none }

export query mine(user: User, db: State, poll_id: Text) -> MyBallot {
  claim succeeds
    and if access.own_ballot(db, user, poll_id) is some(saved) {
      identical(result.votes, saved.votes) and result.saved_at == saved.saved_at
    } else {
      result.votes.is_empty() and result.saved_at is none
    }

  ballot = access.own_ballot(db, user, poll_id) else return MyBallot {}
  MyBallot { votes: ballot.votes, revision: ballot.revision, saved_at: ballot.saved_at }
}

// `replacing` is the revision that the person was shown, so a save that was held up on its way
// can't undo a newer one.
export mutation save(
  user: User,
  edit db: State,
  now: Now,
  poll_id: Text,
  replacing: Seen<Int>,
  votes: Votes,
) {
  // The rules would hold if every ballot were refused, so this says that a valid one never is.
  claim succeeds
    == (is_valid(old db, now, poll_id, votes)
      and replacing.value == mine(user, old db, poll_id).revision)

  // Nothing is left of the earlier ballot, and nobody else's is touched.
  claim if succeeds {
    access.own_ballot(db, user, poll_id) is some(saved) and identical(saved.votes, votes)
  }

  claim db.ballots.differs_only_at(old db.ballots, (poll_id, user.id))

  // Neither the votes nor the voter is copied to a table that others can see.
  claim identical(db, State { ..old db, ballots: db.ballots })

  // A screen that showed the earlier ballot can't save over this one.
  claim if succeeds { mine(user, db, poll_id).revision > replacing.value }

  poll = access.poll(db, user, poll_id)
  _ = access.check_voting(poll, now)
  if not votes.all((idea_id, _) => db.ideas.has((poll_id, idea_id))) {
    fail calls.invalid("That ballot has votes on an idea that isn't in this poll.")
  }

  check_affordable(votes, poll.terms.allowance)
  revision = access.own_ballot(db, user, poll_id)?.revision else 0
  replacing.check_unchanged(
    revision,
    message: "You've just saved a ballot somewhere else. Save again to replace it with this one.",
  )

  ballot = Ballot { votes, revision: revision + 1, saved_at: now }
  db.ballots.put((poll_id, user.id), Private(user.id, ballot))
}

spec fn is_valid(db: State, now: Moment, poll_id: Str, votes: Votes) -> Bool {
  db.polls.row(poll_id) is some(poll)
    and poll.stage is :voting(deadline)
    and now < deadline
    and votes.values().sum(count => count * count) <= poll.terms.allowance
    and every idea_id, _ in votes { db.ideas.row((poll_id, idea_id)) is not none }
}

fn check_affordable(votes: Votes, allowance: Allowance) {
  claim succeeds == (votes.values().sum(count => count * count) <= allowance)

  cost = credits.ballot_cost(votes)
  if cost > allowance {
    fail calls.invalid("That ballot costs {cost} credits, and you only have {allowance}.")
  }
}
