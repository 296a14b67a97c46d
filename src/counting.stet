// Counting the ballots. That happens once, in the change that closes a poll, so until then there
// are no totals to give away.
import server/private_rows
import ../share/credits { Votes }
import ./recount
import ./rows { Outcome, Poll, Tally }
import ./state { State }

// The close is saved, and not worked out from the time, so a clock that's set back can't undo it.
pub fn close(edit db: State, id: Str, closed_at: Moment) {
  // This may read everyone's ballots, but only by ending the poll.
  claim if db.polls.row(id) is some(counted) { counted.stage is :closed(_) }
  claim if (old db).polls.has(id) {
    db.polls.row(id)?.stage is some(:closed(outcome))
      and outcome.closed_at == closed_at
      and recount.agrees(db, id, outcome.tallies)
  }

  // What it reads goes nowhere but this poll's totals.
  claim identical(db, State { ..old db, polls: db.polls })
  claim if (old db).polls.has(id) { db.polls.differs_only_at(old db.polls, id) }

  poll = db.polls.get(id) else return
  ballots = db.ballots.all().under(id).values().map(stored => {
    ballot = stored.read(private_rows.read_as(stored.owner)) else panic("its owner can read it")
    copy ballot.votes
  })

  tallies = db.ideas_in(id).map(((idea_id, _)) => tally(idea_id, ballots))
  db.polls.put(id, Poll { ..poll, stage: :closed(Outcome { closed_at, tallies }) })
}

fn tally(idea_id: Str, ballots: [Votes]) -> Tally {
  // It's votes that are added up, and not credits. None is lost, or counted for the wrong side.
  claim result.idea_id == idea_id
  claim result.votes_for == ballots.sum(votes => max(0, votes.get(idea_id) else 0))
  claim result.votes_for - result.votes_against == ballots.sum(votes => votes.get(idea_id) else 0)

  // The people on each side are right too.
  claim recount.adds_up(result, ballots)

  var total = Tally { idea_id }
  for votes in ballots {
    count = votes.get(idea_id) else 0
    if count > 0 {
      total.votes_for += count
      total.people_for += 1
    } else if count < 0 {
      total.votes_against -= count
      total.people_against += 1
    }
  }

  total
}

test "each side's votes and people are counted apart, and a zero is on neither" {
  ballots =
    [3, -2, 0, 1, -5, 4].map(count => Map.of(["dogs"], id => (Text(id), credits.VoteCount(count))))
  expect tally("dogs", ballots)
    == Tally { idea_id: "dogs", votes_for: 8, votes_against: 7, people_for: 3, people_against: 2 }
  expect tally("cats", ballots) == Tally { idea_id: "cats" }
}
