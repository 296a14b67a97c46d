// What a closed poll's totals have to be. This shares no code with counting.stet, so that one slip
// can't get into both.
import server/private_rows { Private }
import ../share/credits { Votes }
import ./rows { Ballot, Tally }
import ./state { State }

// Whether there's one tally for each of the poll's ideas, in order, that adds up all its ballots.
pub fn agrees(db: State, poll_id: Str, tallies: [Tally]) -> Bool {
  idea_ids = db.ideas.all().under(poll_id).to_list().map(((key, _)) => key.1)
  ballots = db.ballots.all().under(poll_id).values().map(votes_on)
  tallies.map(tally => tally.idea_id) == idea_ids and tallies.all(tally => adds_up(tally, ballots))
}

pub fn adds_up(tally: Tally, ballots: [Votes]) -> Bool {
  Tally { idea_id, votes_for, votes_against, people_for, people_against } = tally
  votes_for == ballots.sum(votes => max(0, votes.get(idea_id) else 0))
    and votes_against == ballots.sum(votes => max(0, -(votes.get(idea_id) else 0)))
    and people_for == ballots.count(votes => (votes.get(idea_id) else 0) > 0)
    and people_against == ballots.count(votes => (votes.get(idea_id) else 0) < 0)
}

fn votes_on(stored: Private<Ballot>) -> Votes {
  stored.read(private_rows.read_as(stored.owner))?.votes else panic("its owner can read it")
}
