// Starting a poll, and listing them.
import server/backend { Staff, Tx, User }
import ./access
import ./rows { Poll, Terms }
import ./state { State }

pub data PollSummary { key id: Text, terms: Terms }

// Gives the newest first.
export query list(user: User, db: State) -> List<PollSummary> {
  access.polls(db, user).map(((id, poll)) => PollSummary { id, terms: poll.terms })
}

export mutation create(_: Staff, edit db: State, edit tx: Tx, terms: Terms) -> Text {
  id = tx.new_id()
  db.polls.insert(id, Poll { terms })
  id
}
