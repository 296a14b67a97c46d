// Starting, listing, editing and deleting polls.
import calls { Edit, Seen }
import server/backend { Now, Staff, Tx, User }
import ../share/typed_text { check_shows }
import ./access
import ./rows { Poll, Terms }
import ./state { State }

// A poll's stage, without a closed one's totals.
pub type Status = collecting | voting(deadline: Moment) | closed(closed_at: Moment)

// What a manager goes by in deciding about a poll. Their screen may be out of date, so the page
// passes this back, and the mutation refuses if any of it has changed since.
pub data Outline { id: Text, terms: Terms, status: Status }

pub fn Outline.new(id: Str, poll: Poll) -> Outline {
  status: Status = match poll.stage {
    :collecting => :collecting
    :voting(deadline) => :voting(deadline)
    :closed(outcome) => :closed(outcome.closed_at)
  }

  Outline { id, terms: poll.terms, status }
}

// A poll, with the rest of what's shown for it.
pub data Summary {
  poll: Outline,
  idea_count: Int,
  ballot_count: Int,
  has_voted: Bool,
  may_manage: Bool,
}

fn summary(db: State, user: User, id: Str, poll: Poll) -> Summary {
  Summary {
    poll: Outline(id, poll),
    idea_count: db.ideas.count_under(id),
    ballot_count: access.ballot_count(db, user, id),
    has_voted: access.own_ballot(db, user, id) is not none,
    may_manage: access.is_manager(user),
  }
}

// Gives the newest first.
export query list(user: User, db: State) -> List<Summary> {
  claim if succeeds {
    every listed in result {
      listed.ballot_count == db.ballots.count_in(:under(listed.poll.id))
    }
  }

  access.polls(db, user).map(((id, poll)) => summary(db, user, id, poll))
}

export query one(user: User, db: State, id: Text) -> Summary {
  // The turnout counts every ballot, even a blank one.
  claim if succeeds { result.ballot_count == db.ballots.count_in(:under(id)) }

  summary(db, user, id, access.poll(db, user, id))
}

export mutation create(_: Staff, edit db: State, edit tx: Tx, terms: Terms) -> Text {
  check_shows(terms.question, :question)
  id = tx.new_id()
  db.polls.insert(id, Poll { terms })
  id
}

export mutation update(manager: Staff, edit db: State, id: Text, change: Edit<Terms>) -> Terms {
  var poll = access.poll_to_manage(db, manager, id)
  access.check_collecting(poll)
  poll.terms = change.over(poll.terms)
  check_shows(poll.terms.question, :question)
  db.polls.put(id, poll)
  if poll.terms.budget is none { remove_prices(edit db, id) }
  poll.terms
}

fn remove_prices(edit db: State, poll_id: Str) {
  claim every key: (Text, Text) {
    if key.0 == poll_id { db.ideas.row(key)?.price is none }
  }

  keys = db.ideas.keys_in(:under(poll_id))
  for done, key in keys {
    invariant every i in 0..done { db.ideas.row(keys[i])?.price is none }

    _ = db.ideas.update(key, idea => { idea.price = none })
  }
}

export mutation delete(manager: Staff, edit db: State, now: Now, seen: Seen<Outline>) {
  id = seen.value.id
  poll = access.poll_to_manage(db, manager, id)
  is_due = poll.stage is :voting(deadline) and deadline <= now
  if is_due or poll.stage is :closed(_) {
    fail calls.invalid("This poll has closed, so its results stay.")
  }

  seen.check_unchanged(Outline(id, poll))
  db.polls.remove(id)
  _ = db.ideas.remove_range(:under(id))
  _ = db.ballots.remove_range(:under(id))
}
