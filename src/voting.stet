// Opening and closing a poll's voting.
import calls { Edit, Seen }
import server/backend { Now, Staff, Tx }
import server/jobs
import ../share/direction { isolated }
import ../share/money { Budget }
import ./access
import ./counting
import ./ideas { Suggestion }
import ./polls { Outline }
import ./rows { Poll }
import ./state { database, State }

// What a manager is about to put to the vote. If someone has changed its terms, or added, edited or
// priced an idea since they looked, voting isn't opened.
pub data Proposal { poll: Outline, ideas: List<Suggestion> }

export mutation open(
  manager: Staff,
  edit db: State,
  now: Now,
  seen: Seen<Proposal>,
  deadline: Moment,
) {
  id = seen.value.poll.id
  poll = access.poll_to_manage(db, manager, id)
  access.check_collecting(poll)
  suggestions = db.ideas_in(id).map(((idea_id, idea)) => Suggestion(idea_id, idea))
  seen.check_unchanged(
    Proposal { poll: Outline(id, poll), ideas: suggestions },
    message: "The poll or its ideas have just changed. Look them over, and try again.",
  )

  if suggestions.size < 2 { fail calls.invalid("A poll needs at least two ideas.") }
  if poll.terms.budget is some(budget) { check_prices(suggestions, budget) }
  check_deadline(deadline, now)
  db.polls.put(id, Poll { ..poll, stage: :voting(deadline) })
}

fn check_prices(suggestions: [Suggestion], budget: Budget) {
  // The rules would hold if this always refused.
  claim succeeds == every idea in suggestions { idea.price is some(price) and price <= budget }

  unready = suggestions.filter(idea => not (idea.price is some(price) and price <= budget))
  if unready.is_empty() { return }
  titles = unready.map(idea => "“{isolated(idea.wording.title)}”").join(", ")
  fail calls.invalid("Every idea needs a price within the budget. These don't have one: {titles}.")
}

export mutation move_deadline(
  manager: Staff,
  edit db: State,
  now: Now,
  id: Text,
  change: Edit<Moment>,
) -> Moment {
  poll = access.poll_to_manage(db, manager, id)
  old_deadline = access.check_voting(poll, now)
  deadline = change.over(old_deadline)
  check_deadline(deadline, now)
  if deadline < old_deadline { access.check_may_end_sooner(db, id) }
  db.polls.put(id, Poll { ..poll, stage: :voting(deadline) })
  deadline
}

fn check_deadline(deadline: Moment, now: Moment) {
  if deadline <= now { fail calls.invalid("That time has already passed.") }
  if deadline - now > 24h * 366 { fail calls.invalid("Choose a time within the next year.") }
}

export mutation close_early(manager: Staff, edit db: State, now: Now, seen: Seen<Outline>) {
  id = seen.value.id
  poll = access.poll_to_manage(db, manager, id)
  _ = access.check_voting(poll, now)
  seen.check_unchanged(Outline(id, poll))
  access.check_may_end_sooner(db, id)
  counting.close(edit db, id, now)
}

// Runs until the server stops. It may be late, as after an outage, so a ballot is tested against
// the deadline itself.
pub fn close_at_deadlines() {
  jobs.when_due(database, db => db.polls.times(it => it.deadline), close_if_due)
}

fn close_if_due(edit db: State, edit tx: Tx, id: Str) {
  if db.polls.get(id)?.stage is some(:voting(deadline)) and deadline <= tx.now {
    counting.close(edit db, id, deadline)
  }
}
