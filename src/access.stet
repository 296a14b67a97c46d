// Who may see and do what. Queries and mutations get their rows from these functions, and don't
// test the user themselves. An export that takes `Staff` is only for managers and admins.
import calls
import server/backend { Staff, User }
import server/members
import server/private_rows { Private }
import ../share/money { Price }
import ../share/turnout
import ./roles { Role }
import ./rows { Ballot, Decision, Idea, Poll, Tally }
import ./state { State }

pub fn is_manager(user: User) -> Bool { user.role >= Role.manager.rank() }
pub fn is_admin(user: User) -> Bool { user.role >= Role.admin.rank() }

// ## Accounts
// A manager may change the accounts of a lower rank, and an admin may also change another admin's.
// Nobody may change their own, so an admin is always left. Only an admin gives roles.

// This tells the page what to offer. Stet's server/members refuses the rest, by the same rule.
pub fn may_change_account(manager: Staff, member: members.Member) -> Bool {
  member.role < manager.role
    or (member.role == manager.role
      and manager.role >= Role.admin.rank()
      and member.id != manager.id)
}

pub fn check_may_invite_as(manager: Staff, role: Role) {
  if role is not :employee { check_may_give_roles(manager) }
}

pub fn check_may_give_roles(manager: Staff) {
  if manager.role < Role.admin.rank() { fail calls.forbidden("You aren't allowed to do that.") }
}

// ## Polls
// Everyone who is signed in may see every poll.

// Gives the newest first, each with its id.
pub fn polls(db: State, _user: User) -> List<(Text, Poll)> { db.polls.all().reversed().to_list() }

pub fn poll(db: State, _user: User, id: Str) -> Poll { find_poll(db, id) }

pub fn poll_to_manage(db: State, _manager: Staff, id: Str) -> Poll { find_poll(db, id) }

fn find_poll(db: State, id: Str) -> Poll {
  db.polls.get(id) else fail calls.not_found("There's no such poll. It may have been deleted.")
}

pub fn check_collecting(poll: Poll) {
  if poll.stage is not :collecting {
    fail calls.invalid("Voting has opened, so the poll and its ideas can't be changed.")
  }
}

// Returns the deadline, if voting is open.
pub fn check_voting(poll: Poll, now: Moment) -> Moment {
  match poll.stage {
    :voting(deadline) if now < deadline => deadline
    :collecting => fail calls.invalid("Voting hasn't opened yet.")
    else => fail calls.invalid("Voting has already closed.")
  }
}

// ## Ideas
// Everyone may see every idea, but only its author or a manager may change it, and only a manager
// may price it.

pub fn ideas(db: State, user: User, poll_id: Str) -> List<(Text, Idea)> {
  _ = poll(db, user, poll_id)
  db.ideas_in(poll_id)
}

// An author or an editor is only named while ideas are collected, so that people vote on the idea.
pub fn author_id(poll: Poll, idea: Idea) -> Text? {
  if poll.stage is :collecting { idea.author_id } else { none }
}

pub fn editor_id(poll: Poll, idea: Idea) -> Text? {
  if poll.stage is :collecting { idea.editor_id } else { none }
}

pub fn may_change_idea(user: User, idea: Idea) -> Bool {
  idea.author_id == user.id or is_manager(user)
}

// A manager priced the old words, so an employee's new ones don't get that price.
pub fn price_once_reworded(user: User, idea: Idea) -> Price? {
  if is_manager(user) { idea.price } else { none }
}

pub fn idea_to_price(db: State, manager: Staff, poll_id: Str, id: Str) -> Idea {
  poll = poll_to_manage(db, manager, poll_id)
  check_collecting(poll)
  if poll.terms.budget is none {
    fail calls.invalid("This poll has no budget, so its ideas have no prices.")
  }

  find_idea(db, poll_id, id)
}

fn find_idea(db: State, poll_id: Str, id: Str) -> Idea {
  db.ideas.get((poll_id, id)) else fail calls.not_found("That idea has been removed.")
}

pub fn idea_to_change(db: State, user: User, poll_id: Str, id: Str) -> Idea {
  check_collecting(poll(db, user, poll_id))
  idea = find_idea(db, poll_id, id)
  if not may_change_idea(user, idea) {
    fail calls.forbidden("Only its author or a manager can change an idea.")
  }

  idea
}

// ## Ballots
// Only its owner may see a ballot. Everyone may see how many there are, but not whose.

pub fn own_ballot(db: State, user: User, poll_id: Str) -> Ballot? {
  claim if result is not none { db.ballots.row((poll_id, user.id))?.owner == user.id }

  // The claims about saving a ballot call this, so only this one would notice a mistake in it.
  claim if db.ballots.row((poll_id, user.id)) is some(row) and row.owner == user.id {
    result is some(ballot) and identical(row, Private(user.id, ballot))
  }

  stored = try db.ballots.get((poll_id, user.id))
  stored.read(private_rows.read_as(user.id))
}

pub fn ballot_count(db: State, _user: User, poll_id: Str) -> Int { db.ballots.count_under(poll_id) }

// ## Totals
// Everyone may see them after the close, and nobody before it, whatever their role.

pub fn check_may_end_sooner(db: State, poll_id: Str) {
  // The rules would hold if this always refused.
  claim fails == (1 <= db.ballots.count_in(:under(poll_id)) <= 2)

  count = db.ballots.count_under(poll_id)
  if count > 0 and turnout.is_low(count) {
    fail calls.invalid(
      "With only one or two ballots in, the results could show how someone voted. Voting can't end sooner until there are three."
    )
  }
}

pub fn tallies(db: State, user: User, poll_id: Str) -> List<Tally>? {
  :closed(outcome) = poll(db, user, poll_id).stage else return none
  outcome.tallies
}

// ## Decisions
// Everyone may see them all. Only a manager may make one, and only after the close.

// Gives the oldest first.
pub fn decisions(db: State, _user: User, poll_id: Str, idea_id: Str) -> List<Decision> {
  db.decisions.all().under((poll_id, idea_id)).values()
}

pub fn poll_to_decide_in(db: State, manager: Staff, poll_id: Str, idea_id: Str) -> Poll {
  poll = poll_to_manage(db, manager, poll_id)
  if poll.stage is not :closed(_) {
    fail calls.invalid("Decisions have to wait until the poll has closed.")
  }

  _ = find_idea(db, poll_id, idea_id)
  poll
}
