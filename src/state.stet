// What the server saves. Rows are held in memory, and each change is synced to a log on disk before
// the reply is sent. rules.stet says how they may change.
import server/members
import server/private_rows { Private }
import server/saved_state
import server/store
import ../share/typed_text { UserName, title_key }
import ./roles { Role }
import ./rows { Ballot, Decision, Idea, Poll, Ruling }
import ./rules

// Everyone has to read the whole ballot, and find each idea on the chart.
pub const max_ideas = 40

pub data PollIndexes { deadline: store.Due }

pub PollIndexes is store.Indexes<Text, Poll> {
  fn add_keys(edit self, _id: Text, poll: Poll) {
    if poll.stage is :voting(deadline) { @deadline.add(deadline) }
  }
}

pub type State {
  // By user id. Show these to others, and not email addresses.
  pub names: store.Table<Text, UserName> = store.Table(),

  // By poll id.
  pub polls: store.Table<Text, Poll, store.InMemory, PollIndexes> = store.Table(),

  // By poll id and idea id.
  pub ideas: store.Table<(Text, Text), Idea> = store.Table(),

  // By poll id and user id, so nobody has two in one poll.
  pub ballots: store.Table<(Text, Text), Private<Ballot>> = store.Table(),

  // By poll id, idea id and a number, which counts that idea's decisions from 1.
  pub decisions: store.Table<(Text, Text, Int), Decision> = store.Table(),
}

pub State is store.Tables

// Gives a poll's ideas in the order that they were suggested, each with its id.
pub fn State.ideas_in(self, poll_id: Str) -> List<(Text, Idea)> {
  @ideas.all().under(poll_id).to_list().map(((key, idea)) => (key.1, idea))
}

// Finds the id of an idea in this poll, other than `id`, whose title reads the same as this one.
pub fn State.namesake(self, poll_id: Str, id: Str, title: Str) -> Text? {
  // A rule and the mutations both call this, so only these claims would notice a mistake in it.
  claim if result is some(found) { found != id and @has_title(poll_id, found, title) }
  claim if result is none {
    every other_id: Text { other_id == id or not @has_title(poll_id, other_id, title) }
  }

  wanted = title_key(title)
  for (other_id, other) in @ideas_in(poll_id) {
    if other_id != id and title_key(other.wording.title) == wanted { return other_id }
  }

  none
}

pub spec fn State.has_title(self, poll_id: Str, id: Str, title: Str) -> Bool {
  @ideas.row((poll_id, id)) is some(idea) and title_key(idea.wording.title) == title_key(title)
}

pub fn State.decision_count(self, poll_id: Str, idea_id: Str) -> Int {
  @decisions.count_under((poll_id, idea_id))
}

// Gives what an idea's latest decision says, which is the only one that counts.
pub fn State.ruling_on(self, poll_id: Str, idea_id: Str) -> Ruling {
  claim result == (@latest(poll_id, idea_id)?.ruling else Ruling {})

  @decisions.get((poll_id, idea_id, @decision_count(poll_id, idea_id)))?.ruling else Ruling {}
}

pub fn State.committed(self, poll_id: Str) -> Int {
  claim result == @sum_of_amounts(poll_id)

  @ideas.keys_in(:under(poll_id)).sum(key => @ruling_on(poll_id, key.1).amount else 0)
}

// Claims use these in place of the two functions above, which a proof doesn't know to return.
pub spec fn State.latest(self, poll_id: Str, idea_id: Str) -> Decision? {
  number = @decisions.count_in(:under((poll_id, idea_id)))
  if 0 <= number <= Int.max_value() { @decisions.row((poll_id, idea_id, number)) } else { none }
}

pub spec fn State.amount_on(self, poll_id: Str, idea_id: Str) -> Int {
  @latest(poll_id, idea_id)?.ruling.amount else 0
}

pub spec fn State.sum_of_amounts(self, poll_id: Str) -> Int {
  @ideas.keys_in(:under(poll_id)).sum(key => @amount_on(poll_id, key.1))
}

pub const database = saved_state.Database<State>.new()

// Users sign in with an email address that they've shown is theirs. Their session is in a cookie.
pub const store_options: saved_state.Options = saved_state.Options {
  members: members.Options {
    token_transport: :cookie,
    names: :confirmed_emails,
    // So that an admin who leaves can be removed by another. Any admin can then demote or disable
    // the rest.
    top_role: Role.admin.rank(),
  },
}

pub State is saved_state.Stored {
  keeps_members = true
  keeps_jobs = true
  staff_role = Role.manager.rank()  // The lowest rank for an export that takes `Staff`.

  // This runs after every change, whichever mutation, job or sign-up made it. If a rule is broken,
  // nothing is saved.
  fn rules(before: State, after: State, edit tx: saved_state.Tx) {
    // A new table won't compile until it's listed here, so that its rules aren't forgotten.
    State { names: _, polls: _, ideas: _, ballots: _, decisions: _ } = after

    rules.for_names(before, after, edit tx)
    rules.for_polls(before, after, edit tx)
    rules.for_ideas(before, after, edit tx)
    rules.for_ballots(before, after, edit tx)
    rules.for_decisions(before, after, edit tx)

    // Without a line of its own, this function would have to prove those for any change at all.
    // With one, it leaves them to each mutation and job (`stet doc SPEC.18.2`).
    proved require true
  }

  // These run after every change too, and on the rows that a new release starts with.
  fn invariants(before: State, after: State, edit checks: saved_state.Checks) {
    rules.poll_invariants(before, after, edit checks)
    rules.ballot_invariants(before, after, edit checks)
    rules.decision_invariants(before, after, edit checks)
    proved require true  // as above
  }
}
