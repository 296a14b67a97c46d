// What the server saves, and the rules that it follows. Rows are held in memory, and each change is
// synced to a log on disk before the reply is sent.
import server/members
import server/private_rows { Private }
import server/saved_state
import server/store
import ../share/blanks { looks_blank }
import ../share/credits
import ../share/direction
import ./recount
import ./roles { Role }
import ./rows { Ballot, Decision, Idea, Poll, Ruling, title_key }

// A form shows the message that follows each `where`.
pub type UserName = Text
  where not it.is_blank() and it.char_count() <= 100, "Enter a name of up to 100 characters."

// Everyone has to read the whole ballot, and find each idea on the chart.
pub const max_ideas = 40

pub data PollIndexes { deadline: store.Due }

pub PollIndexes is store.Indexes<Text, Poll> {
  fn add_keys(edit self, _id: Text, poll: Poll) {
    if poll.stage is :voting(deadline) { @deadline.add(deadline) }
  }
}

pub type State {
  // By user id. Show these to others, and not email addresses.
  pub names: store.Table<Text, UserName> = store.Table(),

  // By poll id.
  pub polls: store.Table<Text, Poll, store.InMemory, PollIndexes> = store.Table(),

  // By poll id and idea id.
  pub ideas: store.Table<(Text, Text), Idea> = store.Table(),

  // By poll id and user id, so nobody has two in one poll.
  pub ballots: store.Table<(Text, Text), Private<Ballot>> = store.Table(),

  // By poll id, idea id and a number, which counts that idea's decisions from 1.
  pub decisions: store.Table<(Text, Text, Int), Decision> = store.Table(),
}

pub State is store.Tables

// Gives a poll's ideas in the order that they were suggested, each with its id.
pub fn State.ideas_in(self, poll_id: Str) -> List<(Text, Idea)> {
  @ideas.all().under(poll_id).to_list().map(((key, idea)) => (key.1, idea))
}

// Finds the id of an idea in this poll, other than `id`, whose title reads the same as this one.
pub fn State.namesake(self, poll_id: Str, id: Str, title: Str) -> Text? {
  // A rule and the mutations both call this, so only these claims would notice a mistake in it.
  claim if result is some(found) { found != id and @has_title(poll_id, found, title) }
  claim if result is none {
    every other_id: Text { other_id == id or not @has_title(poll_id, other_id, title) }
  }

  wanted = title_key(title)
  for (other_id, other) in @ideas_in(poll_id) {
    if other_id != id and title_key(other.wording.title) == wanted { return other_id }
  }

  none
}

pub spec fn State.has_title(self, poll_id: Str, id: Str, title: Str) -> Bool {
  @ideas.row((poll_id, id)) is some(idea) and title_key(idea.wording.title) == title_key(title)
}

pub fn State.decision_count(self, poll_id: Str, idea_id: Str) -> Int {
  @decisions.count_under((poll_id, idea_id))
}

// Gives what an idea's latest decision says, which is the only one that counts.
pub fn State.ruling_on(self, poll_id: Str, idea_id: Str) -> Ruling {
  claim result == (@latest(poll_id, idea_id)?.ruling else Ruling {})

  @decisions.get((poll_id, idea_id, @decision_count(poll_id, idea_id)))?.ruling else Ruling {}
}

pub fn State.committed(self, poll_id: Str) -> Int {
  claim result == @sum_of_amounts(poll_id)

  @ideas.keys_in(:under(poll_id)).sum(key => @ruling_on(poll_id, key.1).amount else 0)
}

// Claims use these in place of the two functions above, which a proof doesn't know to return.
pub spec fn State.latest(self, poll_id: Str, idea_id: Str) -> Decision? {
  number = @decisions.count_in(:under((poll_id, idea_id)))
  if 0 <= number <= Int.max_value() { @decisions.row((poll_id, idea_id, number)) } else { none }
}

pub spec fn State.amount_on(self, poll_id: Str, idea_id: Str) -> Int {
  @latest(poll_id, idea_id)?.ruling.amount else 0
}

pub spec fn State.sum_of_amounts(self, poll_id: Str) -> Int {
  @ideas.keys_in(:under(poll_id)).sum(key => @amount_on(poll_id, key.1))
}

pub const database = saved_state.Database<State>.new()

// Users sign in with an email address that they've shown is theirs. Their session is in a cookie.
pub const store_options: saved_state.Options = saved_state.Options {
  members: members.Options {
    token_transport: :cookie,
    names: :confirmed_emails,
    // So that an admin who leaves can be removed by another. Any admin can then demote or disable
    // the rest, so say that in your README.
    top_role: Role.admin.rank(),
  },
}

pub State is saved_state.Stored {
  keeps_members = true
  keeps_jobs = true
  staff_role = Role.manager.rank()  // The lowest rank for an export that takes `Staff`.

  // This runs after every change, whichever mutation, job or sign-up made it. If a rule is broken,
  // nothing is saved.
  fn rules(before: State, after: State, edit tx: saved_state.Tx) {
    // A new table won't compile until it's listed here. Give it a rule, or write `name: _`.
    State { names, polls, ideas, ballots, decisions } = after

    only_own_name = names.all_changes(before.names, (member_id, _, _) => member_id == tx.user_id)
    kept_names = tx.keeps_rule(
      "only a manager can set someone else's name",
      only_own_name or tx.role >= Role.manager.rank(),
    )
    proved require kept_names

    // This isn't in their types, since some that are already saved break it.
    can_be_seen = names.all_new_values(before.names, name => name, name => not looks_blank(name))
      and polls.all_new_values(before.polls, it => it.terms.question, it => not looks_blank(it))
      and ideas.all_new_values(before.ideas, it => it.wording.title, it => not looks_blank(it))

    kept_seen = tx.keeps_rule("a new name, question or title can be seen", can_be_seen)
    proved require kept_seen

    // Titles are compared as they're saved, so one mustn't be drawn in another order.
    reads_as_saved = ideas.all_new_values(
      before.ideas,
      idea => idea.wording.title,
      title => not direction.has_controls(title),
    )

    kept_order = tx.keeps_rule("a new title doesn't set its own direction", reads_as_saved)
    proved require kept_order

    is_manager = tx.role >= Role.manager.rank()
    only_managers = polls.all_changes(before.polls, (_, old_poll, new_poll) => {
      is_due = old_poll?.stage is some(:voting(deadline)) and deadline <= tx.now
      is_manager or (is_due and new_poll?.stage is some(:closed(_)))
    })

    kept_only_managers = tx.keeps_rule("only a manager runs a poll", only_managers)
    proved require kept_only_managers

    terms_are_fixed = polls.all_changes(before.polls, (_, old_poll, new_poll) => {
      was = old_poll else return true
      poll = new_poll else return true
      was.stage is :collecting or (poll.terms == was.terms and poll.stage is not :collecting)
    })

    kept_terms = tx.keeps_rule("once voting opens, a poll's terms are fixed", terms_are_fixed)
    proved require kept_terms

    close_is_final = polls.all_old_rows(before.polls, poll => poll.stage is not :closed(_))
    kept_close = tx.keeps_rule("a closed poll is final", close_is_final)
    proved require kept_close

    // The close may be late, as after an outage, and until then the poll is still saved as voting.
    deadline_is_final = polls.all_changes(before.polls, (_, old_poll, new_poll) => {
      some(:voting(deadline)) = old_poll?.stage else return true
      tx.now < deadline or new_poll?.stage is some(:closed(_))
    })

    kept_deadline = tx.keeps_rule("after its deadline, a poll can only close", deadline_is_final)
    proved require kept_deadline

    deadline_is_near = polls.all_new_values(
      before.polls,
      poll => poll.stage,
      stage => {
        :voting(deadline) = stage else return true
        tx.now < deadline and deadline - tx.now <= 24h * 366
      },
    )

    kept_near = tx.keeps_rule("a new deadline is ahead, and within a year", deadline_is_near)
    proved require kept_near

    not_hurried = polls.all_changes(before.polls, (id, old_poll, new_poll) => {
      some(:voting(deadline)) = old_poll?.stage else return true
      results_at = match new_poll?.stage {
        some(:voting(new_deadline)) => new_deadline
        some(:closed(_)) => tx.now
        else => return true
      }

      results_at >= deadline or ballots.count_under(id) is not 1..=2
    })

    kept_not_hurried = tx.keeps_rule("results of one or two ballots come no sooner", not_hurried)
    proved require kept_not_hurried

    voted_first = polls.all_changes(before.polls, (_, old_poll, new_poll) => {
      new_poll?.stage is not some(:closed(_)) or old_poll?.stage is some(:voting(_))
    })

    kept_voted_first = tx.keeps_rule("a poll takes votes before it closes", voted_first)
    proved require kept_voted_first

    nothing_is_left = polls.all_changes(before.polls, (id, _, new_poll) => {
      new_poll is not none or (ideas.count_under(id) == 0 and ballots.count_under(id) == 0)
    })

    kept_nothing = tx.keeps_rule("a deleted poll leaves no ideas or ballots", nothing_is_left)
    proved require kept_nothing

    ideas_are_fixed = ideas.all_changes(before.ideas, (key, _, new_idea) => {
      if polls.get(key.0) is some(poll) { poll.stage is :collecting } else { new_idea is none }
    })

    kept_ideas = tx.keeps_rule("once voting opens, a poll's ideas are fixed", ideas_are_fixed)
    proved require kept_ideas

    only_authors =
      ideas.all_old_rows(before.ideas, idea => is_manager or idea.author_id == tx.user_id)
    kept_only_authors =
      tx.keeps_rule("only its author or a manager can change an idea", only_authors)
    proved require kept_only_authors

    in_own_name = ideas.all_new_values(before.ideas, idea => idea.author_id, id => id == tx.user_id)
    kept_in_own_name = tx.keeps_rule("nobody suggests an idea in someone else's name", in_own_name)
    proved require kept_in_own_name

    names_editor = ideas.all_changes(before.ideas, (_, old_idea, new_idea) => {
      idea = new_idea else return true
      if old_idea is some(was) and was.wording == idea.wording {
        return idea == Idea { ..was, price: idea.price }
      }

      (idea.editor_id else idea.author_id) == tx.user_id and idea.editor_id != idea.author_id
    })

    kept_editor = tx.keeps_rule("an idea names whoever last changed its words", names_editor)
    proved require kept_editor

    managers_price = ideas.all_changes(before.ideas, (_, old_idea, new_idea) => {
      idea = new_idea else return true
      if is_manager { return true }
      if old_idea is some(was) and was.wording == idea.wording { return idea.price == was.price }
      idea.price is none
    })

    kept_pricing = tx.keeps_rule("only a manager puts a price on an idea's words", managers_price)
    proved require kept_pricing

    has_budget = ideas.all_changes(before.ideas, (key, old_idea, new_idea) => {
      price = new_idea?.price else return true
      old_idea?.price == price or polls.get(key.0)?.terms.budget is not none
    })

    prices_go_too = polls.all_changes(before.polls, (id, old_poll, new_poll) => {
      is_removed = old_poll?.terms.budget is not none and new_poll?.terms.budget is none
      not is_removed or ideas.keys_in(:under(id)).all(key => ideas.get(key)?.price is none)
    })

    kept_budget =
      tx.keeps_rule("only a poll with a budget has prices", has_budget and prices_go_too)
    proved require kept_budget

    has_room = ideas.all_changes(before.ideas, (key, old_idea, _) => {
      old_idea is not none or ideas.count_under(key.0) <= max_ideas
    })

    kept_room = tx.keeps_rule("a poll has at most 40 ideas", has_room)
    proved require kept_room

    titles_differ = ideas.all_changes(before.ideas, (key, old_idea, new_idea) => {
      idea = new_idea else return true
      old_idea?.wording == idea.wording or after.namesake(key.0, key.1, idea.wording.title) is none
    })

    kept_titles = tx.keeps_rule("a poll's ideas have different titles", titles_differ)
    proved require kept_titles

    has_a_choice = polls.all_changes(before.polls, (id, old_poll, new_poll) => {
      is_opening = new_poll?.stage is some(:voting(_)) and old_poll?.stage is not some(:voting(_))
      not is_opening or ideas.count_under(id) >= 2
    })

    kept_choice = tx.keeps_rule("voting needs two ideas", has_a_choice)
    proved require kept_choice

    all_are_priced = polls.all_changes(before.polls, (id, old_poll, new_poll) => {
      budget = new_poll?.terms.budget else return true
      is_opening = new_poll?.stage is some(:voting(_)) and old_poll?.stage is not some(:voting(_))
      not is_opening
        or after.ideas_in(id).all(((_, idea)) => idea.price is some(price) and price <= budget)
    })

    kept_priced = tx.keeps_rule("voting needs every price to be within the budget", all_are_priced)
    proved require kept_priced

    only_voters = ballots.all_changes(before.ballots, (key, _, new_ballot) => {
      ballot = new_ballot else return not polls.has(key.0)
      is_open = before.polls.get(key.0)?.stage is some(:voting(deadline)) and tx.now < deadline
      is_open and key.1 == tx.user_id and ballot.owner == tx.user_id
    })

    kept_only_voters = tx.keeps_rule("only I can save my ballot, while voting is open", only_voters)
    proved require kept_only_voters

    record_stays = decisions.all_old_rows(before.decisions, _ => false)
    kept_record = tx.keeps_rule("a decision is never altered or removed", record_stays)
    proved require kept_record

    managers_decide = decisions.all_changes(before.decisions, (key, _, _) => {
      is_closed = before.polls.get(key.0)?.stage is some(:closed(_))
      is_manager and is_closed and ideas.has((key.0, key.1))
    })

    kept_deciders =
      tx.keeps_rule("only a manager decides, on a closed poll's idea", managers_decide)
    proved require kept_deciders

    is_signed = decisions.all_changes(before.decisions, (_, _, new_decision) => {
      decision = new_decision else return true
      decision.manager_id == tx.user_id and decision.made_at == tx.now
    })

    kept_signed = tx.keeps_rule("a decision says who made it, and when", is_signed)
    proved require kept_signed

    is_next = decisions.all_changes(before.decisions, (key, _, new_decision) => {
      decision = new_decision else return true
      key.2 == before.decision_count(key.0, key.1) + 1
        and decision.ruling != before.ruling_on(key.0, key.1)
    })

    kept_next = tx.keeps_rule("a decision follows its idea's last, and differs from it", is_next)
    proved require kept_next
  }

  // These run after every change too, and a new release tests them on the rows that it starts with.
  // Each only looks at one table's changes, since the rules above fix what it compares them with.
  fn invariants(before: State, after: State, edit checks: saved_state.Checks) {
    State { polls, ideas, ballots, decisions, .. } = after

    within_allowance = ballots.all_changes(before.ballots, (key, _, new_ballot) => {
      stored = new_ballot else return true
      ballot = stored.read(private_rows.read_as(key.1)) else return false
      polls.get(key.0) is some(poll) and credits.cost(ballot.votes) <= poll.terms.allowance
    })

    kept_allowance = checks.keeps_rule("a ballot never exceeds its allowance", within_allowance)
    proved require kept_allowance

    only_own_ideas = ballots.all_changes(before.ballots, (key, _, new_ballot) => {
      stored = new_ballot else return true
      ballot = stored.read(private_rows.read_as(key.1)) else return false
      ballot.votes.all((idea_id, _) => ideas.has((key.0, idea_id)))
    })

    kept_own_ideas = checks.keeps_rule("a ballot only has its own poll's ideas", only_own_ideas)
    proved require kept_own_ideas

    counted_truly = polls.all_changes(before.polls, (id, _, new_poll) => {
      some(:closed(outcome)) = new_poll?.stage else return true
      recount.agrees(after, id, outcome.tallies)
    })

    kept_count = checks.keeps_rule("a closed poll's totals count each ballot once", counted_truly)
    proved require kept_count

    within_budget = decisions.all_changes(before.decisions, (key, _, _) => {
      after.committed(key.0) <= (polls.get(key.0)?.terms.budget else 0)
    })

    kept_within = checks.keeps_rule("a poll never commits more than its budget", within_budget)
    proved require kept_within
  }
}
