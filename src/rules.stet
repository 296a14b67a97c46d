// The rules that every change has to pass, table by table. `stet prove` shows that no mutation or
// job can break one, and each is also checked as a change is saved. rules.tests breaks them all.
//
// A table's rules say how its rows may change. Its invariants, if it has any, say what's true of
// every row, so a new release also tests those on the rows that it starts with. They only look at
// that table's changes, since the rules fix what they compare them with.
//
// These work out for themselves what access.stet and the mutations do, so that one slip can't get
// into both.
import server/private_rows
import server/saved_state { Checks, Tx }
import ../share/blanks { looks_blank }
import ../share/credits
import ../share/direction
import ./recount
import ./roles { Role }
import ./rows { Idea, Poll }
import ./state { max_ideas, State }

fn is_by_manager(tx: Tx) -> Bool { tx.role >= Role.manager.rank() }

// ## Names

pub fn for_names(before: State, after: State, edit tx: Tx) {
  only_own_name =
    after.names.all_changes(before.names, (member_id, _, _) => member_id == tx.user_id)
  kept_only_own_name =
    tx.keeps_rule("only a manager can set someone else's name", only_own_name or is_by_manager(tx))
  proved require kept_only_own_name

  name_shows = after.names.all_new_values(before.names, name => name, name => not looks_blank(name))
  kept_name_shows = tx.keeps_rule("a new name can be seen", name_shows)
  proved require kept_name_shows
}

// ## Polls

pub fn for_polls(before: State, after: State, edit tx: Tx) {
  only_managers = after.polls.all_changes(before.polls, (_, old_poll, new_poll) => {
    is_due = old_poll?.stage is some(:voting(deadline)) and deadline <= tx.now
    is_by_manager(tx) or (is_due and new_poll?.stage is some(:closed(_)))
  })

  kept_only_managers = tx.keeps_rule("only a manager runs a poll", only_managers)
  proved require kept_only_managers

  for_terms(before, after, edit tx)
  for_opening(before, after, edit tx)
  for_ending(before, after, edit tx)
}

fn for_terms(before: State, after: State, edit tx: Tx) {
  State { polls, ideas, .. } = after

  question_shows =
    polls.all_new_values(before.polls, poll => poll.terms.question, text => not looks_blank(text))
  kept_question_shows = tx.keeps_rule("a new question can be seen", question_shows)
  proved require kept_question_shows

  terms_are_fixed = polls.all_changes(before.polls, (_, old_poll, new_poll) => {
    was = old_poll else return true
    poll = new_poll else return true
    was.stage is :collecting or (poll.terms == was.terms and poll.stage is not :collecting)
  })

  kept_terms_fixed = tx.keeps_rule("once voting opens, a poll's terms are fixed", terms_are_fixed)
  proved require kept_terms_fixed

  prices_go_too = polls.all_changes(before.polls, (id, old_poll, new_poll) => {
    is_removed = old_poll?.terms.budget is not none and new_poll?.terms.budget is none
    not is_removed or ideas.keys_in(:under(id)).all(key => ideas.get(key)?.price is none)
  })

  kept_prices_go_too = tx.keeps_rule("removing a budget removes its prices", prices_go_too)
  proved require kept_prices_go_too
}

fn for_opening(before: State, after: State, edit tx: Tx) {
  State { polls, ideas, .. } = after

  has_two_ideas = polls.all_changes(before.polls, (id, old_poll, new_poll) => {
    not is_opening(old_poll, new_poll) or ideas.count_under(id) >= 2
  })

  kept_two_ideas = tx.keeps_rule("voting needs two ideas", has_two_ideas)
  proved require kept_two_ideas

  all_are_priced = polls.all_changes(before.polls, (id, old_poll, new_poll) => {
    budget = new_poll?.terms.budget else return true
    not is_opening(old_poll, new_poll)
      or after.ideas_in(id).all(((_, idea)) => idea.price is some(price) and price <= budget)
  })

  kept_all_priced =
    tx.keeps_rule("voting needs every price to be within the budget", all_are_priced)
  proved require kept_all_priced
}

fn is_opening(old_poll: Poll?, new_poll: Poll?) -> Bool {
  new_poll?.stage is some(:voting(_)) and old_poll?.stage is not some(:voting(_))
}

fn for_ending(before: State, after: State, edit tx: Tx) {
  State { polls, ideas, ballots, .. } = after

  close_is_final = polls.all_old_rows(before.polls, poll => poll.stage is not :closed(_))
  kept_close_final = tx.keeps_rule("a closed poll is final", close_is_final)
  proved require kept_close_final

  // The close may be late, as after an outage, and until then the poll is still saved as voting.
  deadline_is_final = polls.all_changes(before.polls, (_, old_poll, new_poll) => {
    some(:voting(deadline)) = old_poll?.stage else return true
    tx.now < deadline or new_poll?.stage is some(:closed(_))
  })

  kept_deadline_final =
    tx.keeps_rule("after its deadline, a poll can only close", deadline_is_final)
  proved require kept_deadline_final

  deadline_is_near = polls.all_new_values(
    before.polls,
    poll => poll.stage,
    stage => {
      :voting(deadline) = stage else return true
      tx.now < deadline and deadline - tx.now <= 24h * 366
    },
  )

  kept_deadline_near = tx.keeps_rule("a new deadline is ahead, and within a year", deadline_is_near)
  proved require kept_deadline_near

  not_hurried = polls.all_changes(before.polls, (id, old_poll, new_poll) => {
    some(:voting(deadline)) = old_poll?.stage else return true
    results_at = match new_poll?.stage {
      some(:voting(new_deadline)) => new_deadline
      some(:closed(_)) => tx.now
      else => return true
    }

    results_at >= deadline or ballots.count_under(id) is not 1..=2
  })

  kept_not_hurried = tx.keeps_rule("results of one or two ballots come no sooner", not_hurried)
  proved require kept_not_hurried

  voted_first = polls.all_changes(before.polls, (_, old_poll, new_poll) => {
    new_poll?.stage is not some(:closed(_)) or old_poll?.stage is some(:voting(_))
  })

  kept_voted_first = tx.keeps_rule("a poll takes votes before it closes", voted_first)
  proved require kept_voted_first

  its_rows_go_too = polls.all_changes(before.polls, (id, _, new_poll) => {
    new_poll is not none or (ideas.count_under(id) == 0 and ballots.count_under(id) == 0)
  })

  kept_its_rows_go_too = tx.keeps_rule("a deleted poll leaves no ideas or ballots", its_rows_go_too)
  proved require kept_its_rows_go_too
}

pub fn poll_invariants(before: State, after: State, edit checks: Checks) {
  counted_truly = after.polls.all_changes(before.polls, (id, _, new_poll) => {
    some(:closed(outcome)) = new_poll?.stage else return true
    recount.agrees(after, id, outcome.tallies)
  })

  kept_counted_truly =
    checks.keeps_rule("a closed poll's totals count each ballot once", counted_truly)
  proved require kept_counted_truly
}

// ## Ideas

pub fn for_ideas(before: State, after: State, edit tx: Tx) {
  State { polls, ideas, .. } = after

  ideas_are_fixed = ideas.all_changes(before.ideas, (key, _, new_idea) => {
    if polls.get(key.0) is some(poll) { poll.stage is :collecting } else { new_idea is none }
  })

  kept_ideas_fixed = tx.keeps_rule("once voting opens, a poll's ideas are fixed", ideas_are_fixed)
  proved require kept_ideas_fixed

  has_room = ideas.all_changes(before.ideas, (key, old_idea, _) => {
    old_idea is not none or ideas.count_under(key.0) <= max_ideas
  })

  kept_has_room = tx.keeps_rule("a poll has at most 40 ideas", has_room)
  proved require kept_has_room

  for_authors(before, after, edit tx)
  for_titles(before, after, edit tx)
  for_prices(before, after, edit tx)
}

fn for_authors(before: State, after: State, edit tx: Tx) {
  State { ideas, .. } = after

  only_authors =
    ideas.all_old_rows(before.ideas, idea => is_by_manager(tx) or idea.author_id == tx.user_id)
  kept_only_authors = tx.keeps_rule("only its author or a manager can change an idea", only_authors)
  proved require kept_only_authors

  in_own_name = ideas.all_new_values(before.ideas, idea => idea.author_id, id => id == tx.user_id)
  kept_in_own_name = tx.keeps_rule("nobody suggests an idea in someone else's name", in_own_name)
  proved require kept_in_own_name

  editor_is_named = ideas.all_changes(before.ideas, (_, old_idea, new_idea) => {
    idea = new_idea else return true
    if old_idea is some(was) and was.wording == idea.wording {
      return idea == Idea { ..was, price: idea.price }
    }

    (idea.editor_id else idea.author_id) == tx.user_id and idea.editor_id != idea.author_id
  })

  kept_editor_named = tx.keeps_rule("an idea names whoever last changed its words", editor_is_named)
  proved require kept_editor_named
}

fn for_titles(before: State, after: State, edit tx: Tx) {
  State { ideas, .. } = after

  title_shows =
    ideas.all_new_values(before.ideas, idea => idea.wording.title, title => not looks_blank(title))
  kept_title_shows = tx.keeps_rule("a new title can be seen", title_shows)
  proved require kept_title_shows

  // Titles are compared as they're saved, so one mustn't be drawn in another order.
  reads_as_saved = ideas.all_new_values(
    before.ideas,
    idea => idea.wording.title,
    title => not direction.has_controls(title),
  )

  kept_reads_as_saved = tx.keeps_rule("a new title doesn't set its own direction", reads_as_saved)
  proved require kept_reads_as_saved

  titles_differ = ideas.all_changes(before.ideas, (key, old_idea, new_idea) => {
    idea = new_idea else return true
    old_idea?.wording == idea.wording or after.namesake(key.0, key.1, idea.wording.title) is none
  })

  kept_titles_differ = tx.keeps_rule("a poll's ideas have different titles", titles_differ)
  proved require kept_titles_differ
}

fn for_prices(before: State, after: State, edit tx: Tx) {
  State { polls, ideas, .. } = after

  managers_price = ideas.all_changes(before.ideas, (_, old_idea, new_idea) => {
    idea = new_idea else return true
    if is_by_manager(tx) { return true }
    if old_idea is some(was) and was.wording == idea.wording { return idea.price == was.price }
    idea.price is none
  })

  kept_managers_price =
    tx.keeps_rule("only a manager puts a price on an idea's words", managers_price)
  proved require kept_managers_price

  has_budget = ideas.all_changes(before.ideas, (key, old_idea, new_idea) => {
    price = new_idea?.price else return true
    old_idea?.price == price or polls.get(key.0)?.terms.budget is not none
  })

  kept_has_budget = tx.keeps_rule("a new price needs a poll with a budget", has_budget)
  proved require kept_has_budget
}

// ## Ballots

pub fn for_ballots(before: State, after: State, edit tx: Tx) {
  only_its_voter = after.ballots.all_changes(before.ballots, (key, _, new_ballot) => {
    ballot = new_ballot else return not after.polls.has(key.0)
    is_open = before.polls.get(key.0)?.stage is some(:voting(deadline)) and tx.now < deadline
    is_open and key.1 == tx.user_id and ballot.owner == tx.user_id
  })

  kept_only_its_voter =
    tx.keeps_rule("only I can save my ballot, while voting is open", only_its_voter)
  proved require kept_only_its_voter
}

pub fn ballot_invariants(before: State, after: State, edit checks: Checks) {
  State { polls, ideas, ballots, .. } = after

  within_allowance = ballots.all_changes(before.ballots, (key, _, new_ballot) => {
    stored = new_ballot else return true
    ballot = stored.read(private_rows.read_as(key.1)) else return false
    polls.get(key.0) is some(poll) and credits.ballot_cost(ballot.votes) <= poll.terms.allowance
  })

  kept_within_allowance =
    checks.keeps_rule("a ballot never exceeds its allowance", within_allowance)
  proved require kept_within_allowance

  only_own_ideas = ballots.all_changes(before.ballots, (key, _, new_ballot) => {
    stored = new_ballot else return true
    ballot = stored.read(private_rows.read_as(key.1)) else return false
    ballot.votes.all((idea_id, _) => ideas.has((key.0, idea_id)))
  })

  kept_only_own_ideas = checks.keeps_rule("a ballot only has its own poll's ideas", only_own_ideas)
  proved require kept_only_own_ideas
}

// ## Decisions

pub fn for_decisions(before: State, after: State, edit tx: Tx) {
  State { ideas, decisions, .. } = after

  record_stays = decisions.all_old_rows(before.decisions, _ => false)
  kept_record_stays = tx.keeps_rule("a decision is never altered or removed", record_stays)
  proved require kept_record_stays

  managers_decide = decisions.all_changes(before.decisions, (key, _, _) => {
    is_closed = before.polls.get(key.0)?.stage is some(:closed(_))
    is_by_manager(tx) and is_closed and ideas.has((key.0, key.1))
  })

  kept_managers_decide =
    tx.keeps_rule("only a manager decides, on a closed poll's idea", managers_decide)
  proved require kept_managers_decide

  is_signed = decisions.all_changes(before.decisions, (_, _, new_decision) => {
    decision = new_decision else return true
    decision.manager_id == tx.user_id and decision.made_at == tx.now
  })

  kept_signed = tx.keeps_rule("a decision says who made it, and when", is_signed)
  proved require kept_signed

  follows_last = decisions.all_changes(before.decisions, (key, _, new_decision) => {
    decision = new_decision else return true
    key.2 == before.decision_count(key.0, key.1) + 1
      and decision.ruling != before.ruling_on(key.0, key.1)
  })

  kept_follows_last =
    tx.keeps_rule("a decision follows its idea's last, and differs from it", follows_last)
  proved require kept_follows_last
}

pub fn decision_invariants(before: State, after: State, edit checks: Checks) {
  within_budget = after.decisions.all_changes(before.decisions, (key, _, _) => {
    after.committed(key.0) <= (after.polls.get(key.0)?.terms.budget else 0)
  })

  kept_within_budget = checks.keeps_rule("a poll never commits more than its budget", within_budget)
  proved require kept_within_budget
}
