// What managers decide about a closed poll's ideas.
import calls { Seen }
import server/backend { Staff, Tx, User }
import ../share/blanks { looks_blank }
import ../share/money { Budget }
import ../share/plan { needs_note, Pick }
import ./access
import ./account
import ./picks
import ./rows { Decision, Ruling }
import ./state { State }

pub data ListedDecision { ruling: Ruling, manager: Text, made_at: Moment }

// One idea's decisions, oldest first.
pub data History { idea_id: Text, decisions: List<ListedDecision> }

// `left` is none if the poll has no budget.
pub data Plan { histories: List<History>, committed: Int, left: Int? }

export query of_poll(user: User, db: State, poll_id: Text) -> Plan {
  claim if succeeds {
    result.committed == db.sum_of_amounts(poll_id)
      and if db.polls.row(poll_id)?.terms.budget is some(limit) {
        result.left is some(rest) and rest + result.committed == limit
      } else {
        result.left is none
      }
  }

  histories = access.ideas(db, user, poll_id).map(((idea_id, _)) => History {
    idea_id,
    decisions: access.decisions(db, user, poll_id, idea_id).map(decision => listed(db, decision)),
  })

  committed = db.committed(poll_id)
  left = access.poll(db, user, poll_id).terms.budget.map(budget => budget - committed)
  Plan { histories, committed, left }
}

fn listed(db: State, decision: Decision) -> ListedDecision {
  Decision { ruling, manager_id, made_at } = decision
  ListedDecision { ruling, manager: account.name_of(db, manager_id), made_at }
}

// `seen` is how many decisions the idea had when the manager looked, so they're told even of one
// that has been made and undone since.
export mutation record(
  manager: Staff,
  edit db: State,
  edit tx: Tx,
  poll_id: Text,
  idea_id: Text,
  seen: Seen<Int>,
  ruling: Ruling,
) {
  // No decision changes a price or a total, and so none changes a rank or a pick.
  claim identical(db, State { ..old db, decisions: db.decisions })
  claim if succeeds {
    seen.value == (old db).decision_count(poll_id, idea_id)
      and (db.latest(poll_id, idea_id)?.ruling else Ruling {}) == ruling
  }

  // The rules would hold if every decision were refused, so this says just which ones are.
  claim if ruling != (old db).ruling_on(poll_id, idea_id) {
    succeeds
      == (is_valid(old db, poll_id, idea_id, ruling)
        and seen.value == (old db).decision_count(poll_id, idea_id))
  }

  budget = access.poll_to_decide_in(db, manager, poll_id, idea_id).terms.budget
  count = db.decision_count(poll_id, idea_id)
  seen.check_unchanged(
    count,
    message: "This idea's decision has just changed. Look it over, and save again to replace it.",
  )

  earlier = db.ruling_on(poll_id, idea_id)
  if ruling == earlier { return }
  check_amount(ruling, budget, db.committed(poll_id) - (earlier.amount else 0))
  if picks.pick_for(picks.of_poll(db, poll_id), idea_id) is some(pick) { check_note(ruling, pick) }
  append(edit db, poll_id, idea_id, Decision { ruling, manager_id: tx.user_id, made_at: tx.now })
}

fn append(edit db: State, poll_id: Str, idea_id: Str, decision: Decision) {
  proved require db.ideas.has((poll_id, idea_id)) and db.ideas.keys_in(:under(poll_id)) returns _

  // It takes the place of the idea's earlier decision, and so does its amount.
  claim db.latest(poll_id, idea_id) == decision
  claim db.sum_of_amounts(poll_id) - (decision.ruling.amount else 0)
    == (old db).sum_of_amounts(poll_id) - (old db).amount_on(poll_id, idea_id)

  spec before = db
  db.decisions.insert((poll_id, idea_id, db.decision_count(poll_id, idea_id) + 1), decision)

  spec keys = db.ideas.keys_in(:under(poll_id))
  prove db.latest(poll_id, idea_id) == decision
  prove every id: Text {
    id == idea_id or db.amount_on(poll_id, id) == before.amount_on(poll_id, id)
  }

  proof sum_differs_at(
    keys,
    keys.find_where(key => key.1 == idea_id) else 0,
    key => db.amount_on(poll_id, key.1),
    key => before.amount_on(poll_id, key.1),
  )
}

spec fn is_valid(db: State, poll_id: Str, idea_id: Str, ruling: Ruling) -> Bool {
  poll = db.polls.row(poll_id) else return false
  is_yes = ruling.progress is :going_ahead | :done
  goes_against_the_vote = match picks.pick_for(picks.of_poll(db, poll_id), idea_id) {
    some(:picked) => ruling.progress is :declined
    some(_) => is_yes
    none => false
  }

  extra = (ruling.amount else 0) - db.amount_on(poll_id, idea_id)
  poll.stage is :closed(_)
    and db.ideas.row((poll_id, idea_id)) is not none
    and (ruling.amount is not none) == (is_yes and poll.terms.budget is not none)
    and db.sum_of_amounts(poll_id) + extra <= (poll.terms.budget else 0)
    and not (goes_against_the_vote and looks_blank(ruling.note))
}

// `elsewhere` is what the poll's other ideas have committed.
fn check_amount(ruling: Ruling, budget: Budget?, elsewhere: Int) {
  takes_amount = budget is not none and ruling.progress.commits()
  if takes_amount and ruling.amount is none {
    fail calls.invalid("Enter an amount of zero or more.", field: "amount")
  }

  if not takes_amount and ruling.amount is not none {
    fail calls.invalid("Only “Going ahead” and “Done” take an amount, and only with a budget.")
  }

  over = (ruling.amount else 0) - ((budget else 0) - elsewhere)
  if over > 0 {
    fail calls.invalid("That's {over.with_commas()} over the budget.", field: "amount")
  }
}

fn check_note(ruling: Ruling, pick: Pick) {
  if needs_note(pick, ruling.progress) and looks_blank(ruling.note) {
    fail calls.invalid(
      "This goes against the vote's picks, so add a note that says why.",
      field: "note",
    )
  }
}
