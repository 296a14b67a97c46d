// What managers decide about a closed poll's ideas.
import calls { Seen }
import server/backend { Now, Staff, User }
import ./access
import ./account
import ./rows { Decision, Ruling }
import ./state { State }

pub data ListedDecision { ruling: Ruling, manager: Text, made_at: Moment }

// One idea's decisions, oldest first.
pub data History { idea_id: Text, decisions: List<ListedDecision> }

pub data Plan { histories: List<History> }

export query of_poll(user: User, db: State, poll_id: Text) -> Plan {
  histories = access.ideas(db, user, poll_id).map(((idea_id, _)) => History {
    idea_id,
    decisions: access.decisions(db, user, poll_id, idea_id).map(decision => listed(db, decision)),
  })

  Plan { histories }
}

fn listed(db: State, decision: Decision) -> ListedDecision {
  Decision { ruling, manager_id, made_at } = decision
  ListedDecision { ruling, manager: account.name_of(db, manager_id), made_at }
}

// `seen` is how many decisions the idea had when the manager looked, so they're told even of one
// that has been made and undone since.
export mutation record(
  manager: Staff,
  edit db: State,
  now: Now,
  poll_id: Text,
  idea_id: Text,
  seen: Seen<Int>,
  ruling: Ruling,
) {
  // No decision changes a price or a total, and so none changes a rank or a pick.
  claim identical(db, State { ..old db, decisions: db.decisions })
  claim if succeeds {
    seen.value == (old db).decision_count(poll_id, idea_id)
      and db.ruling_on(poll_id, idea_id) == ruling
  }

  access.check_may_decide(db, manager, poll_id, idea_id)
  count = db.decision_count(poll_id, idea_id)
  seen.check_unchanged(
    count,
    message: "This idea's decision has just changed. Look it over, and save again to replace it.",
  )

  if ruling == db.ruling_on(poll_id, idea_id) { return }
  decision = Decision { ruling, manager_id: manager.id, made_at: now }
  db.decisions.insert((poll_id, idea_id, count + 1), decision)
}
