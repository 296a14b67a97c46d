// Proofs that no query about polls gives away what someone else's ballot says, or whose ballots are
// in. Nothing calls them.
import server/backend { User }
import server/private_rows { Private }
import ./ballots { MyBallot }
import ./decisions { Plan }
import ./ideas { ListedIdea }
import ./polls { Summary }
import ./results { Results }
import ./rows { Ballot }
import ./state { State }

// Swaps another person's saved ballot for any other. Whatever `user`'s role, and whichever poll
// they ask about, they're told the same as before.
pub fn keeps_ballots_secret(
  edit db: State,
  user: User,
  question: Question,
  asked_id: Text,
  poll_id: Text,
  voter_id: Text,
  other_ballot: Ballot,
) -> ProofOnly<Bool> fails nothing {
  claim result

  if voter_id == user.id or not db.ballots.has((poll_id, voter_id)) { return proof_only(true) }
  before = reply(() => ask(db, user, question, asked_id))
  db.ballots.put((poll_id, voter_id), Private(voter_id, other_ballot))
  after = reply(() => ask(db, user, question, asked_id))
  proof_only(identical(before, after))
}

// Takes away another person's ballot, and gives any ballot to a third who hadn't voted. `user` is
// still told the same, so they learn how many have voted, and never who.
pub fn keeps_voters_secret(
  edit db: State,
  user: User,
  question: Question,
  asked_id: Text,
  poll_id: Text,
  voter_id: Text,
  absentee_id: Text,
  other_ballot: Ballot,
) -> ProofOnly<Bool> fails nothing {
  claim result

  if voter_id == user.id or not db.ballots.has((poll_id, voter_id)) { return proof_only(true) }
  if absentee_id == user.id or db.ballots.has((poll_id, absentee_id)) { return proof_only(true) }
  before = reply(() => ask(db, user, question, asked_id))
  db.ballots.remove((poll_id, voter_id))
  db.ballots.put((poll_id, absentee_id), Private(absentee_id, other_ballot))
  after = reply(() => ask(db, user, question, asked_id))
  proof_only(identical(before, after))
}

pub type Question = list | poll | ideas | ballot | results | decisions

type Answer =
  | list(List<Summary>)
  | poll(Summary)
  | ideas(List<ListedIdea>)
  | ballot(MyBallot)
  | results(Results?)
  | decisions(Plan)

fn ask(db: State, user: User, question: Question, id: Text) -> Answer {
  match question {
    :list => :list(polls.list(user, db))
    :poll => :poll(polls.one(user, db, id))
    :ideas => :ideas(ideas.list(user, db, id))
    :ballot => :ballot(ballots.mine(user, db, id))
    :results => :results(results.of_poll(user, db, id))
    :decisions => :decisions(decisions.of_poll(user, db, id))
  }
}

// A refusal could give a secret away too.
type Reply<T, E> = given(T) | refused(E)

fn reply<T, E>(query: fn() -> T fails E) -> Reply<T, E> {
  :given(query() catch refusal { return :refused(refusal) })
}
