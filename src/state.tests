// These tests break each rule on purpose. The mutations never do, so nothing else would notice if
// a rule were weakened or removed.
import ./rows { Outcome, Stage, Tally, Terms, Wording }

const start = Moment.epoch()
const deadline = start + 1h

// There's a poll at each stage, and each has two ideas of Ann's. She has voted in the open one.
fn sample_state() -> State {
  var sample = State {}
  sample.polls.insert("new", poll_at(:collecting))
  sample.polls.insert("open", poll_at(:voting(deadline)))
  sample.polls.insert("over", closed_poll())
  for id in ["new", "open", "over"] {
    for idea_id in ["dogs", "plants"] { sample.ideas.insert((id, idea_id), idea_by("ann")) }
  }

  sample.ballots.insert(("open", "ann"), ballot_of("ann", [("dogs", 1)]))
  sample
}

fn poll_at(stage: Stage, allowance: Int = 10) -> Poll {
  Poll { terms: Terms { question: "What next?", allowance }, stage }
}

const no_votes: List<Tally> = [Tally { idea_id: "dogs" }, Tally { idea_id: "plants" }]

const anns_vote: List<Tally> = [
  Tally { idea_id: "dogs", votes_for: 1, people_for: 1 },
  Tally { idea_id: "plants" },
]

fn closed_poll(closed_at: Moment = start, tallies: [Tally] = no_votes) -> Poll {
  poll_at(:closed(Outcome { closed_at, tallies }))
}

fn idea_by(author_id: Str, title: Str = "Dog day") -> Idea {
  Idea { wording: Wording { title }, author_id }
}

fn ballot_of(owner: Str, counts: [(Text, credits.VoteCount)]) -> Private<Ballot> {
  Private(owner, Ballot { votes: Map.of(counts, it => it), revision: 1, saved_at: start })
}

// Returns whether the rules let this person make this edit to the sample. Only Mo is a manager.
fn is_allowed(user_id: Str, now: Moment = start, make_edit: fn(edit State)) -> Bool {
  is_allowed_from(sample_state(), user_id, now, make_edit)
}

fn is_allowed_from(before: State, user_id: Str, now: Moment, make_edit: fn(edit State)) -> Bool {
  role = if user_id == "mo" { Role.manager } else { Role.employee }
  var after = copy before, tx = saved_state.fake_tx(user_id, now, role.rank())
  make_edit(edit after)
  saved_state.run_rules(before, after, edit tx)
  tx.broken_rule is none
}

test "only a manager can set someone else's name" {
  expect is_allowed("ann", db => db.names.put("ann", "Ann"))
  expect not is_allowed("bo", db => db.names.put("ann", "Ann"))
  expect is_allowed("mo", db => db.names.put("ann", "Ann"))
}

test "only a manager runs a poll" {
  poll = Poll { terms: Terms { question: "Why not?" } }
  user_id = each("mo", "ann", "")
  expect is_allowed(user_id, db => db.polls.put(each("new", "another"), poll)) == (user_id == "mo")
  expect is_allowed(user_id, db => db.polls.remove("new")) == (user_id == "mo")
}

test "a poll closes by itself, but only at its deadline" {
  counted = closed_poll(tallies: anns_vote)
  expect is_allowed("", deadline, db => db.polls.put("open", counted))
  expect not is_allowed("", deadline - 1ms, db => db.polls.put("open", counted))
  expect not is_allowed("", deadline, db => db.polls.put("new", closed_poll()))
  expect not is_allowed("", deadline, db => db.polls.put("open", poll_at(:voting(deadline + 1h))))
}

test "once voting opens, a poll's terms are fixed" {
  expect is_allowed("mo", db => db.polls.put("new", poll_at(:collecting, 5)))
  expect is_allowed("mo", db => db.polls.put("open", poll_at(:voting(deadline + 1h))))
  expect not is_allowed("mo", db => db.polls.put("open", poll_at(:voting(deadline), 5)))
  expect not is_allowed("mo", db => db.polls.put("open", poll_at(:collecting)))
}

test "a closed poll is final" {
  expect not is_allowed("mo", db => db.polls.put("over", poll_at(:voting(deadline))))
  expect not is_allowed("mo", db => db.polls.put("over", closed_poll(deadline)))
  expect not is_allowed("mo", db => db.polls.remove("over"))
}

test "once voting opens, a poll's ideas are fixed" {
  poll_id = each("open", "over")
  expect not is_allowed("mo", db => db.ideas.put((poll_id, each("dogs", "cats")), idea_by("mo")))
  expect not is_allowed("mo", db => db.ideas.remove((poll_id, "dogs")))
  expect not is_allowed("mo", db => db.ideas.put(("no poll", "cats"), idea_by("mo")))
}

test "only its author or a manager can change an idea" {
  user_id = each("ann", "mo", "bo")
  key = ("new", "dogs")
  expect is_allowed(user_id, db => db.ideas.put(key, idea_by("ann", "Cats"))) == (user_id != "bo")
  expect is_allowed(user_id, db => db.ideas.remove(key)) == (user_id != "bo")
}

test "nobody suggests an idea in someone else's name" {
  expect is_allowed("bo", db => db.ideas.put(("new", "cats"), idea_by("bo")))
  expect not is_allowed(each("ann", "mo"), db => {
    db.ideas.put(("new", each("cats", "dogs")), idea_by("bo"))
  })
}

test "only I can save my ballot, while voting is open" {
  anns = ballot_of("ann", [("dogs", 2)])
  expect is_allowed("ann", deadline - 1ms, db => db.ballots.put(("open", "ann"), anns))
  expect not is_allowed("ann", deadline, db => db.ballots.put(("open", "ann"), anns))
  expect not is_allowed("ann", db => db.ballots.put((each("new", "over"), "ann"), anns))
  expect not is_allowed("ann", db => db.ballots.put(("open", "ann again"), anns))
  expect not is_allowed("mo", db => db.ballots.put(("open", "ann"), anns))
  expect not is_allowed("mo", db => db.ballots.remove(("open", "ann")))
}

fn may_cast(counts: [(Text, credits.VoteCount)]) -> Bool {
  is_allowed("bo", db => db.ballots.put(("open", "bo"), ballot_of("bo", counts)))
}

test "a ballot never exceeds its allowance" {
  expect may_cast([("dogs", 3), ("plants", -1)])
  expect not may_cast([("dogs", 3), ("plants", -2)])
  expect not may_cast([("dogs", each(4, -4))])
}

test "a ballot only has its own poll's ideas" { expect not may_cast([("cats", 1)]) }

// Ann has 1 for dogs, Bo has 2 for them and 1 against plants, and Cy has 3 against dogs. Di's
// ballot is in a poll whose id only begins the same way.
fn may_close_with(tallies: [Tally]) -> Bool {
  var before = sample_state()
  before.ballots.insert(("open", "bo"), ballot_of("bo", [("dogs", 2), ("plants", -1)]))
  before.ballots.insert(("open", "cy"), ballot_of("cy", [("dogs", -3), ("plants", 0)]))
  before.ballots.insert(("open too", "di"), ballot_of("di", [("dogs", 1)]))
  is_allowed_from(before, "mo", start, db => db.polls.put("open", closed_poll(start, tallies)))
}

test "a closed poll's totals count each ballot once" {
  dogs = Tally { idea_id: "dogs", votes_for: 3, votes_against: 3, people_for: 2, people_against: 1 }
  plants = Tally { idea_id: "plants", votes_against: 1, people_against: 1 }
  expect may_close_with([dogs, plants])

  miscounted = each(
    Tally { ..dogs, votes_for: 5 },
    Tally { ..dogs, votes_against: 9 },
    Tally { ..dogs, people_for: 3 },
    Tally { ..dogs, people_against: 3 },
    Tally { ..dogs, votes_for: 4, people_for: 3 },
  )
  expect not may_close_with([miscounted, plants])
  expect not may_close_with([dogs])
  expect not may_close_with([plants, dogs])
  expect not may_close_with([dogs, plants, plants])
}
