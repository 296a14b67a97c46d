// These tests break each rule on purpose. The mutations never do, so nothing else would notice if
// a rule were weakened or removed.
import ./rows { Terms, Wording }

fn sample_state() -> State {
  var sample = State {}
  sample.polls.insert("new", Poll { terms: Terms { question: "What next?", allowance: 10 } })
  sample.ideas.insert(("new", "dogs"), idea_by("ann"))
  sample
}

fn idea_by(author_id: Str, title: Str = "Dog day") -> Idea {
  Idea { wording: Wording { title }, author_id }
}

// Returns whether the rules let this person make this edit to the sample. Only Mo is a manager.
fn is_allowed(user_id: Str, make_edit: fn(edit State)) -> Bool {
  before = sample_state()
  role = if user_id == "mo" { Role.manager } else { Role.employee }
  var after = copy before, tx = saved_state.fake_tx(user_id, Moment.epoch(), role.rank())
  make_edit(edit after)
  saved_state.run_rules(before, after, edit tx)
  tx.broken_rule is none
}

test "only a manager can set someone else's name" {
  expect is_allowed("ann", db => db.names.put("ann", "Ann"))
  expect not is_allowed("bo", db => db.names.put("ann", "Ann"))
  expect is_allowed("mo", db => db.names.put("ann", "Ann"))
}

test "only a manager runs a poll" {
  poll = Poll { terms: Terms { question: "Why not?" } }
  user_id = each("mo", "ann", "")
  expect is_allowed(user_id, db => db.polls.put(each("new", "another"), poll)) == (user_id == "mo")
  expect is_allowed(user_id, db => db.polls.remove("new")) == (user_id == "mo")
}

test "only its author or a manager can change an idea" {
  user_id = each("ann", "mo", "bo")
  key = ("new", "dogs")
  expect is_allowed(user_id, db => db.ideas.put(key, idea_by("ann", "Cats"))) == (user_id != "bo")
  expect is_allowed(user_id, db => db.ideas.remove(key)) == (user_id != "bo")
}

test "nobody suggests an idea in someone else's name" {
  expect is_allowed("bo", db => db.ideas.put(("new", "cats"), idea_by("bo")))
  expect not is_allowed(each("ann", "mo"), db => {
    db.ideas.put(("new", each("cats", "dogs")), idea_by("bo"))
  })
}
