// These tests break each rule on purpose. The mutations never do, so nothing else would notice if
// a rule were weakened or removed. Each names its rule, since another may refuse the same change.
import server/private_rows { Private }
import ../share/money { Amount, Budget, Price }
import ../share/plan { Progress }
import ../share/typed_text { title_key }
import ./rows { Ballot, Decision, Outcome, Ruling, Stage, Tally, Terms, Wording }

const start = Moment.epoch()
const deadline = start + 1h

// There's a poll at each stage, and each has two ideas of Ann's. She has voted in the open one.
fn sample_state() -> State {
  var sample = State {}
  sample.polls.insert("new", poll_at(:collecting))
  sample.polls.insert("open", poll_at(:voting(deadline)))
  sample.polls.insert("over", closed_poll())
  for id in ["new", "open", "over"] {
    for idea_id in ["dogs", "plants"] {
      sample.ideas.insert((id, idea_id), idea_by("ann", idea_id))
    }
  }

  sample.ballots.insert(("open", "ann"), ballot_of("ann", [("dogs", 1)]))
  sample
}

fn poll_at(stage: Stage, allowance: Int = 10, budget: Budget? = none) -> Poll {
  Poll { terms: Terms { question: "What next?", allowance, budget }, stage }
}

const no_votes: List<Tally> = [Tally { idea_id: "dogs" }, Tally { idea_id: "plants" }]

const anns_vote: List<Tally> = [
  Tally { idea_id: "dogs", votes_for: 1, people_for: 1 },
  Tally { idea_id: "plants" },
]

fn closed_poll(closed_at: Moment = start, tallies: [Tally] = no_votes) -> Poll {
  poll_at(:closed(Outcome { closed_at, tallies }))
}

fn idea_by(author_id: Str, title: Str = "Dog day", editor_id: Text? = none) -> Idea {
  Idea { wording: Wording { title }, author_id, editor_id }
}

fn ballot_of(owner: Str, counts: [(Text, credits.VoteCount)]) -> Private<Ballot> {
  Private(owner, Ballot { votes: Map.of(counts, it => it), revision: 1, saved_at: start })
}

fn delete_poll(edit db: State, id: Str) {
  db.polls.remove(id)
  _ = db.ideas.remove_range(:under(id))
  _ = db.ballots.remove_range(:under(id))
}

// Returns the rule that stops this person from making this edit, if any. Only Mo is a manager.
fn refusal_in(before: State, user_id: Str, now: Moment = start, change: fn(edit State)) -> Text? {
  role = if user_id == "mo" { Role.manager } else { Role.employee }
  var after = copy before, tx = saved_state.fake_tx(user_id, now, role.rank())
  change(edit after)
  saved_state.run_rules(before, after, edit tx)
  "{(try tx.broken_rule).text()}"
}

fn refusal(user_id: Str, now: Moment = start, change: fn(edit State)) -> Text? {
  refusal_in(sample_state(), user_id, now, change)
}

test "only a manager can set someone else's name" {
  expect refusal(each("ann", "mo"), db => db.names.put("ann", "Ann")) is none
  expect refusal("bo", db => db.names.put("ann", "Ann"))
    == "only a manager can set someone else's name"
}

test "only a manager runs a poll" {
  poll = Poll { terms: Terms { question: "Why not?" } }
  user_id = each("mo", "ann", "")
  rule: Text? = if user_id == "mo" { none } else { "only a manager runs a poll" }
  expect refusal(user_id, db => db.polls.put(each("new", "another"), poll)) == rule
  expect refusal(user_id, db => delete_poll(edit db, "new")) == rule
}

test "a poll closes by itself, but only at its deadline" {
  rule = "only a manager runs a poll"
  counted = closed_poll(tallies: anns_vote)
  expect refusal("", deadline, db => db.polls.put("open", counted)) is none
  expect refusal("", deadline - 1ms, db => db.polls.put("open", counted)) == rule
  expect refusal("", deadline, db => db.polls.put("new", closed_poll())) == rule
  expect refusal("", deadline, db => db.polls.put("open", poll_at(:voting(deadline + 1h)))) == rule
}

test "once voting opens, a poll's terms are fixed" {
  rule = "once voting opens, a poll's terms are fixed"
  expect refusal("mo", db => db.polls.put("new", poll_at(:collecting, 5))) is none
  expect refusal("mo", db => db.polls.put("open", poll_at(:voting(deadline + 1h)))) is none
  expect refusal("mo", db => db.polls.put("open", poll_at(:voting(deadline), 5))) == rule
  expect refusal("mo", db => db.polls.put("open", poll_at(:voting(deadline), budget: 5))) == rule
  expect refusal("mo", db => db.polls.put("open", poll_at(:collecting))) == rule
}

test "a closed poll is final" {
  rule = "a closed poll is final"
  expect refusal("mo", db => db.polls.put("over", poll_at(:voting(deadline)))) == rule
  expect refusal("mo", db => db.polls.put("over", closed_poll(deadline))) == rule
  expect refusal("mo", db => db.polls.remove("over")) == rule
}

test "after its deadline, a poll can only close" {
  now = each(deadline - 1ms, deadline)
  rule: Text? = if now < deadline { none } else { "after its deadline, a poll can only close" }
  expect refusal("mo", now, db => delete_poll(edit db, "open")) == rule
  expect refusal("mo", now, db => db.polls.put("open", poll_at(:voting(deadline + 1h)))) == rule
}

test "a new deadline is ahead, and within a year" {
  id = each("new", "open")
  (fine, wrong) = each((start + 1ms, start), (start + 24h * 366, start + 24h * 366 + 1ms))
  var unvoted = sample_state()
  unvoted.ballots.remove(("open", "ann"))
  expect refusal_in(unvoted, "mo", db => db.polls.put(id, poll_at(:voting(fine)))) is none
  expect refusal("mo", db => db.polls.put(id, poll_at(:voting(wrong))))
    == "a new deadline is ahead, and within a year"
}

test "results of one or two ballots come no sooner" {
  turnout = each(0..=4)
  var before = sample_state()
  before.ballots.remove(("open", "ann"))
  before.ballots.insert(("open too", "di"), ballot_of("di", []))
  for i in 0..turnout { before.ballots.insert(("open", "{i}"), ballot_of("{i}", [])) }

  rule: Text? = if turnout is 1 | 2 { "results of one or two ballots come no sooner" } else { none }
  for sooner in [closed_poll(), closed_poll(deadline), poll_at(:voting(deadline - 1ms))] {
    expect refusal_in(before, "mo", db => db.polls.put("open", sooner)) == rule
  }

  later = poll_at(:voting(deadline + 1ms))
  expect refusal_in(before, "mo", db => db.polls.put("open", later)) is none
  expect refusal_in(before, "", deadline, db => db.polls.put("open", closed_poll())) is none
  expect refusal_in(before, "mo", db => delete_poll(edit db, "open")) is none
}

test "a poll takes votes before it closes" {
  expect refusal("mo", db => db.polls.put(each("new", "another"), closed_poll()))
    == "a poll takes votes before it closes"
}

test "a deleted poll leaves no ideas or ballots" {
  found = refusal("mo", db => {
    db.polls.remove("open")
    if each(true, false) {
      _ = db.ideas.remove_range(:under("open"))
    } else {
      _ = db.ballots.remove_range(:under("open"))
    }
  })

  expect found == "a deleted poll leaves no ideas or ballots"
}

test "once voting opens, a poll's ideas are fixed" {
  rule = "once voting opens, a poll's ideas are fixed"
  poll_id = each("open", "over")
  expect refusal("mo", db => db.ideas.put((poll_id, each("dogs", "cats")), idea_by("mo"))) == rule
  expect refusal("mo", db => db.ideas.remove((poll_id, "dogs"))) == rule
  expect refusal("mo", db => db.ideas.put(("no poll", "cats"), idea_by("mo"))) == rule
}

test "only its author or a manager can change an idea" {
  user_id = each("ann", "mo", "bo")
  rule: Text? = if user_id != "bo" {
    none
  } else {
    "only its author or a manager can change an idea"
  }

  key = ("new", "dogs")
  reworded = idea_by("ann", "Cats", editor_id: if user_id == "ann" { none } else { user_id })
  expect refusal(user_id, db => db.ideas.put(key, reworded)) == rule
  expect refusal(user_id, db => db.ideas.remove(key)) == rule
}

test "nobody suggests an idea in someone else's name" {
  rule = "nobody suggests an idea in someone else's name"
  expect refusal("bo", db => db.ideas.put(("new", "cats"), idea_by("bo"))) is none
  key = ("new", each("cats", "dogs"))
  expect refusal(each("ann", "mo"), db => db.ideas.put(key, idea_by("bo"))) == rule
}

test "an idea names whoever last changed its words" {
  key = ("new", "dogs")
  var before = sample_state()
  before.ideas.put(key, idea_by("ann", "dogs", editor_id: "max"))

  editor_id = each(none, some(Text("ann")), some(Text("mo")), some(Text("max")))
  saves: List<(Text, Wording, Text?)> = [
    ("mo", Wording { title: "Dogs" }, "mo"),
    ("mo", Wording { title: "dogs", description: "Only mine." }, "mo"),
    ("ann", Wording { title: "Cats" }, none),
    ("mo", Wording { title: "dogs" }, "max"),
    ("ann", Wording { title: "dogs" }, "max"),
  ]

  for (user_id, wording, right_editor) in saves {
    idea = Idea { wording, author_id: "ann", editor_id }
    expect refusal_in(before, user_id, db => db.ideas.put(key, idea))
      == if editor_id == right_editor {
        none
      } else {
        some("an idea names whoever last changed its words")
      }
  }
}

// The poll that's collecting ideas has a budget of 100, and these prices.
fn priced_state(dogs: Price?, plants: Price?) -> State {
  var sample = sample_state()
  sample.polls.put("new", poll_at(:collecting, budget: 100))
  sample.ideas.put(("new", "dogs"), priced("dogs", dogs))
  sample.ideas.put(("new", "plants"), priced("plants", plants))
  sample
}

fn priced(title: Str, price: Price?) -> Idea { Idea { ..idea_by("ann", title), price } }

test "only a manager puts a price on an idea's words" {
  rule = "only a manager puts a price on an idea's words"
  before = priced_state(5, none)
  key = ("new", "dogs")
  repriced = priced("dogs", each(none, some(Price(6))))
  expect refusal_in(before, "mo", db => db.ideas.put(key, repriced)) is none
  expect refusal_in(before, "ann", db => db.ideas.put(key, repriced)) == rule
  expect refusal_in(before, "ann", db => db.ideas.put(key, priced("Cats", none))) is none
  expect refusal_in(before, "ann", db => db.ideas.put(key, priced("Cats", 5))) == rule
  expect refusal_in(before, "ann", db => db.ideas.put(("new", "cats"), priced("Cats", 5))) == rule
}

test "only a poll with a budget has prices" {
  expect refusal("mo", db => db.ideas.put(("new", "dogs"), priced("dogs", 0)))
    == "a new price needs a poll with a budget"
  unbudgeted = poll_at(:collecting)
  expect refusal_in(priced_state(none, 0), "mo", db => db.polls.put("new", unbudgeted))
    == "removing a budget removes its prices"
  expect refusal_in(priced_state(none, none), "mo", db => db.polls.put("new", unbudgeted)) is none
}

test "a poll has at most 40 ideas, even if they're added all at once" {
  total = each(40, 41)
  rule: Text? = if total == 40 { none } else { "a poll has at most 40 ideas" }
  found = refusal("mo", db => {
    for i in 2..total { db.ideas.insert(("new", "{i}"), idea_by("mo", "Idea {i}")) }
  })

  expect found == rule
}

test "a poll's ideas have different titles" {
  rule = "a poll's ideas have different titles"
  key = ("new", each("cats", "plants"))
  expect refusal("ann", db => db.ideas.put(key, idea_by("ann", each("dogs", " DOGS ")))) == rule
  expect refusal("ann", db => db.ideas.put(("new", "dogs"), idea_by("ann", "DOGS"))) is none

  added_together = refusal("ann", db => {
    db.ideas.insert(("new", "one"), idea_by("ann", "Café"))
    db.ideas.insert(("new", "two"), idea_by("ann", "CAFE\u{301}"))
  })

  expect added_together == rule
}

// A browser draws any run of these as one gap, or as nothing at the end of a line.
const gaps: List<Text> = [" ", "\t", "\n", "\r", "\u{a0}", "\u{2009}", "\u{3000}"]

// It draws nothing for these.
const invisibles: List<Text> = [
  "\u{ad}",
  "\u{200b}",
  "\u{200e}",
  "\u{2060}",
  "\u{fe0f}",
  "\u{feff}",
  "\u{fff9}",
  "\u{fffa}",
  "\u{fffb}",
  "\u{fffc}",
]

type Paddings = List<(u8, u8)> where it.size <= 71  // so that the title fits in 80 characters

test "two titles clash just when they read the same" (paddings: Paddings) {
  // Each piece may be followed by something invisible, and those at a word's edge by a gap too.
  var pieces: List<Text> = ["", "Ca", "fe", "\u{301}", " ", "d", "ay", ""]
  for (place, kind) in paddings {
    at = Int(place) % pieces.size
    choices = if at is 0 | 4 | 7 { gaps + invisibles } else { invisibles }
    pieces[at] += choices[Int(kind) % choices.size]
  }

  var before = sample_state()
  before.ideas.insert(("new", "padded"), idea_by("ann", pieces.join("")))
  for title in ["Café day", "Caféday", "Ca fé day", "Cafe day", "Café days"] {
    found =
      refusal_in(before, "ann", db => db.ideas.insert(("new", "plain"), idea_by("ann", title)))
    expect found
      == if title == "Café day" { some("a poll's ideas have different titles") } else { none }
  }
}

test "a new name, question or title can be seen" (paddings: Paddings, has_letter: Bool) {
  unseen = gaps + invisibles
  text = paddings.map(it => unseen[Int(it.1) % unseen.size]).join("")
    + if has_letter { "a\u{200f}" } else { "\u{200f}" }

  poll = Poll { terms: Terms { question: text } }
  for (found, kind) in [
    (refusal("mo", db => db.names.put("ann", text)), "name"),
    (refusal("mo", db => db.polls.put("new", poll)), "question"),
    (refusal("ann", db => db.ideas.put(("new", "dogs"), idea_by("ann", text))), "title"),
  ] {
    expect found == if has_letter { none } else { some("a new {kind} can be seen") }
  }
}

test "a character looks blank just when titles are compared without it" {
  set_time_limit(2m)
  for code in 0..=0x10ffff {
    char = Char.of(code) else continue
    expect looks_blank("{char}") == title_key("{char}").is_empty()
  }
}

test "a new title doesn't set its own direction" {
  controls = [0x202a, 0x202b, 0x202c, 0x202d, 0x202e, 0x2066, 0x2067, 0x2068, 0x2069]
  key = ("new", each("dogs", "cats"))
  for code in 0x2000..0x2070 {
    char = Char.of(code) else panic("that's a character")
    rule: Text? = if controls.has(code) {
      "a new title doesn't set its own direction"
    } else {
      none
    }

    for title in ["{char}Gym", "G{char}ym", "Gym{char}"] {
      expect refusal("ann", db => db.ideas.put(key, idea_by("ann", title))) == rule
    }
  }
}

test "voting needs two ideas" {
  expect refusal("mo", db => db.polls.put("new", poll_at(:voting(deadline)))) is none

  var with_one = sample_state()
  with_one.ideas.remove(("new", "dogs"))
  id = each("new", "another")
  expect refusal_in(with_one, "mo", db => db.polls.put(id, poll_at(:voting(deadline))))
    == "voting needs two ideas"
}

test "voting needs every price to be within the budget" {
  opened = poll_at(:voting(deadline), budget: 100)
  expect refusal_in(priced_state(100, 0), "mo", db => db.polls.put("new", opened)) is none
  unready = priced_state(100, each(none, some(Price(101))))
  expect refusal_in(unready, "mo", db => db.polls.put("new", opened))
    == "voting needs every price to be within the budget"
}

test "only I can save my ballot, while voting is open" {
  rule = "only I can save my ballot, while voting is open"
  anns = ballot_of("ann", [("dogs", 2)])
  expect refusal("ann", deadline - 1ms, db => db.ballots.put(("open", "ann"), anns)) is none
  expect refusal("ann", deadline, db => db.ballots.put(("open", "ann"), anns)) == rule
  expect refusal("ann", db => db.ballots.put((each("new", "over"), "ann"), anns)) == rule
  expect refusal("ann", db => db.ballots.put(("open", "ann again"), anns)) == rule
  expect refusal("mo", db => db.ballots.put(("open", "ann"), anns)) == rule
  expect refusal("mo", db => db.ballots.remove(("open", "ann"))) == rule
}

fn ballot_refusal(counts: [(Text, credits.VoteCount)]) -> Text? {
  refusal("bo", db => db.ballots.put(("open", "bo"), ballot_of("bo", counts)))
}

test "a ballot never exceeds its allowance" {
  rule = "a ballot never exceeds its allowance"
  expect ballot_refusal([("dogs", 3), ("plants", -1)]) is none
  expect ballot_refusal([("dogs", 3), ("plants", -2)]) == rule
  expect ballot_refusal([("dogs", each(4, -4))]) == rule
}

test "a ballot only has its own poll's ideas" {
  expect ballot_refusal([("cats", 1)]) == "a ballot only has its own poll's ideas"
}

// Ann has 1 for dogs, Bo has 2 for them and 1 against plants, and Cy has 3 against dogs. Di's
// ballot is in a poll whose id only begins the same way.
fn count_refusal(tallies: [Tally]) -> Text? {
  var before = sample_state()
  before.ballots.insert(("open", "bo"), ballot_of("bo", [("dogs", 2), ("plants", -1)]))
  before.ballots.insert(("open", "cy"), ballot_of("cy", [("dogs", -3), ("plants", 0)]))
  before.ballots.insert(("open too", "di"), ballot_of("di", [("dogs", 1)]))
  refusal_in(before, "mo", db => db.polls.put("open", closed_poll(start, tallies)))
}

test "a closed poll's totals count each ballot once" {
  rule = "a closed poll's totals count each ballot once"
  dogs = Tally { idea_id: "dogs", votes_for: 3, votes_against: 3, people_for: 2, people_against: 1 }
  plants = Tally { idea_id: "plants", votes_against: 1, people_against: 1 }
  expect count_refusal([dogs, plants]) is none

  miscounted = each(
    Tally { ..dogs, votes_for: 5 },
    Tally { ..dogs, votes_against: 9 },
    Tally { ..dogs, people_for: 3 },
    Tally { ..dogs, people_against: 3 },
    Tally { ..dogs, votes_for: 4, people_for: 3 },
  )
  expect count_refusal([miscounted, plants]) == rule
  expect count_refusal([dogs]) == rule
  expect count_refusal([plants, dogs]) == rule
  expect count_refusal([dogs, plants, plants]) == rule
}

// ## Decisions

fn decision_by(manager_id: Str, progress: Progress = :done) -> Decision {
  Decision { ruling: Ruling { progress }, manager_id, made_at: start }
}

fn decided_state() -> State {
  var sample = sample_state()
  sample.decisions.insert(("over", "dogs", 1), decision_by("mo"))
  sample
}

test "a decision is never altered or removed" {
  rule = "a decision is never altered or removed"
  key = ("over", "dogs", 1)
  expect refusal_in(
    decided_state(),
    "mo",
    db => db.decisions.put(key, decision_by("mo", :declined)),
  ) == rule
  expect refusal_in(decided_state(), "mo", db => db.decisions.remove(key)) == rule
}

test "only a manager decides, on a closed poll's idea" {
  expect refusal("mo", db => db.decisions.put(("over", "dogs", 1), decision_by("mo"))) is none
  (user_id, poll_id, idea_id) = each(
    ("ann", "over", "dogs"),
    ("", "over", "dogs"),
    ("mo", "new", "dogs"),
    ("mo", "open", "dogs"),
    ("mo", "over", "cats"),
  )
  expect refusal(user_id, db => db.decisions.put((poll_id, idea_id, 1), decision_by(user_id)))
    == "only a manager decides, on a closed poll's idea"
}

test "a decision says who made it, and when" {
  forged = each(decision_by("max"), Decision { ..decision_by("mo"), made_at: deadline })
  expect refusal("mo", db => db.decisions.put(("over", "dogs", 1), forged))
    == "a decision says who made it, and when"
}

test "a decision follows its idea's last, and differs from it" {
  (number, progress) = (each(0, 2, 3), each(Progress.done, Progress.undecided))
  found = refusal_in(decided_state(), "mo", db => {
    db.decisions.put(("over", "dogs", number), decision_by("mo", progress))
  })

  is_next = number == 2 and progress is :undecided
  expect found
    == if is_next {
      none
    } else {
      some("a decision follows its idea's last, and differs from it")
    }
}

fn commitment(amount: Amount) -> Decision {
  Decision { ..decision_by("mo"), ruling: Ruling { progress: :done, amount } }
}

test "a poll never commits more than its budget" {
  rule = "a poll never commits more than its budget"
  expect refusal("mo", db => db.decisions.put(("over", "dogs", 1), commitment(1))) == rule

  var before = sample_state()
  before.polls.put("over", poll_at(closed_poll().stage, budget: 100))
  before.decisions.insert(("over", "dogs", 1), commitment(90))
  before.decisions.insert(("over", "dogs", 2), commitment(60))
  (idea_id, number, most) = each(("plants", 1, 40), ("dogs", 3, 100))
  key = ("over", idea_id, number)
  expect refusal_in(before, "mo", db => db.decisions.put(key, commitment(most))) is none
  expect refusal_in(before, "mo", db => db.decisions.put(key, commitment(most + 1))) == rule
}
