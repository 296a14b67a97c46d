import calls { Edit, Seen }
import server/access_test { Customer }
import server/scenarios { TestClient, anonymous }
import server/two_worlds
import ./main { play }
import ./office {
  OpenPoll, id_of, joined, manager, new_poll, open_poll, price_at, priced_poll, signed_in, suggest,
  suggestions, today_at,
}
import ./rows { Ruling, Wording }
import ./ideas
import ./voting
import ./people

// This fails if a user can see or change what's another's, or use what's only for staff. It finds
// each export by itself. What the whole office is meant to share is listed here.
test "each route keeps users apart" with scenarios {
  set_time_limit(5m)
  access_test.run(play, set_up_users, [
    :shared("/_calls/account/join"),
    :shared("/_calls/reset/*"),
    :shared("/_calls/polls/list /_calls/polls/one /_calls/results/of_poll"),
    :shared("/_calls/ideas/list /_calls/ideas/add /_calls/decisions/of_poll"),
    :shared("/_calls/people/roster /_calls/people/voter_count"),
    :shared_input("/_calls/ballots/save", "poll_id"),
    :shared_input("/_calls/ballots/save", "votes"),
  ])
}

// The test above lets a `:shared` route send anything. This one plays a scene twice, changing only
// a secret, and fails if any route then sends an outsider something different.
test "only managers can tell what someone's email address is" with scenarios {
  set_time_limit(5m)
  two_worlds.run(play, worlds => {
    (admin, bo) = (signed_in("admin"), joined("bo"))
    _ = worlds.secretly_either(
      owner: admin,
      outsiders: [bo, anonymous()],
      () => admin.post_call(Server.people.invite("Ann", "ann@example.com", :employee)),
      () => admin.post_call(Server.people.invite("Ann", "amy@example.com", :employee)),
    )
    poll = open_poll(admin)
    bo.send(poll.ballot([1]))
    expect keep_deadline(bo, poll) fails _
    expect poll.close(bo) fails _
    expect price_at(bo, poll.id, poll.idea_ids[0], 200) fails _
  })
}

test "before the close, nobody can tell what another's ballot says, not even an admin"
    with scenarios {
  set_time_limit(5m)
  two_worlds.run(
    play,
    worlds => {
      (admin, mo, ann, bo) = (signed_in("admin"), manager(), joined("ann"), joined("bo"))
      poll = open_poll(mo)
      _ = worlds.secretly_either(
        owner: ann,
        outsiders: [admin, mo, bo, anonymous()],
        () => ann.post_call(poll.ballot([5, -2, 1])),
        () => ann.post_call(poll.ballot([0, 1, 0])),
      )
      for outsider in [admin, mo, bo] { outsider.send(poll.ballot([1, 1, 1])) }
      for outsider in [admin, mo] { keep_deadline(outsider, poll) }
      for outsider in [admin, mo] { price_something(outsider) }
    },
    except: ["POST /_calls/voting/close_early"],
  )
}

// Ann and Cy would vote alike, so the totals are the same whichever of them did. Cy is then
// disabled, which would show in an exact count of who is still to vote.
test "nobody can tell who has voted, before the close or after it, not even an admin"
    with scenarios {
  set_time_limit(5m)
  two_worlds.run(play, worlds => {
    (admin, mo) = (signed_in("admin"), manager())
    (ann, bo, cy) = (joined("ann"), joined("bo"), joined("cy"))
    (ongoing, ended) = (open_poll(mo), open_poll(mo))
    _ = worlds.secretly_either(
      owner: ann,
      outsiders: [admin, mo, bo, anonymous()],
      () => vote_in_both(ann, ongoing, ended),
      () => vote_in_both(cy, ongoing, ended),
    )
    for outsider in [admin, mo, bo] { outsider.send(ongoing.ballot([1, 1, 1])) }
    for outsider in [admin, mo] { keep_deadline(outsider, ongoing) }
    for outsider in [admin, mo] { price_something(outsider) }
    for outsider in [admin, mo] { outsider.send(ended.ballot([])) }
    ended.close(mo)
    cy_id = id_of(mo, "cy")
    mo.send(Server.people.set_disabled(cy_id, true))
    for outsider in [admin, mo, bo] { expect outsider.send(Server.people.withdraw(cy_id)) fails _ }
  })
}

fn vote_in_both(voter: TestClient, first: OpenPoll, second: OpenPoll) -> scenarios.Reply {
  voter.send(first.ballot([5, -2, 1]))
  voter.post_call(second.ballot([0, 3, -4]))
}

test "once voting opens, nobody can find out who suggested or edited an idea, not even an admin"
    with scenarios {
  set_time_limit(5m)
  two_worlds.run(play, worlds => {
    (admin, mo) = (signed_in("admin"), manager())
    (ann, bo, cy) = (joined("ann"), joined("bo"), joined("cy"))
    poll_ids = [new_poll(mo), new_poll(mo)]
    _ = worlds.secretly_either(
      owner: ann,
      outsiders: [admin, bo, anonymous()],
      () => put_to_the_vote(ann, mo, mo, poll_ids),
      () => put_to_the_vote(cy, cy, mo, poll_ids),
    )
    ongoing = OpenPoll { id: poll_ids[0], idea_ids: [] }
    for outsider in [admin, bo] { outsider.send(ongoing.ballot([])) }
    keep_deadline(admin, ongoing)
    price_something(admin)
    OpenPoll { ..ongoing, id: poll_ids[1] }.close(admin)
  })
}

fn put_to_the_vote(
  author: TestClient,
  editor: TestClient,
  mo: TestClient,
  poll_ids: [Text],
) -> scenarios.Reply {
  for id in poll_ids {
    (dogs, _) = (suggest(author, id, "Dogs"), suggest(author, id, "Plants"))
    change = Edit.of(Wording { title: "Dogs" }, Wording { title: "Dog day" })
    _ = editor.send(Server.ideas.update(id, dogs, change))
    mo.send(Server.voting.open(office.proposal(mo, id), today_at(12)))
  }

  author.post_call(Server.ideas.list(poll_ids[0]))
}

fn price_something(person: TestClient) {
  id = new_poll(person, budget: 5_000)
  price_at(person, id, suggest(person, id, "Gym"), 200)
}

fn decide_something(person: TestClient) {
  poll = priced_poll(person, person, 5_000, [("Gym", 200), ("Plants", 200)])
  poll.close(person)
  poll.decide(person, 0, Ruling { progress: :done, amount: 200, note: "It was cheap" })
}

fn keep_deadline(person: TestClient, poll: OpenPoll) {
  _ = person.send(Server.voting.move_deadline(poll.id, Edit.of(today_at(12), today_at(12))))
}

// What a manager may use comes after `except`, so that a route that's added later is refused too.
const only_for_admins = """
  /_calls/people/* except /_calls/people/list /_calls/people/invite /_calls/people/withdraw
  /_calls/people/set_disabled /_calls/people/roster /_calls/people/voter_count
  """

// This is called for each of two users, on one server. If the test can't make an export work, it
// prints a line to add here, and a release waits for that.
fn set_up_users(name: Str) -> Customer {
  (user, signed_out, admin) = (joined(name), joined("old-{name}"), signed_in("admin"))
  expect signed_out.post("/_calls/sign_out", "").status() == 204
  (clerk, leaver) = (joined("clerk-{name}", :manager), joined("left-{name}", :manager))
  leaver_id = id_of(admin, "left-{name}")
  add_an_idea(user, name, new_poll(admin))
  budgeted = new_poll(admin, budget: 5_000)
  price_at(admin, budgeted, suggest(user, budgeted, "A wish of {name}"), 200)
  user.send(open_poll(admin).ballot([3, -2, 1]))
  decide_something(admin)
  Customer {
    people: [user],
    staff: [copy admin, copy clerk],  // They may see every user's data.
    staff_only: [
      "/_calls/voting/*",
      "/_calls/ideas/set_price /_calls/decisions/record",
      "/_calls/people/* except /_calls/people/roster /_calls/people/voter_count",
      "/_calls/polls/* except /_calls/polls/list /_calls/polls/one",
    ],
    refused: [(signed_out, "/_calls/account/my_name"), (clerk, only_for_admins)],
    leavers: [(leaver, admin.new_call(Server.people.set_disabled(leaver_id, true)))],
  }
}

fn add_an_idea(user: TestClient, name: Str, poll_id: Str) {
  _ = suggest(user, poll_id, "A mistake of {name}")
  user.send(Server.ideas.remove(poll_id, Seen.of(suggestions(user, poll_id)[0])))
  id = suggest(user, poll_id, name)
  change = Edit.of(Wording { title: name }, Wording { title: "An idea of {name}" })
  _ = user.send(Server.ideas.update(poll_id, id, change))
}
