import tasks
import server/scenarios { TestClient, anonymous, kill, move_clock, start }
import ./account { joined }
import ./main { play }
import ./office { OpenPoll, manager, new_poll, open_poll, outline, suggest }
import ./polls

with scenarios

fn ballot_count(person: TestClient, poll: OpenPoll) -> Int {
  person.send(Server.polls.one(poll.id)).ballot_count
}

test "a ballot may spend the whole allowance, and not one credit more" {
  play(() => {
    (poll, ann) = (open_poll(manager(), allowance: 25), joined("ann"))
    ann.send(poll.ballot([3, -4, 0]))
    expect ann.send(poll.ballot([3, -4, each(1, -1)], replacing: 1)) fails e
      and e.message == "That ballot costs 26 credits, and you only have 25."
    expect poll.saved_votes(ann) == [3, -4, 0]
  })
}

test "saving replaces the whole earlier ballot, and leaves other polls alone" {
  play(() => {
    (mo, ann) = (manager(), joined("ann"))
    (poll, other) = (open_poll(mo), open_poll(mo))
    ann.send(other.ballot([1, 2, 5]))
    ann.send(poll.ballot([5, -2, 0]))
    ann.send(poll.ballot([0, 1, 5], replacing: 1))
    expect poll.saved_votes(ann) == [0, 1, 5] and other.saved_votes(ann) == [1, 2, 5]
    ann.send(poll.ballot([], replacing: 2))
    expect poll.saved_votes(ann) == [0, 0, 0] and ballot_count(mo, poll) == 1
  })
}

test "a ballot is refused before voting opens, and once it's over" {
  play(() => {
    mo = manager()
    id = new_poll(mo)
    early = OpenPoll { id, idea_ids: [suggest(mo, id, "Dog day")] }
    expect mo.send(early.ballot([1])) fails e and e.message == "Voting hasn't opened yet."

    poll = open_poll(mo)
    if each(true, false) { poll.close(mo) } else { move_clock(3h) }
    expect mo.send(poll.ballot([1])) fails e and e.message == "Voting has already closed."
  })
}

test "nobody gets extra votes by calling the server directly" {
  play(() => {
    (mo, mal) = (manager(), joined("mal"))
    poll = open_poll(mo)
    expect anonymous().send(poll.ballot([1])) fails e and e.kind is :signed_out
    expect mal.send(OpenPoll { ..open_poll(mo), id: poll.id }.ballot([1])) fails e
      and e.message.contains("isn't in this poll")

    // The square of 2^32 would wrap round to 0.
    dogs = poll.idea_ids[1]
    expect post_votes(mal, poll, "\"{dogs}\":4294967296").contains("No allowance buys")
    _ = post_votes(mal, poll, "\"{dogs}\":3,\"{dogs}\":3,\"{dogs}\":3")
    expect poll.saved_votes(mal) == [0, 0, 0]
    _ = post_votes(mal, poll, "\"{dogs}\":3")
    expect poll.saved_votes(mal) == [0, 3, 0]
  })
}

fn post_votes(person: TestClient, poll: OpenPoll, entries: Str) -> scenarios.Reply {
  body = "\{\"poll_id\":\"{poll.id}\",\"replacing\":0,\"votes\":\{{entries}\}\}"
  person.with_header("idempotency-key", "{entries.size}").post("/_calls/ballots/save", body)
}

test "of several saves at once, each person gets exactly one" {
  play(() => {
    (poll, ann, bo) = (open_poll(manager()), joined("ann"), joined("bo"))
    ballots = [[5, 0, 0], [0, 5, 0], [0, 0, 5]]
    replies = simulate(only: [], () => {
      tasks.map_index(6, i => (if i < 3 { ann } else { bo }).post_call(poll.ballot(ballots[i % 3])))
    })

    expect replies.count(reply => reply.status() == 200) == 2 and ballot_count(ann, poll) == 2
    winner = replies.find_where(reply => reply.status() == 200) else panic("two were saved")
    expect poll.saved_votes(ann) == ballots[winner]
  })
}

test "a ballot is saved once, even if the server crashes or its disk fails" {
  play(() => {
    (poll, ann) = (open_poll(manager()), joined("ann"))
    same_call = ann.with_header("idempotency-key", "first-ballot")
    _ = simulate(() => same_call.post_call(poll.ballot([2, -5, 1])))
    same_call.send(poll.ballot([2, -5, 1]))
    kill()
    start([])
    expect poll.saved_votes(ann) == [2, -5, 1]
    expect ann.send(Server.ballots.mine(poll.id)).revision == 1
  })
}

test "deleting a poll deletes its ballots, and no others" {
  play(() => {
    (mo, ann) = (manager(), joined("ann"))
    (poll, other) = (open_poll(mo), open_poll(mo))
    ann.send(poll.ballot([1, 2, 3]))
    ann.send(other.ballot([3, 2, 1]))
    mo.send(Server.polls.delete(Seen.of(outline(mo, poll.id))))
    expect poll.saved_votes(ann) == [0, 0, 0] and other.saved_votes(ann) == [3, 2, 1]
  })
}
