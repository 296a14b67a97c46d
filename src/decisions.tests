import server/scenarios { TestClient, anonymous }
import ./account { joined, signed_in }
import ./main { play }
import ./office { OpenPoll, manager, new_poll, open_poll, suggest }

with scenarios

const quiet_room = 0

fn closed_poll(mo: TestClient) -> OpenPoll {
  poll = open_poll(mo)
  poll.close(mo)
  poll
}

fn history(person: TestClient, poll: OpenPoll, idea: Int) -> List<Text> {
  plan = person.send(Server.decisions.of_poll(poll.id))
  plan.histories[idea].decisions.map(it => "{it.ruling.progress.label} by {it.manager}")
}

test "only a manager decides, only after the close, and only on that poll's ideas" {
  play(() => {
    (mo, ann, done) = (manager(), joined("ann"), Ruling { progress: :done })
    id = new_poll(mo)
    (collecting, poll) = (OpenPoll { id, idea_ids: [suggest(mo, id, "Gym")] }, open_poll(mo))
    for person in [mo, signed_in("admin")] {
      for early in [collecting, poll] {
        expect early.decide(person, 0, done) fails e
          and e.message == "Decisions have to wait until the poll has closed."
      }
    }

    poll.close(mo)
    expect poll.decide(ann, quiet_room, done) fails e and e.kind is :forbidden
    expect OpenPoll { ..collecting, id: poll.id }.decide(mo, 0, done) fails e
      and e.kind is :not_found
    poll.decide(mo, quiet_room, done)
    expect history(ann, poll, quiet_room) == ["Done by mo"]
    expect anonymous().send(Server.decisions.of_poll(poll.id)) fails e and e.kind is :signed_out
  })
}

test "every change is recorded, even of just the note, and a save that changes nothing isn't" {
  play(() => {
    mo = manager()
    poll = closed_poll(mo)
    declined = Ruling { progress: :declined }
    for ruling in [
      Ruling {},
      declined,
      declined,
      Ruling { ..declined, note: "No room" },
      Ruling {},
    ] {
      poll.decide(mo, quiet_room, ruling)
    }

    expect history(mo, poll, quiet_room) == ["Declined by mo", "Declined by mo", "Undecided by mo"]
  })
}

test "a decision isn't saved over one that I haven't seen, even if that has been undone" {
  play(() => {
    (mo, admin) = (manager(), signed_in("admin"))
    poll = closed_poll(mo)
    late = poll.decision(mo, quiet_room, Ruling { progress: :done })
    for ruling in [Ruling { progress: :declined }, Ruling {}] {
      poll.decide(admin, quiet_room, ruling)
      expect mo.send(late) fails e and e.code == "changed_elsewhere"
    }

    expect history(mo, poll, quiet_room) == ["Declined by Admin", "Undecided by Admin"]
  })
}
