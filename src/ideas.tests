import tasks
import server/scenarios
import ./account { joined }
import ./main { play }
import ./office { manager, new_poll, suggest, suggestions }

with scenarios

test "only its author or a manager can edit or remove an idea, and the list says so" {
  play(() => {
    (mo, ann, bo) = (manager(), joined("ann"), joined("bo"))
    for (person, is_allowed) in [(copy ann, true), (copy mo, true), (bo, false)] {
      poll_id = new_poll(mo)
      id = suggest(ann, poll_id, "Dog day")
      listed = copy person.send(Server.ideas.list(poll_id))[0]
      expect listed.may_change == is_allowed

      change = Edit.of(listed.idea.wording, Wording { title: "Dog Day" })
      expect (person.send(Server.ideas.update(poll_id, id, change)) fails _) != is_allowed
      expect person.send(Server.ideas.list(poll_id))[0].author == "ann"

      removal = Server.ideas.remove(poll_id, Seen.of(suggestions(person, poll_id)[0]))
      expect (person.send(removal) fails _) != is_allowed
      expect suggestions(person, poll_id).is_empty() == is_allowed
    }
  })
}

test "an idea can't be on the list twice, even by an edit" {
  play(() => {
    mo = manager()
    poll_id = new_poll(mo)
    (_, plants) = (suggest(mo, poll_id, "Café"), suggest(mo, poll_id, "Plants"))
    expect suggest(mo, poll_id, " CAFÉ ") fails e and e.message.contains("already been suggested")
    change = Edit.of(Wording { title: "Plants" }, Wording { title: "café" })
    expect mo.send(Server.ideas.update(poll_id, plants, change)) fails e
      and e.message.contains("already been suggested")
    _ = suggest(mo, new_poll(mo), "Café")
  })
}

test "an idea isn't edited or removed from a screen that's out of date" {
  play(() => {
    (mo, ann) = (manager(), joined("ann"))
    poll_id = new_poll(mo)
    id = suggest(ann, poll_id, "Dog day")
    seen = copy suggestions(mo, poll_id)[0]
    _ = ann.send(Server.ideas.update(poll_id, id, Edit.of(seen.wording, Wording { title: "Cats" })))

    late = Edit.of(seen.wording, Wording { title: "Dogs" })
    expect mo.send(Server.ideas.update(poll_id, id, late)) fails e and e.code == "changed_elsewhere"
    expect mo.send(Server.ideas.remove(poll_id, Seen.of(seen))) fails e
      and e.code == "changed_elsewhere"
  })
}

test "of three people who race for a poll's last place, one gets it" {
  play(() => {
    mo = manager()
    poll_id = new_poll(mo)
    for number in 1..=39 { _ = suggest(mo, poll_id, "Idea {number}") }
    people = ["ann", "bo", "cy"].map(name => joined(name))
    replies = tasks.map_index(people.size, i => {
      people[i].post_call(Server.ideas.add(poll_id, Wording { title: "Last {i}" }))
    })

    expect replies.count(reply => reply.contains("This poll is full")) == 2
    expect suggestions(mo, poll_id).size == 40
  })
}
