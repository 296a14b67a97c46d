import tasks
import test_tabs { BrowserTab, css }
import server/scenarios
import ./account { joined }
import ./main { play }
import ./office {
  each_invisible_text, manager, new_poll, open_poll, proposal, shows, suggest, suggestions,
  today_at,
}
import ./people { invited }
import ./voting

with scenarios

test "only its author or a manager can edit or remove an idea, and the list says so" {
  play(() => {
    (mo, ann, bo) = (manager(), joined("ann"), joined("bo"))
    for (person, is_allowed) in [(copy ann, true), (copy mo, true), (bo, false)] {
      poll_id = new_poll(mo)
      id = suggest(ann, poll_id, "Dog day")
      listed = copy person.send(Server.ideas.list(poll_id))[0]
      expect listed.may_change == is_allowed

      change = Edit.of(listed.idea.wording, Wording { title: "Dog Day" })
      expect (person.send(Server.ideas.update(poll_id, id, change)) fails _) != is_allowed
      expect person.send(Server.ideas.list(poll_id))[0].author == "ann"

      removal = Server.ideas.remove(poll_id, Seen.of(suggestions(person, poll_id)[0]))
      expect (person.send(removal) fails _) != is_allowed
      expect suggestions(person, poll_id).is_empty() == is_allowed
    }
  })
}

test "an idea can't be on the list twice, even by an edit" {
  play(() => {
    mo = manager()
    poll_id = new_poll(mo)
    (_, plants) = (suggest(mo, poll_id, "Café"), suggest(mo, poll_id, "Plants"))
    expect suggest(mo, poll_id, " CAFÉ ") fails e and e.message.contains("already been suggested")
    change = Edit.of(Wording { title: "Plants" }, Wording { title: "café" })
    expect mo.send(Server.ideas.update(poll_id, plants, change)) fails e
      and e.message.contains("already been suggested")
    _ = suggest(mo, new_poll(mo), "Café")
  })
}

test "an extra space or an invisible character doesn't make a title new" {
  play(() => {
    mo = manager()
    poll_id = new_poll(mo)
    _ = suggest(mo, poll_id, "Dog day")
    expect suggest(mo, poll_id, each("Dog  day", "Dog\u{a0}day", "Dog day\u{200b}")) fails e
      and e.message.contains("already been suggested")
  })
}

test "an invisible title is refused as blank" {
  play(() => {
    (mo, title) = (manager(), each_invisible_text())
    poll_id = new_poll(mo)
    expect suggest(mo, poll_id, title) fails e and e.message == "Enter from 1 to 80 characters."
    id = suggest(mo, poll_id, "Dog day\u{200e}")
    change = Edit.of(Wording { title: "Dog day\u{200e}" }, Wording { title })
    expect mo.send(Server.ideas.update(poll_id, id, change)) fails e
      and e.message == "Enter from 1 to 80 characters."
  })
}

test "an idea isn't edited or removed from a screen that's out of date" {
  play(() => {
    (mo, ann) = (manager(), joined("ann"))
    poll_id = new_poll(mo)
    id = suggest(ann, poll_id, "Dog day")
    seen = copy suggestions(mo, poll_id)[0]
    _ = ann.send(Server.ideas.update(poll_id, id, Edit.of(seen.wording, Wording { title: "Cats" })))

    late = Edit.of(seen.wording, Wording { title: "Dogs" })
    expect mo.send(Server.ideas.update(poll_id, id, late)) fails e and e.code == "changed_elsewhere"
    expect mo.send(Server.ideas.remove(poll_id, Seen.of(seen))) fails e
      and e.code == "changed_elsewhere"
  })
}

test "of three people who race for a poll's last place, one gets it" {
  play(() => {
    mo = manager()
    poll_id = new_poll(mo)
    for number in 1..=39 { _ = suggest(mo, poll_id, "Idea {number}") }
    people = ["ann", "bo", "cy"].map(name => joined(name))
    replies = tasks.map_index(people.size, i => {
      people[i].post_call(Server.ideas.add(poll_id, Wording { title: "Last {i}" }))
    })

    expect replies.count(reply => reply.contains("This poll is full")) == 2
    expect suggestions(mo, poll_id).size == 40
  })
}

test "once voting opens, the server no longer sends an idea's author" {
  play(() => {
    (author, _) = invited("zebedee", :manager)
    poll = open_poll(author)
    if each(true, false) { poll.close(author) }
    reply = joined("ann").post_call(Server.ideas.list(poll.id))
    expect reply.contains("Dog day") and not reply.contains("zebedee")
  })
}

// ## Through the page

test "a poll lists its own ideas, oldest first, as people suggest them" with test_tabs {
  play(() => {
    mo = manager()
    poll_id = new_poll(mo)
    _ = suggest(mo, new_poll(mo), "Another poll's")
    tab = joined("ann").open_tab("/polls/{poll_id}")
    expect tab.is_visible("0 ideas so far")
    tab.type("Idea", "Quiet room")
    tab.type("Details (optional)", "No calls.")
    tab.click("Add idea")
    expect tab.value("Idea") == ""

    _ = suggest(mo, poll_id, "Dog day")
    expect shows(tab, "2 ideas so far") and tab.is_visible("No calls.")
    expect tab.texts(css(".idea h3")) == ["Quiet room", "Dog day"]
    expect tab.texts(css(".idea small")) == ["Suggested by ann", "Suggested by mo"]
    expect not tab.is_visible("Edit Dog day") and not tab.is_visible("Remove Dog day")

    tab.type("Idea", "dog day")
    tab.click("Add idea")
    expect tab.is_visible("That idea has already been suggested.")
      and tab.value("Idea") == "dog day"
  })
}

test "an idea's author isn't named on the ballot, or in the results" with test_tabs {
  play(() => {
    (author, _) = invited("zebedee", :manager)
    poll = open_poll(author)
    tab = joined("ann").open_tab("/polls/{poll.id}")
    expect tab.is_visible("Vote for Dog day") and not tab.screen().contains("zebedee")
    poll.close(author)
    expect shows(tab, "The ranking") and not tab.screen().contains("zebedee")
  })
}

test "an employee edits their idea, and then removes it" with test_tabs {
  play(() => {
    (ann, poll_id) = (joined("ann"), new_poll(manager()))
    _ = suggest(ann, poll_id, "Dog day")
    tab = ann.open_tab("/polls/{poll_id}")
    tab.click("Edit Dog day")
    tab.type(css("dialog input"), "Cat day")
    tab.click("Save")
    tab.click("Remove Cat day")
    tab.click("Remove")
    expect tab.is_visible("0 ideas so far")
  })
}

fn edit_by_form(tab: BrowserTab, title: Str? = none, description: Str? = none) {
  tab.reload()
  tab.click(css("[aria-label^='Edit ']"))
  if title is some(text) { tab.type(css("dialog input"), text) }
  if description is some(text) { tab.type(css("dialog textarea"), text) }
  tab.click("Save")
  expect not tab.is_visible("Edit the idea")
}

fn byline(tab: BrowserTab) -> Text {
  scenarios.wait(10s)  // Someone else's change may be on its way.
  tab.texts(css(".idea small")).join("|")
}

test "an idea says who else last changed it, until voting opens" with test_tabs {
  play(() => {
    (mo, ann, bo) = (manager(), joined("ann"), joined("bo"))
    poll_id = new_poll(mo)
    _ = suggest(ann, poll_id, "Quiet room")
    tabs = [mo, ann, bo].map(person => person.open_tab("/polls/{poll_id}"))
    (mos, anns, bos) = (tabs[0], tabs[1], tabs[2])
    edit_by_form(mos)
    expect byline(bos) == "Suggested by ann"
    edit_by_form(mos, description: "No more home working")
    expect byline(bos) == "Suggested by ann, edited by mo"
    edit_by_form(anns)
    expect byline(bos) == "Suggested by ann, edited by mo"
    edit_by_form(anns, title: "Silent room")
    expect byline(bos) == "Suggested by ann"
    edit_by_form(mos, title: "No more home working")
    expect byline(bos) == "Suggested by ann, edited by mo"

    _ = suggest(bo, poll_id, "Dog day")
    mo.send(Server.voting.open(proposal(mo, poll_id), today_at(12)))
    for person in [mo, ann, bo] {
      reply = person.post_call(Server.ideas.list(poll_id))
      expect reply.contains("Dog day")
        and not reply.contains(`"ann"`)
        and not reply.contains(`"mo"`)
    }
  })
}

test "an idea is added once, whatever the network does" with test_tabs {
  play(() => {
    mo = manager()
    tab = mo.open_tab("/polls/{new_poll(mo)}")
    tab.type("Idea", "Dog day")
    tab.set_network(each(:lost_request(1), :lost_reply(1), :repeat(5s)))
    tab.click("Add idea")
    scenarios.wait(45s)
    expect tab.texts(css(".idea h3")) == ["Dog day"] and tab.value("Idea") == ""
  })
}
