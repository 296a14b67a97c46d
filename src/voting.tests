import tasks
import test_tabs { BrowserTab, css, open_blank_tab }
import server/scenarios { TestClient, kill, move_clock, start, wait }
import ./main { play }
import ./office {
  OpenPoll, joined, manager, new_poll, open_poll, outline, price_at, proposal, set_budget, shows,
  sign_in_by_form, signed_in, suggest, suggestion, suggestions, today_at, wait_for_deadline,
}
import ./results
import ./rows { Terms, Wording }

with scenarios

test "voting needs two ideas, and a deadline that's ahead but within a year" {
  play(() => {
    mo = manager()
    id = new_poll(mo)
    _ = suggest(mo, id, "Dog day")
    expect mo.send(Server.voting.open(proposal(mo, id), today_at(12))) fails e
      and e.message == "A poll needs at least two ideas."

    _ = suggest(mo, id, "Plants")
    expect mo.send(Server.voting.open(proposal(mo, id), today_at(9))) fails e
      and e.message == "That time has already passed."
    expect mo.send(Server.voting.open(proposal(mo, id), today_at(12) + 24h * 366)) fails e
      and e.message == "Choose a time within the next year."
    expect mo.send(Server.voting.close_early(Seen.of(outline(mo, id)))) fails e
      and e.message == "Voting hasn't opened yet."
  })
}

test "an idea that the manager hasn't seen isn't put to the vote" {
  play(() => {
    mo = manager()
    id = new_poll(mo)
    for title in ["Dog day", "Plants"] { _ = suggest(mo, id, title) }
    seen = proposal(mo, id)
    _ = suggest(joined("ann"), id, "A new manager")
    expect mo.send(Server.voting.open(seen, today_at(12))) fails e
      and e.message.contains("have just changed")
  })
}

test "once voting opens, not even a manager can change the terms or the ideas" {
  play(() => {
    mo = manager()
    id = open_poll(mo).id
    (terms, idea) = (outline(mo, id).terms, copy suggestions(mo, id)[0])
    replies = [
      mo.post_call(Server.polls.update(id, Edit.of(terms, Terms { ..terms, allowance: 5 }))),
      mo.post_call(Server.ideas.add(id, Wording { title: "Late" })),
      mo.post_call(Server.ideas.update(id, idea.id, Edit.of(idea.wording, Wording { title: "X" }))),
      mo.post_call(Server.ideas.remove(id, Seen.of(idea))),
    ]

    expect replies.all(reply => reply.contains("Voting has opened"))
  })
}

test "a poll closes at its deadline, which a manager can move" {
  play(() => {
    mo = manager()
    id = open_poll(mo).id
    expect mo.send(Server.voting.move_deadline(id, Edit.of(today_at(12), today_at(8)))) fails e
      and e.message == "That time has already passed."
    _ = mo.send(Server.voting.move_deadline(id, Edit.of(today_at(12), today_at(14))))
    wait(4h)
    expect outline(mo, id).status == :voting(today_at(14))
    wait(1h)
    expect outline(mo, id).status == :closed(today_at(14))
  })
}

test "a deadline that passes while the server is down still closes the poll" {
  play(() => {
    mo = manager()
    id = open_poll(mo).id
    kill()
    wait(5h)
    start([])
    wait(5s)
    expect outline(mo, id).status == :closed(today_at(12))
  })
}

test "once its deadline has passed, a poll can't be deleted while it waits to be counted" {
  play(() => {
    mo = manager()
    poll = open_poll(mo)
    seen = Seen.of(outline(mo, poll.id))
    move_clock(3h)  // The job that closes polls hasn't noticed yet.
    expect mo.send(Server.polls.delete(seen)) fails e and e.message.contains("its results stay")
    wait(5m)
    expect outline(mo, poll.id).status == :closed(today_at(12))
  })
}

test "a closed poll can't be reopened or deleted, even if the clock is set back" {
  play(() => {
    mo = manager()
    poll = open_poll(mo)
    poll.close(mo)
    move_clock(-10m)
    closed = outline(mo, poll.id)
    expect closed.status is :closed(_)
    expect mo.send(Server.voting.open(proposal(mo, poll.id), today_at(14))) fails _
    expect mo.send(
      Server.voting.move_deadline(poll.id, Edit.of(today_at(12), today_at(14)))
    ) fails e and e.message == "Voting has already closed."
    expect poll.close(mo) fails e and e.message == "Voting has already closed."
    expect mo.send(Server.polls.delete(Seen.of(closed))) fails e
      and e.message.contains("its results stay")
  })
}

test "an employee can't open voting, move its deadline or close it" {
  play(() => {
    (mo, ann) = (manager(), joined("ann"))
    poll = open_poll(mo)
    opening = Server.voting.open(proposal(ann, new_poll(mo)), today_at(12))
    moving = Server.voting.move_deadline(poll.id, Edit.of(today_at(12), today_at(14)))
    expect ann.send(opening) fails e and e.kind is :forbidden
    expect ann.send(moving) fails e and e.kind is :forbidden
    expect poll.close(ann) fails e and e.kind is :forbidden
  })
}

// ## Through the page

fn open_in_berlin(name: Str, poll_id: Str) -> BrowserTab {
  tab = open_blank_tab()
  tab.set_time_zone("Europe/Berlin")
  tab.visit("/polls/{poll_id}")
  sign_in_by_form(tab, "{name}@example.com")
  tab
}

test "a manager opens voting, moves the deadline in their own time zone, and closes it"
    with test_tabs {
  play(() => {
    mo = manager()
    id = new_poll(mo)
    for title in ["Dog day", "Plants"] { _ = suggest(mo, id, title) }
    tab = open_in_berlin("mo", id)
    tab.click("Open voting")
    expect shows(tab, "Everyone gets 30 credits to spend on 2 ideas.")
    tab.click("Open it")
    expect outline(mo, id).status == :voting(today_at(16) + 24h * 7)
    expect shows(tab, "Closes Mar 8, 2027, 5:00") and not tab.is_visible("Add idea")

    tab.click("Manage")
    tab.click("Move deadline")
    tab.type("Voting closes", "2027-02-28T15:00")
    tab.click("Save")
    expect tab.is_visible("That time has already passed.")
    tab.type("Voting closes", "2027-03-01T15:00")
    tab.click("Save")
    expect outline(mo, id).status == :voting(today_at(14))

    tab.click("Manage")
    tab.click("Close now")
    tab.click("Close voting")
    expect shows(tab, "Closed") and not tab.is_visible("Manage")
  })
}

test "a manager is stopped once if an idea arrives as they're opening voting" with test_tabs {
  play(() => {
    (mo, ann) = (manager(), joined("ann"))
    id = new_poll(mo)
    for title in ["Dog day", "Plants"] { _ = suggest(mo, id, title) }
    tab = mo.open_tab("/polls/{id}")
    tab.click("Open voting")
    _ = suggest(ann, id, "A new manager")
    expect shows(tab, "3 ideas so far")
    tab.click("Open it")
    expect shows(tab, "changed") and outline(mo, id).status is :collecting
    tab.click("Open it")
    expect outline(mo, id).status is :voting(_)
  })
}

// ## With a budget

test "voting opens once every price is within the budget, and the manager has seen them" {
  play(() => {
    (mo, admin) = (manager(), signed_in("admin"))
    id = new_poll(mo, budget: 5_000)
    (room, gym, plants) =
      (suggest(mo, id, "Quiet room"), suggest(mo, id, "Gym"), suggest(mo, id, "Plants"))
    price_at(mo, id, room, 5_000)
    price_at(mo, id, gym, 5_001)
    expect mo.send(Server.voting.open(proposal(mo, id), today_at(12))) fails e
      and e.message
        == "Every idea needs a price within the budget. These don't have one: “Gym”, “Plants”."

    mo.send(Server.ideas.remove(id, Seen.of(suggestion(mo, id, gym))))
    price_at(mo, id, plants, 0)
    seen = proposal(mo, id)
    if each(true, false) { price_at(admin, id, plants, 200) } else { set_budget(admin, id, 6_000) }
    expect mo.send(Server.voting.open(seen, today_at(12))) fails e and e.code == "changed_elsewhere"
    mo.send(Server.voting.open(proposal(mo, id), today_at(12)))

    for person in [mo, admin] {
      expect price_at(person, id, plants, 1) fails e and e.message.starts_with("Voting has opened")
      for budget in [none, some(Budget(7_000))] {
        expect set_budget(person, id, budget) fails e and e.message.starts_with("Voting has opened")
      }
    }
  })
}

test "a refusal to open names all 40 ideas, however long their titles" with test_tabs {
  play(() => {
    mo = manager()
    id = new_poll(mo, budget: 5_000)
    titles = List.filled_by(40, i => "{i.zero_pad(2)}{"🪴".repeat(78)}")
    for title in titles { _ = suggest(mo, id, title) }
    tab = mo.open_tab("/polls/{id}")
    tab.click("Open voting")
    tab.click("Open it")
    expect titles.all(title => tab.has_text(css("dialog"), title))
  })
}

test "the ballot shows the budget and the prices, which don't change what votes cost"
    with test_tabs {
  play(() => {
    mo = manager()
    id = new_poll(mo, allowance: 100, budget: 5_000)
    price_at(mo, id, suggest(mo, id, "Quiet room"), 5_000)
    price_at(mo, id, suggest(mo, id, "Plants"), 200)
    mos = mo.open_tab("/polls/{id}")
    mos.click("Open voting")
    expect shows(mos, "The budget of 5,000 and the prices will be fixed too.")
    mos.click("Open it")

    tab = joined("ann").open_tab("/polls/{id}")
    expect tab.is_visible("Budget 5,000")
    expect tab.texts(css(".price-tag")) == ["Price 5,000", "Price 200"]
    for title in ["Quiet room", "Plants"] {
      for _ in 0..3 { tab.click("Vote for {title}") }
    }

    expect tab.texts(css(".cost small")) == ["9 credits", "9 credits"]
  })
}

// ## With few ballots

const too_few = "With only one or two ballots in, the results could show how someone voted."
const warning = "If few people vote, the results could show how someone voted."

fn reschedule(person: TestClient, poll: OpenPoll, to: Moment) {
  :voting(deadline) = outline(person, poll.id).status else panic("voting is open")
  _ = person.send(Server.voting.move_deadline(poll.id, Edit.of(deadline, to)))
}

test "from its first ballot until its third, a poll can be made to end later but not sooner"
    with test_tabs {
  play(() => {
    (mo, ann) = (manager(), joined("ann"))
    poll = open_poll(mo)
    (tomorrow, next_week) = (today_at(12) + 24h, today_at(12) + 24h * 7)
    reschedule(mo, poll, next_week)
    ann.send(poll.ballot([3, -4]))
    for person in [mo, signed_in("admin")] {
      expect poll.close(person) fails e and e.message.starts_with(too_few)
      expect reschedule(person, poll, tomorrow) fails e and e.message.starts_with(too_few)
    }

    tab = ann.open_tab("/polls/{poll.id}")
    expect shows(tab, warning)
    reschedule(mo, poll, next_week + 24h * 7)
    expect reschedule(mo, poll, next_week) fails e and e.message.starts_with(too_few)

    for revision in 1..=2 { ann.send(poll.ballot([revision], replacing: revision)) }
    joined("bo").send(poll.ballot([1]))
    expect shows(tab, "2 ballots") and shows(tab, warning)
    expect poll.close(mo) fails e and e.message.starts_with(too_few)
    expect reschedule(mo, poll, tomorrow) fails e and e.message.starts_with(too_few)

    joined("cy").send(poll.ballot([]))
    expect shows(tab, "3 ballots") and not tab.screen().contains(warning)
    reschedule(mo, poll, tomorrow)
    expect outline(mo, poll.id).status == :voting(tomorrow)
    poll.close(mo)
    expect shows(tab, "“Quiet room” comes first, at +3")
  })
}

test "a manager is refused, and told why, if a first ballot arrives as they're closing"
    with test_tabs {
  play(() => {
    (mo, ann) = (manager(), joined("ann"))
    (poll, silent) = (open_poll(mo), open_poll(mo))
    reschedule(mo, poll, today_at(11))
    tab = open_in_berlin("mo", poll.id)
    tab.click("Manage")
    tab.click("Close now")
    ann.send(poll.ballot([3, -4]))
    tab.click("Close voting")
    expect shows(tab, too_few)

    tab.reload()
    tab.click("Manage")
    tab.click("Move deadline")
    tab.type("Voting closes", "2027-03-01T11:59")
    tab.click("Save")
    expect tab.has_text(css("dialog"), too_few)
    expect outline(mo, poll.id).status == :voting(today_at(11))

    expect shows(ann.open_tab("/polls/{silent.id}"), warning)
    silent.close(mo)
    expect outline(mo, silent.id).status is :closed(_)
  })
}

test "a close that races the first ballots never publishes just one or two" {
  play(() => {
    mo = manager()
    poll = open_poll(mo)
    requests = ["ann", "bo", "cy"].map(name => joined(name).new_call(poll.ballot([1])))
      + [mo.new_call(Server.voting.close_early(Seen.of(outline(mo, poll.id))))]
    first = each(0..requests.size)
    _ = simulate(only: [], () => {
      tasks.map_index(requests.size, i => requests[(first + i) % requests.size].send())
    })

    summary = mo.send(Server.polls.one(poll.id))
    expect summary.ballot_count == 3
      or (summary.ballot_count == 0 and summary.poll.status is :closed(_))
  })
}

test "at its deadline, a poll with one ballot closes and shows its full results" {
  play(() => {
    mo = manager()
    poll = open_poll(mo, allowance: 100, titles: ["Quiet room", "Dog day"])
    joined("ann").send(poll.ballot([6, -8]))
    wait_for_deadline()
    sent = mo.send(Server.results.of_poll(poll.id)) else panic("it has closed")
    expect sent.standings.map(it => "{it.rank}. {it.wording.title} {it.net}")
      == ["1. Quiet room 6", "2. Dog day -8"]
  })
}
