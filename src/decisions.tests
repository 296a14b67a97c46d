import tasks
import test_tabs { BrowserTab, css }
import server/scenarios { TestClient, anonymous, kill, start, wait }
import ../share/money { Amount }
import ../share/plan { Progress }
import ./main { play }
import ./office {
  OpenPoll, budgeted_poll, joined, manager, new_poll, open_poll, priced_poll, shows, signed_in,
  suggest,
}
import ./results

with scenarios

// The ideas' positions in `budgeted_poll`.
const quiet_room = 0
const standing_desks = 1
const coffee_machine = 2
const bike_rack = 3
const dog_day = 4
const plants = 5

fn closed_poll(mo: TestClient) -> OpenPoll {
  poll = open_poll(mo)
  poll.close(mo)
  poll
}

fn history(person: TestClient, poll: OpenPoll, idea: Int) -> List<Text> {
  sent = person.send(Server.decisions.of_poll(poll.id))
  sent.histories[idea].decisions.map(it => "{it.ruling.progress.label} by {it.manager}")
}

test "only a manager decides, only after the close, and only on that poll's ideas" {
  play(() => {
    (mo, ann, done) = (manager(), joined("ann"), Ruling { progress: :done })
    id = new_poll(mo)
    (collecting, poll) = (OpenPoll { id, idea_ids: [suggest(mo, id, "Gym")] }, open_poll(mo))
    for person in [mo, signed_in("admin")] {
      for early in [collecting, poll] {
        expect early.decide(person, 0, done) fails e
          and e.message == "Decisions have to wait until the poll has closed."
      }
    }

    poll.close(mo)
    expect poll.decide(ann, quiet_room, done) fails e and e.kind is :forbidden
    expect OpenPoll { ..collecting, id: poll.id }.decide(mo, 0, done) fails e
      and e.kind is :not_found
    poll.decide(mo, quiet_room, done)
    expect history(ann, poll, quiet_room) == ["Done by mo"]
    expect anonymous().send(Server.decisions.of_poll(poll.id)) fails e and e.kind is :signed_out
  })
}

test "every change is recorded, even of just the note, and a save that changes nothing isn't" {
  play(() => {
    mo = manager()
    poll = closed_poll(mo)
    declined = Ruling { progress: :declined }
    for ruling in [
      Ruling {},
      declined,
      declined,
      Ruling { ..declined, note: "No room" },
      Ruling {},
    ] {
      poll.decide(mo, quiet_room, ruling)
    }

    expect history(mo, poll, quiet_room) == ["Declined by mo", "Declined by mo", "Undecided by mo"]
  })
}

test "a decision isn't saved over one that I haven't seen, even if that has been undone" {
  play(() => {
    (mo, admin) = (manager(), signed_in("admin"))
    poll = closed_poll(mo)
    late = poll.decision(mo, quiet_room, Ruling { progress: :done })
    for ruling in [Ruling { progress: :declined }, Ruling {}] {
      poll.decide(admin, quiet_room, ruling)
      expect mo.send(late) fails e and e.code == "changed_elsewhere"
    }

    expect history(mo, poll, quiet_room) == ["Declined by Admin", "Undecided by Admin"]
  })
}

// ## With a budget

const say_why = "This goes against the vote's picks, so add a note that says why."

fn picked_poll(mo: TestClient, ann: TestClient) -> OpenPoll {
  poll = budgeted_poll(mo, ann)
  poll.close(mo)
  poll
}

fn going_ahead(amount: Amount, note: Str = "") -> Ruling {
  Ruling { progress: :going_ahead, amount, note }
}

fn committed_and_left(person: TestClient, poll: OpenPoll) -> (Int, Int) {
  sent = person.send(Server.decisions.of_poll(poll.id))
  (sent.committed, sent.left else panic("it has a budget"))
}

test "the placeholder for a picture isn't a reason to decline a picked idea" {
  play(() => {
    mo = manager()
    poll = picked_poll(mo, joined("ann"))
    expect poll.decide(mo, bike_rack, Ruling { progress: :declined, note: "\u{fffc}" }) fails e
      and e.message == say_why
  })
}

test "each idea's latest amount counts toward the budget, and the results stay as they were" {
  play(() => {
    (mo, ann) = (manager(), joined("ann"))
    poll = picked_poll(mo, ann)
    at_the_close = ann.send(Server.results.of_poll(poll.id))
    expect committed_and_left(ann, poll) == (0, 5_000)
    poll.decide(mo, quiet_room, going_ahead(3_000))
    poll.decide(mo, bike_rack, going_ahead(800))
    expect committed_and_left(ann, poll) == (3_800, 1_200)

    expect poll.decide(mo, coffee_machine, going_ahead(1_500, "Why not")) fails e
      and e.message == "That's 300 over the budget."
    expect poll.decide(mo, coffee_machine, going_ahead(1_200)) fails e and e.message == say_why
    poll.decide(mo, coffee_machine, going_ahead(1_200, "Bought used"))
    expect committed_and_left(ann, poll) == (5_000, 0)

    expect poll.decide(mo, quiet_room, Ruling { progress: :done, amount: 3_001 }) fails e
      and e.message == "That's 1 over the budget."
    poll.decide(mo, quiet_room, Ruling { progress: :done, amount: 2_900 })
    expect committed_and_left(ann, poll) == (4_900, 100)

    for note in ["", "\u{200e}"] {
      expect poll.decide(mo, bike_rack, Ruling { progress: :declined, note }) fails e
        and e.message == say_why
    }

    poll.decide(mo, bike_rack, Ruling { progress: :declined, note: "The landlord said no" })
    poll.decide(mo, quiet_room, Ruling { progress: :done, amount: 2_900 })
    kill()
    start([])
    expect committed_and_left(ann, poll) == (4_100, 900)
    expect history(ann, poll, quiet_room) == ["Going ahead by mo", "Done by mo"]
    expect ann.send(Server.results.of_poll(poll.id)) == at_the_close
  })
}

test "a note is needed just where a decision goes against the picks" {
  play(() => {
    mo = manager()
    poll = picked_poll(mo, joined("ann"))
    refused = [quiet_room, standing_desks, plants].map(idea => {
      Progress.all.reversed().filter(progress => {
        amount: Amount? = if progress is :going_ahead | :done { 0 } else { none }
        mo.post_call(poll.decision(mo, idea, Ruling { progress, amount })).status() != 200
      })
    })

    expect refused.map(it => it.map(progress => progress.label).join(", "))
      == ["Declined", "Done, Going ahead", "Done, Going ahead"]
  })
}

test "an amount is refused if it's missing, misplaced or huge" {
  play(() => {
    mo = manager()
    poll = picked_poll(mo, joined("ann"))
    expect poll.decide(mo, dog_day, Ruling { progress: :done }) fails e
      and e.message == "Enter an amount of zero or more."
    expect poll.decide(mo, plants, Ruling { progress: :declined, amount: 0 }) fails e
      and e.message.contains("take an amount")
    expect closed_poll(mo).decide(mo, quiet_room, going_ahead(0)) fails e
      and e.message.contains("only with a budget")

    poll.decide(mo, quiet_room, going_ahead(5_000))
    expect poll.decide(mo, dog_day, going_ahead(Int.max_value())) fails e
      and e.message == "That's 9,223,372,036,854,775,807 over the budget."
  })
}

test "of two managers who race for the last of the budget, one gets it" {
  play(() => {
    (mo, admin) = (manager(), signed_in("admin"))
    poll = picked_poll(mo, joined("ann"))
    poll.decide(mo, quiet_room, going_ahead(4_100))
    requests = [
      mo.new_call(poll.decision(mo, plants, going_ahead(500, "They're cheap"))),
      admin.new_call(poll.decision(admin, dog_day, going_ahead(500))),
    ]

    first = each(0, 1)
    replies = simulate(only: [], () => tasks.map_index(2, i => requests[(first + i) % 2].send()))
    expect replies.count(reply => reply.status() == 200) == 1
    expect replies.count(reply => reply.contains("100 over the budget")) == 1
    expect committed_and_left(mo, poll) == (4_600, 400)
  })
}

// ## Through the page

fn begin_deciding(tab: BrowserTab, title: Str, progress: Str) {
  tab.click("Decide on {title}")
  tab.type("Decision", progress)
}

test "everyone sees each decision, the earlier ones, and the money that's left" with test_tabs {
  play(() => {
    (mo, ann) = (manager(), joined("ann"))
    poll = picked_poll(mo, ann)
    (mos, anns) = (mo.open_tab("/polls/{poll.id}"), ann.open_tab("/polls/{poll.id}"))
    begin_deciding(mos, "Quiet room", "Going ahead")
    expect mos.value("Amount") == "3000"
    mos.click("Save")
    wait(2m)

    begin_deciding(mos, "Quiet room", "Done")
    expect mos.is_visible("The budget has 5,000 for this idea.")
    mos.type("Amount", "5300")
    mos.click("Save")
    expect mos.is_visible("That's 300 over the budget.")
    mos.type("Amount", "2900")
    mos.click("Save")
    mos.click("Decide on Quiet room")
    mos.click("Save")

    begin_deciding(mos, "Bike rack", "Declined")
    expect not mos.is_visible("Amount")
    for (note, refusal) in [
      (Text(""), say_why),
      ("é".repeat(501), "Keep this to 500 characters."),
    ] {
      mos.type("Note (say why)", note)
      mos.click("Save")
      expect mos.is_visible(refusal)
    }

    mos.type("Note (say why)", "The landlord said no")
    mos.click("Save")
    expect shows(anns, "The landlord said no") and not anns.is_visible("Decide on Bike rack")
    expect anns.texts(css(".latest"))[..4] == [
      "Done 2,900 committed mo, Mar 1, 2027, 9:02 AM",
      "Undecided",
      "Undecided",
      "Declined The landlord said no mo, Mar 1, 2027, 9:02 AM",
    ]
    anns.click("1 earlier decision")
    expect anns.texts(css("details .decision"))
      == ["Going ahead 3,000 committed mo, Mar 1, 2027, 9:00 AM"]
    expect anns.texts(css(".stats div"))[2..] == ["Committed 2,900", "Left 2,100"]

    begin_deciding(mos, "Quiet room", "Undecided")
    mos.click("Save")
    expect mos.texts(css(".stats div"))[2..] == ["Committed 0", "Left 5,000"]
  })
}

test "the form starts with the last note, and the amount that's committed or else the price"
    with test_tabs {
  play(() => {
    mo = manager()
    poll = picked_poll(mo, joined("ann"))
    poll.decide(mo, quiet_room, going_ahead(2_800))
    poll.decide(mo, bike_rack, going_ahead(800))
    tab = mo.open_tab("/polls/{poll.id}")
    tab.click("Decide on Quiet room")
    expect tab.value("Amount") == "2800" and tab.is_visible("The budget has 4,200 for this idea.")

    tab.type("Decision", "Declined")
    tab.type("Note (say why)", "No room")
    tab.click("Save")
    expect tab.texts(css(".stats div"))[2..] == ["Committed 800", "Left 4,200"]

    begin_deciding(tab, "Quiet room", "Going ahead")
    expect tab.value("Amount") == "3000" and tab.value("Note (optional)") == "No room"
  })
}

test "a manager is told of a decision that's made meanwhile, which stands until they save again"
    with test_tabs {
  play(() => {
    (mo, admin) = (manager(), signed_in("admin"))
    poll = picked_poll(mo, joined("ann"))
    tab = mo.open_tab("/polls/{poll.id}")
    begin_deciding(tab, "Standing desks", "Going ahead")
    tab.type("Note (say why)", "Bad backs")

    // The other decision comes before they press Save, or while their save is on its way.
    is_on_its_way = each(false, true)
    if is_on_its_way {
      tab.set_network(:late_request(5s), only: "/_calls/decisions/record")
      tab.click("Save")
    }

    poll.decide(admin, standing_desks, Ruling { progress: :declined, note: "Too dear" })
    expect shows(tab, "Too dear")
    if not is_on_its_way { tab.click("Save") }
    expect shows(tab, "changed") and tab.has_text(css("dialog"), "Too dear")
    expect history(mo, poll, standing_desks) == ["Declined by Admin"]

    tab.set_network(:ok)
    tab.click("Save")
    wait(10s)  // A late copy of the first save may still be on its way.
    expect history(mo, poll, standing_desks) == ["Declined by Admin", "Going ahead by mo"]
    expect tab.texts(css(".latest p")) == ["Going ahead 2,500 committed", "Bad backs"]
  })
}

test "a decision is recorded once, whatever the network does" with test_tabs {
  play(() => {
    mo = manager()
    poll = closed_poll(mo)
    tab = mo.open_tab("/polls/{poll.id}")
    begin_deciding(tab, "Quiet room", "Done")
    tab.set_network(each(:lost_request(1), :lost_reply(1), :repeat(5s)))
    tab.click("Save")
    wait(45s)
    expect history(mo, poll, quiet_room) == ["Done by mo"] and not tab.is_visible("Save")
  })
}

test "decisions are listed in the ranking's order, each with its own idea" with test_tabs {
  play(() => {
    mo = manager()
    poll = open_poll(mo)
    mo.send(poll.ballot([1, 2, 3]))
    office.wait_for_deadline()
    tab = mo.open_tab("/polls/{poll.id}")
    begin_deciding(tab, "Quiet room", "Declined")
    tab.click("Save")
    expect tab.texts(css(".decided h3")) == ["Plants", "Dog day", "Quiet room"]
    expect tab.texts(css(".latest .badge")) == ["Undecided", "Undecided", "Declined"]
  })
}

test "each card has its idea's price and pick, as well as what's committed, even on a phone"
    with test_tabs {
  play(() => {
    (mo, ann) = (manager(), joined("ann"))
    poll = priced_poll(mo, ann, 1_000, [("Bike rack", 800), ("Plants", 300), ("Hot desks", 0)])
    for voter in [ann, joined("bo"), joined("cy")] { voter.send(poll.ballot([2, 1, -1])) }
    poll.close(mo)

    tabs = [ann, mo].map(person => person.open_tab("/polls/{poll.id}"))
    for tab in tabs {
      expect tab.texts(css(".decided h3")) == ["Bike rack", "Plants", "Hot desks"]
      expect tab.texts(css(".decided .price-and-pick"))
        == ["Price 800 Picked", "Price 300 Doesn't fit", "Price 0 Not backed"]
    }

    poll.decide(mo, 0, going_ahead(750))
    for tab in tabs {
      expect shows(tab, "750 committed")
      tab.resize(320, 800)
      expect tab.texts(css(".decided:first-child p"))
        == ["Price 800 Picked", "Going ahead 750 committed"]
      expect not tab.overflows_horizontally(css(".decisions"))
    }
  })
}

test "with no budget, the cards have no price or pick" with test_tabs {
  play(() => {
    mo = manager()
    tab = joined("ann").open_tab("/polls/{closed_poll(mo).id}")
    expect tab.texts(css(".decided"))
      == ["1 Quiet room Undecided", "1 Dog day Undecided", "1 Plants Undecided"]
  })
}
