import tasks
import test_tabs { BrowserTab, css }
import server/scenarios { Call }
import ./main { play }
import ./office {
  each_invisible_text, joined, manager, new_poll, open_poll, price_at, proposal, set_budget, shows,
  signed_in, suggest, suggestion, suggestions, today_at,
}
import ./polls
import ./rows { Terms }
import ./voting

with scenarios

test "only its author or a manager can edit or remove an idea, and the list says so" {
  play(() => {
    (mo, ann, bo) = (manager(), joined("ann"), joined("bo"))
    for (person, is_allowed) in [(copy ann, true), (copy mo, true), (bo, false)] {
      poll_id = new_poll(mo)
      id = suggest(ann, poll_id, "Dog day")
      listed = copy person.send(Server.ideas.list(poll_id))[0]
      expect listed.may_change == is_allowed

      change = Edit.of(listed.idea.wording, Wording { title: "Dog Day" })
      expect (person.send(Server.ideas.update(poll_id, id, change)) fails _) != is_allowed
      expect person.send(Server.ideas.list(poll_id))[0].author == "ann"

      removal = Server.ideas.remove(poll_id, Seen.of(suggestions(person, poll_id)[0]))
      expect (person.send(removal) fails _) != is_allowed
      expect suggestions(person, poll_id).is_empty() == is_allowed
    }
  })
}

const taken = "That idea has already been suggested."
const blank = "Enter from 1 to 80 characters."

const retype =
  "This title has a hidden character that can change its direction. Retype it, without pasting."

// Expects that a poll with an idea called `beside` won't take this title, as a suggestion or by an
// edit.
fn expect_refused(title: Str, reason: Str, beside: Str = "Dog day") {
  mo = manager()
  poll_id = new_poll(mo)
  (_, id) = (suggest(mo, poll_id, beside), suggest(mo, poll_id, "Gym"))
  expect suggest(mo, poll_id, title) fails e and e.message == reason
  change = Edit.of(Wording { title: "Gym" }, Wording { title })
  expect mo.send(Server.ideas.update(poll_id, id, change)) fails e and e.message == reason
}

test "an idea can't be on the list twice, even by an edit" {
  play(() => expect_refused(each(" CAFÉ ", "café"), taken, beside: "Café"))
}

test "an idea can be in two polls" {
  play(() => {
    mo = manager()
    for poll_id in [new_poll(mo), new_poll(mo)] { expect suggest(mo, poll_id, "Café") succeeds }
  })
}

test "an extra space or an invisible character doesn't make a title new" {
  play(() => expect_refused(each("Dog  day", "Dog\u{a0}day", "Dog day\u{200b}"), taken))
}

test "an invisible title is refused as blank, though one that's partly invisible isn't" {
  play(() => expect_refused(each_invisible_text(), blank, beside: "Dog day\u{200e}"))
}

test "the placeholder for a picture, and an annotation's marks, are invisible too" {
  (title, reason) =
    each(("Dog day\u{fffc}", taken), ("Dog\u{fff9} day", taken), ("\u{fffc}", blank))
  play(() => expect_refused(title, reason))
}

test "a title that sets its own direction has to be retyped" {
  title = each("\u{202e}yad goD", "\u{2067}Plants", "Dog day\u{202c}", "\u{202e}")
  play(() => expect_refused(title, retype))
}

test "a title may be in Hebrew, or have joined emoji" {
  play(() => {
    (mo, title) = (manager(), each("חדר שקט", "👩\u{200d}💻 desks"))
    poll_id = new_poll(mo)
    expect suggestion(mo, poll_id, suggest(mo, poll_id, title)).wording.title == title
  })
}

test "an idea isn't edited or removed from a screen that's out of date" {
  play(() => {
    (mo, ann) = (manager(), joined("ann"))
    poll_id = new_poll(mo)
    id = suggest(ann, poll_id, "Dog day")
    seen = copy suggestions(mo, poll_id)[0]
    _ = ann.send(Server.ideas.update(poll_id, id, Edit.of(seen.wording, Wording { title: "Cats" })))

    late = Edit.of(seen.wording, Wording { title: "Dogs" })
    expect mo.send(Server.ideas.update(poll_id, id, late)) fails e and e.code == "changed_elsewhere"
    expect mo.send(Server.ideas.remove(poll_id, Seen.of(seen))) fails e
      and e.code == "changed_elsewhere"
  })
}

test "of three people who race for a poll's last place, one gets it" {
  play(() => {
    mo = manager()
    poll_id = new_poll(mo)
    for number in 1..=39 { _ = suggest(mo, poll_id, "Idea {number}") }
    people = ["ann", "bo", "cy"].map(name => joined(name))
    replies = tasks.map_index(people.size, i => {
      people[i].post_call(Server.ideas.add(poll_id, Wording { title: "Last {i}" }))
    })

    expect replies.count(reply => reply.contains("This poll is full")) == 2
    expect suggestions(mo, poll_id).size == 40
  })
}

test "a full poll says so whatever is wrong with a title, and its ideas can still be edited" {
  play(() => {
    (ann, poll_id) = (joined("ann"), new_poll(manager()))
    _ = suggest(ann, poll_id, "Dog day")
    ids = List.filled_by(39, i => suggest(ann, poll_id, "Idea {i}"))
    for title in ["Dog day", "\u{200e}", "\u{202e}X"] {
      expect suggest(ann, poll_id, title) fails e
        and e.message == "This poll is full, with 40 ideas. A manager can remove some."
    }

    change = Edit.of(Wording { title: "Idea 37" }, Wording { title: "IDEA 37" })
    _ = ann.send(Server.ideas.update(poll_id, ids[37], change))
    expect suggestion(ann, poll_id, ids[37]).wording.title == "IDEA 37"
  })
}

test "once voting opens, the server no longer sends an idea's author" {
  play(() => {
    author = joined("zebedee", :manager)
    poll = open_poll(author)
    if each(true, false) { poll.close(author) }
    reply = joined("ann").post_call(Server.ideas.list(poll.id))
    expect reply.contains("Dog day") and not reply.contains("zebedee")
  })
}

// ## Prices

test "only a manager prices an idea, and the price stays until an employee rewords it" {
  play(() => {
    (mo, ann, bo) = (manager(), joined("ann"), joined("bo"))
    poll_id = new_poll(mo, budget: 5_000)
    id = suggest(ann, poll_id, "Plants")
    expect price_at(ann, poll_id, id, 200) fails e and e.kind is :forbidden
    price_at(mo, poll_id, id, 200)
    listed = copy bo.send(Server.ideas.list(poll_id))[0]
    expect listed.idea.price == 200 and listed.author == "ann" and listed.editor is none

    (plain, described) = (listed.idea.wording, Wording { title: "Plants", description: "Ferns" })
    _ = ann.send(Server.ideas.update(poll_id, id, Edit.of(plain, plain)))
    expect suggestion(bo, poll_id, id).price == 200
    _ = mo.send(Server.ideas.update(poll_id, id, Edit.of(plain, described)))
    expect suggestion(bo, poll_id, id).price == 200

    reworded = each(
      Wording { ..described, title: "Roof garden" },
      Wording { ..described, description: "Oaks" },
    )
    _ = ann.send(Server.ideas.update(poll_id, id, Edit.of(described, reworded)))
    expect suggestion(bo, poll_id, id).price is none
  })
}

test "a price or a budget that's out of range is refused, and so is a price with no budget" {
  play(() => {
    mo = manager()
    (poll_id, unbudgeted) = (new_poll(mo, budget: 5_000), new_poll(mo))
    seen = Seen.of(suggestion(mo, poll_id, suggest(mo, poll_id, "Plants")))
    pricing = mo.new_call(Server.ideas.set_price(poll_id, seen, 10_000_000))
    for wrong in ["-1", "1.5", "10000001"] { expect status_with(pricing, wrong) == 400 }
    expect status_with(pricing, "0") == 200

    creating = mo.new_call(Server.polls.create(Terms { question: "Why?", budget: 10_000_000 }))
    for wrong in ["0", "1.5", "10000001"] { expect status_with(creating, wrong) == 400 }
    expect status_with(creating, "1") == 200

    expect price_at(mo, unbudgeted, suggest(mo, unbudgeted, "Plants"), 200) fails e
      and e.message == "This poll has no budget, so its ideas have no prices."
  })
}

// Sends a number that the call's types may not hold, in place of its 10,000,000.
fn status_with(call: Call, number: Str) -> Int {
  Call { ..call, body: call.body.replace(":10000000", ":{number}") }.send().status()
}

test "a price isn't put on words that the manager hasn't seen" {
  play(() => {
    (mo, ann) = (manager(), joined("ann"))
    poll_id = new_poll(mo, budget: 5_000)
    seen = suggestion(mo, poll_id, suggest(ann, poll_id, "Plants"))
    change = Edit.of(seen.wording, Wording { title: "Roof garden" })
    _ = ann.send(Server.ideas.update(poll_id, seen.id, change))
    expect mo.send(Server.ideas.set_price(poll_id, Seen.of(seen), 200)) fails e
      and e.code == "changed_elsewhere"
  })
}

test "removing a budget removes that poll's prices, and lowering it removes none" {
  play(() => {
    (mo, ann) = (manager(), joined("ann"))
    (poll_id, other) = (new_poll(mo, budget: 5_000), new_poll(mo, budget: 5_000))
    for id in [poll_id, other] {
      for title in ["Plants", "Gym"] { price_at(mo, id, suggest(ann, id, title), 200) }
    }

    set_budget(mo, poll_id, 100)
    expect suggestions(ann, poll_id).count(it => it.price == 200) == 2
    set_budget(mo, poll_id, none)
    set_budget(mo, poll_id, 5_000)
    expect suggestions(ann, poll_id).count(it => it.price is none) == 2
    expect suggestions(ann, other).count(it => it.price == 200) == 2
  })
}

// ## Through the page

fn suggest_by_form(tab: BrowserTab, title: Str, description: Str) {
  tab.type("Idea", title)
  tab.type("Details (optional)", description)
  tab.click("Add idea")
}

test "a poll lists its own ideas, oldest first, as people suggest them" with test_tabs {
  play(() => {
    mo = manager()
    poll_id = new_poll(mo)
    _ = suggest(mo, new_poll(mo), "Another poll's")
    tab = joined("ann").open_tab("/polls/{poll_id}")
    expect tab.is_visible("0 ideas so far")
    suggest_by_form(tab, "Quiet room", "No calls.")
    expect tab.value("Idea") == ""

    _ = suggest(mo, poll_id, "Dog day")
    expect shows(tab, "2 ideas so far") and tab.is_visible("No calls.")
    expect tab.texts(css(".idea h3")) == ["Quiet room", "Dog day"]
    expect tab.texts(css(".idea small")) == ["Suggested by ann", "Suggested by mo"]
    expect not tab.is_visible("Edit Dog day") and not tab.is_visible("Remove Dog day")

    tab.type("Idea", "dog day")
    tab.click("Add idea")
    expect tab.is_visible(taken) and tab.value("Idea") == "dog day"
  })
}

test "a title takes 80 characters and its details 500, however many bytes those are"
    with test_tabs {
  play(() => {
    (ann, poll_id) = (joined("ann"), new_poll(manager()))
    _ = suggest(ann, poll_id, "Dog day")
    tab = ann.open_tab("/polls/{poll_id}")
    longest = Wording { title: "🪴".repeat(80), description: "é".repeat(500) }
    suggest_by_form(tab, longest.title, longest.description)
    suggest_by_form(tab, "🪴".repeat(81), "")
    expect tab.is_visible("Enter from 1 to 80 characters.")
    suggest_by_form(tab, "Plants", "é".repeat(501))
    expect tab.is_visible("Keep this to 500 characters.")
    expect suggestions(ann, poll_id).map(it => it.wording)
      == [Wording { title: "Dog day" }, longest]
  })
}

test "an idea's author isn't named on the ballot, or in the results" with test_tabs {
  play(() => {
    author = joined("zebedee", :manager)
    poll = open_poll(author)
    tab = joined("ann").open_tab("/polls/{poll.id}")
    expect tab.is_visible("Vote for Dog day") and not tab.screen().contains("zebedee")
    poll.close(author)
    expect shows(tab, "The ranking") and not tab.screen().contains("zebedee")
  })
}

test "an employee edits their idea, and then removes it" with test_tabs {
  play(() => {
    (ann, poll_id) = (joined("ann"), new_poll(manager()))
    _ = suggest(ann, poll_id, "Dog day")
    tab = ann.open_tab("/polls/{poll_id}")
    tab.click("Edit Dog day")
    tab.type(css("dialog input"), "Cat day")
    tab.click("Save")
    tab.click("Remove Cat day")
    tab.click("Remove")
    expect tab.is_visible("0 ideas so far")
  })
}

fn edit_by_form(tab: BrowserTab, title: Str? = none, description: Str? = none) {
  tab.reload()
  tab.click(css("[aria-label^='Edit ']"))
  if title is some(text) { tab.type(css("dialog input"), text) }
  if description is some(text) { tab.type(css("dialog textarea"), text) }
  tab.click("Save")
  expect not tab.is_visible("Edit the idea")
}

fn byline(tab: BrowserTab) -> Text {
  scenarios.wait(10s)  // Someone else's change may be on its way.
  tab.texts(css(".idea small")).join("|")
}

test "an idea says who else last changed it, until voting opens" with test_tabs {
  play(() => {
    (mo, ann, bo) = (manager(), joined("ann"), joined("bo"))
    poll_id = new_poll(mo)
    _ = suggest(ann, poll_id, "Quiet room")
    tabs = [mo, ann, bo].map(person => person.open_tab("/polls/{poll_id}"))
    (mos, anns, bos) = (tabs[0], tabs[1], tabs[2])
    edit_by_form(mos)
    expect byline(bos) == "Suggested by ann"
    edit_by_form(mos, description: "No more home working")
    expect byline(bos) == "Suggested by ann, edited by mo"
    edit_by_form(anns)
    expect byline(bos) == "Suggested by ann, edited by mo"
    edit_by_form(anns, title: "Silent room")
    expect byline(bos) == "Suggested by ann"
    edit_by_form(mos, title: "No more home working")
    expect byline(bos) == "Suggested by ann, edited by mo"

    _ = suggest(bo, poll_id, "Dog day")
    mo.send(Server.voting.open(proposal(mo, poll_id), today_at(12)))
    for person in [mo, ann, bo] {
      reply = person.post_call(Server.ideas.list(poll_id))
      expect reply.contains("Dog day")
        and not reply.contains(`"ann"`)
        and not reply.contains(`"mo"`)
    }
  })
}

test "a manager who takes another's change leaves the idea with that editor, and its price"
    with test_tabs {
  play(() => {
    mo = joined("mo", :manager, name: "Mo")
    poll_id = new_poll(mo, budget: 5_000)
    price_at(mo, poll_id, suggest(mo, poll_id, "Plants"), 200)
    (mos, admins) =
      (mo.open_tab("/polls/{poll_id}"), signed_in("admin").open_tab("/polls/{poll_id}"))
    for (tab, details) in [(mos, "Ferns"), (admins, "Cacti")] {
      tab.click("Edit Plants")
      tab.type(css("dialog textarea"), details)
    }

    admins.click("Save")
    mos.click("Save")
    expect shows(mos, "This changed to “Cacti” while you were editing.")
    mos.click("Use theirs")
    mos.click("Save")
    expect not mos.is_visible("Edit the idea") and mos.texts(css(".idea .description")) == ["Cacti"]
    expect byline(mos) == "Suggested by Mo, edited by Admin"
    expect mos.texts(css(".price-tag")) == ["Price 200"]
  })
}

test "everyone sees the price that a manager sets, until the idea's author rewords it"
    with test_tabs {
  play(() => {
    (mo, ann) = (manager(), joined("ann"))
    poll_id = new_poll(mo, budget: 5_000)
    _ = suggest(ann, poll_id, "Plants")
    (mos, anns) = (mo.open_tab("/polls/{poll_id}"), ann.open_tab("/polls/{poll_id}"))
    expect shows(anns, "Budget 5,000") and shows(anns, "No price yet")
    expect not anns.is_visible("Set price of Plants")
    for (typed, tag) in [
      ("5001", "Price 5,001, over the budget"),
      ("", "No price yet"),
      ("200", "Price 200"),
    ] {
      mos.click("Set price of Plants")
      mos.type("Price", typed)
      mos.click("Save")
      expect byline(anns) == "Suggested by ann" and anns.texts(css(".price-tag")) == [tag]
    }

    anns.click("Edit Plants")
    expect shows(anns, "a manager will have to price it again")
    edit_by_form(anns, title: "Roof garden")
    expect shows(mos, "No price yet")
  })
}

test "a manager is stopped by a wrong price, and once if the idea is reworded meanwhile"
    with test_tabs {
  play(() => {
    (mo, ann) = (manager(), joined("ann"))
    poll_id = new_poll(mo, budget: 5_000)
    id = suggest(ann, poll_id, "Plants")
    tab = mo.open_tab("/polls/{poll_id}")
    tab.click("Set price of Plants")
    for wrong in ["-1", "1.5", "10000001"] {
      tab.type("Price", wrong)
      tab.click("Save")
      expect tab.attribute("Price", "aria-invalid") == "true"
    }

    tab.type("Price", "200")
    edit_by_form(ann.open_tab("/polls/{poll_id}"), title: "Roof garden")
    expect shows(tab, "Price “Roof garden”")
    tab.click("Save")
    expect shows(tab, "changed") and suggestion(mo, poll_id, id).price is none
    tab.click("Save")
    expect suggestion(mo, poll_id, id).price == 200
  })
}

test "an idea is added once, whatever the network does" with test_tabs {
  play(() => {
    mo = manager()
    tab = mo.open_tab("/polls/{new_poll(mo)}")
    tab.type("Idea", "Dog day")
    tab.set_network(each(:lost_request(1), :lost_reply(1), :repeat(5s)))
    tab.click("Add idea")
    scenarios.wait(45s)
    expect tab.texts(css(".idea h3")) == ["Dog day"] and tab.value("Idea") == ""
  })
}
