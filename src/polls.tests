import test_tabs { css }
import server/scenarios { anonymous }
import ./main { play }
import ./office { each_invisible_text, joined, manager, new_poll, open_poll, outline, shows }

with scenarios

test "a manager starts a poll, and everyone sees it" with test_tabs {
  play(() => {
    (mo, ann) = (manager().open_tab("/"), joined("ann").open_tab("/"))
    expect ann.is_visible("There are no polls yet.")
    mo.click("New poll")
    mo.type("Question", "What next?")
    mo.type("Credits for each person", "0")
    mo.click("Start collecting ideas")
    expect mo.is_visible("Choose from 1 to 1,000 credits.")

    mo.type("Credits for each person", "35")
    expect mo.is_visible("That buys at most 5 votes on one idea.")
    mo.click("Start collecting ideas")
    expect scenarios.becomes_true(5s, () => ann.texts(css("li h3")) == ["What next?"])
  })
}

test "the list starts with the polls that are waiting for this person's vote" with test_tabs {
  play(() => {
    (mo, ann) = (manager(), joined("ann"))
    waiting = open_poll(mo, allowance: 9, titles: ["Dog day", "Plants"], question: "Waiting")
    mo.send(waiting.ballot([1]))
    _ = new_poll(mo, question: "Older")
    ann.send(open_poll(mo, question: "Voted").ballot([1]))
    _ = new_poll(mo, question: "Newer")
    open_poll(mo, question: "Over").close(mo)

    tab = ann.open_tab("/")
    expect tab.is_visible("1 poll is waiting for your vote.")
    expect tab.texts(css(".poll h3")) == ["Waiting", "Voted", "Newer", "Older", "Over"]
    expect tab.texts(css(".poll .button")) == [
      "Cast your votes", "Review your ballot", "Suggest an idea", "Suggest an idea",
      "See the results",
    ]
    expect tab.texts(css(".poll:first-child .facts li"))[2..]
      == ["2 ideas", "9 credits each", "1 ballot", "2 still to vote"]
    expect tab.texts(css("aside li small")) == ["1 credit", "4 credits", "9 credits", "16 credits"]
  })
}

test "a manager edits a poll, and then deletes it" with test_tabs {
  play(() => {
    mo = manager()
    id = new_poll(mo)
    (tab, ann) = (mo.open_tab("/polls/{id}"), joined("ann").open_tab("/polls/{id}"))
    tab.click("Manage")
    tab.click("Edit poll")
    tab.type("Credits for each person", "49")
    tab.click("Save")
    expect shows(ann, "49 credits each")

    tab.click("Manage")
    tab.click("Delete poll")
    tab.click("Delete")
    expect tab.address() == "/" and shows(ann, "It may have been deleted.")
  })
}

test "a manager gives a poll a budget, which everyone sees, and then removes it" with test_tabs {
  play(() => {
    (mo, ann) = (manager().open_tab("/new-poll"), joined("ann").open_tab("/"))
    mo.type("Question", "What next?")
    for wrong in ["0", "10000001"] {
      mo.type("Budget (optional)", wrong)
      mo.click("Start collecting ideas")
      expect mo.is_visible("Choose a budget from 1 to 10,000,000.")
    }

    mo.type("Budget (optional)", "10000000")
    mo.click("Start collecting ideas")
    expect shows(ann, "Budget 10,000,000")

    mo.click("Manage")
    mo.click("Edit poll")
    mo.type("Budget (optional)", "")
    expect mo.is_visible("Removing the budget removes all prices.")
    mo.click("Save")
    expect scenarios.becomes_true(10s, () => not ann.screen().contains("Budget"))
  })
}

test "an invisible question is refused as blank" with test_tabs {
  play(() => {
    (mo, question) = (manager(), each_invisible_text())
    tab = mo.open_tab("/new-poll")
    tab.type("Question", question)
    tab.click("Start collecting ideas")
    expect tab.is_visible("Enter from 1 to 80 characters.")
    expect tab.attribute("Question", "aria-invalid") == "true"

    poll = outline(mo, new_poll(mo, question: "What next?\u{200e}"))
    expect mo.send(Server.polls.update(poll.id, Edit.of(poll.terms, Terms { question }))) fails e
      and e.message == "Enter from 1 to 80 characters."
  })
}

test "a poll isn't edited or deleted from a screen that's out of date" {
  play(() => {
    mo = manager()
    seen = outline(mo, new_poll(mo))
    _ = mo.send(Server.polls.update(seen.id, Edit.of(seen.terms, Terms { question: "First" })))
    late = Edit.of(seen.terms, Terms { question: "Second" })
    expect mo.send(Server.polls.update(seen.id, late)) fails e and e.code == "changed_elsewhere"
    expect mo.send(Server.polls.delete(Seen.of(seen))) fails e and e.code == "changed_elsewhere"
    expect outline(mo, seen.id).terms.question == "First"
  })
}

test "an employee can't start, edit or delete a poll, and a stranger can't see one" with test_tabs {
  play(() => {
    ann = joined("ann")
    poll = outline(ann, new_poll(manager()))
    expect not ann.open_tab("/").is_visible("New poll")
    expect ann.open_tab("/new-poll").is_visible("Only a manager can start a poll.")
    expect not ann.open_tab("/polls/{poll.id}").is_visible("Manage")

    change = Edit.of(poll.terms, Terms { question: "Mine" })
    expect ann.send(Server.polls.create(poll.terms)) fails e and e.kind is :forbidden
    expect ann.send(Server.polls.update(poll.id, change)) fails e and e.kind is :forbidden
    expect ann.send(Server.polls.delete(Seen.of(poll))) fails e and e.kind is :forbidden
    expect anonymous().send(Server.polls.list()) fails e and e.kind is :signed_out
    expect anonymous().send(Server.polls.one(poll.id)) fails e and e.kind is :signed_out
  })
}
