import test_tabs { css }
import server/scenarios { anonymous }
import ./account { joined, signed_in }
import ./main { play }

with scenarios

test "a manager starts a poll, and everyone sees it" with test_tabs {
  play(() => {
    (manager, ann) = (signed_in("admin").open_tab("/"), joined("ann").open_tab("/"))
    expect ann.is_visible("There are no polls yet.")
    manager.click("New poll")
    manager.type("Question", "What next?")
    manager.type("Credits for each person", "0")
    manager.click("Start collecting ideas")
    expect manager.is_visible("Choose from 1 to 1,000 credits.")

    manager.type("Credits for each person", "35")
    expect manager.is_visible("That buys at most 5 votes on one idea.")
    manager.click("Start collecting ideas")
    expect scenarios.becomes_true(5s, () => ann.texts(css("li h3")) == ["What next?"])
  })
}

test "an employee can't start a poll, and a stranger can't see any" with test_tabs {
  play(() => {
    ann = joined("ann")
    expect not ann.open_tab("/").is_visible("New poll")
    expect ann.send(Server.polls.create(Terms { question: "Mine" })) fails e
      and e.kind is :forbidden
    expect anonymous().send(Server.polls.list()) fails e and e.kind is :signed_out
  })
}
