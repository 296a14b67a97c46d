// How many people are still to vote.
import tasks
import test_tabs { BrowserTab, css }
import server/scenarios { TestClient, anonymous, checkpoint, kill, start, wait }
import ./main { play }
import ./office {
  OpenPoll, id_of, joined, mailed_code, manager, new_poll, open_poll, proposal, shows, signed_in,
  suggest, today_at,
}
import ./reset
import ./voting
import ./people

with scenarios, test_tabs

// Six people can vote: these four, the admin, and Di, who hasn't accepted. Ed has left.
data Office { mo: TestClient, ann: TestClient, bo: TestClient, cy: TestClient, code_for_di: Text }

fn Office.new() -> Office {
  (mo, since) = (manager(), checkpoint())
  _ = joined("ed")
  mo.send(Server.people.set_disabled(id_of(mo, "ed"), true))
  invite(mo, "di")
  code_for_di = mailed_code("di@example.com", since)
  Office { mo, ann: joined("ann"), bo: joined("bo"), cy: joined("cy"), code_for_di }
}

fn invite(mo: TestClient, name: Str) {
  mo.send(Server.people.invite(name, "{name}@example.com", :employee))
}

// Gives what the screen says of each poll's ballots, and of who is still to vote.
fn turnout_on(tab: BrowserTab) -> List<Text> {
  wait(3s)  // Someone else's change may be on its way.
  tab.texts(css(".facts li")).filter(fact => fact.contains("ballot") or fact.contains("to vote"))
}

// Chooses "Close now", and gives what's said under the question.
fn ask_to_close(tab: BrowserTab) -> Text {
  wait(3s)
  tab.click("Manage")
  tab.click("Close now")
  tab.texts(css("dialog p")).join(" ")
}

test "everyone sees how many are still to vote, from the opening and without a reload" {
  play(() => {
    Office { mo, ann, bo, cy, .. } = Office()
    id = new_poll(mo, allowance: 100)
    poll = OpenPoll { id, idea_ids: ["Dog day", "Plants"].map(title => suggest(mo, id, title)) }
    tabs = [bo.open_tab("/polls/{id}"), mo.open_tab("/"), cy.open_tab("/")]
    for tab in tabs { expect turnout_on(tab).is_empty() }

    mo.send(Server.voting.open(proposal(mo, id), today_at(12)))
    for tab in tabs { expect turnout_on(tab) == ["0 ballots", "6 still to vote"] }
    ann.send(poll.ballot([3, -2]))
    for tab in tabs { expect turnout_on(tab) == ["1 ballot", "5 still to vote"] }

    expect anonymous().send(Server.people.voter_count()) fails e and e.kind is :signed_out
    for path in [Text("/"), "/polls/{id}"] {
      tab = anonymous().open_tab(path)
      expect tab.is_visible("Password") and turnout_on(tab).is_empty()
    }
  })
}

test "a blank ballot leaves one fewer to vote, but a changed or a refused one doesn't" {
  play(() => {
    Office { mo, ann, bo, .. } = Office()
    poll = open_poll(mo, allowance: 100)
    tab = bo.open_tab("/polls/{poll.id}")
    ann.send(poll.ballot([3, -2]))
    ann.send(poll.ballot([1, 4], replacing: 1))
    expect turnout_on(tab) == ["1 ballot", "5 still to vote"]
    expect bo.send(poll.ballot([11])) fails e and e.message.contains("costs 121 credits")
    expect turnout_on(tab) == ["1 ballot", "5 still to vote"]
    bo.send(poll.ballot([]))
    expect turnout_on(tab) == ["2 ballots", "4 still to vote"]
  })
}

test "someone who saves a blank ballot is shown as having voted, with all their credits left" {
  play(() => {
    (poll, ann) = (open_poll(manager(), allowance: 100), joined("ann"))
    tab = ann.open_tab("/polls/{poll.id}")
    tab.click("Save a blank ballot")
    expect turnout_on(tab) == ["1 ballot", "2 still to vote"] and shows(tab, "Saved Mar 1, 2027")
    expect tab.is_visible("100 of 100 credits left") and tab.is_disabled("Save a blank ballot")
    tab.click("Polls")
    expect tab.is_visible("Review your ballot") and tab.is_visible("You voted")
  })
}

test "the number still to vote follows invitations, and not roles or who has accepted" {
  play(() => {
    Office { mo, ann, bo, code_for_di, .. } = Office()
    poll = open_poll(mo, allowance: 100)
    for voter in [ann, bo] { voter.send(poll.ballot([1])) }
    tab = ann.open_tab(each(Text("/"), "/polls/{poll.id}"))
    for _ in 0..2 {
      invite(mo, "flo")
      expect turnout_on(tab) == ["2 ballots", "5 still to vote"]
    }

    mo.send(Server.people.withdraw(id_of(mo, "flo")))
    expect turnout_on(tab) == ["2 ballots", "4 still to vote"]
    anonymous().send(Server.reset.set_password(code_for_di, "a-password"))
    signed_in("admin").send(Server.people.set_role(id_of(mo, "cy"), :manager))
    expect turnout_on(tab) == ["2 ballots", "4 still to vote"]
    signed_in("di").send(poll.ballot([2]))
    expect turnout_on(tab) == ["3 ballots", "3 still to vote"]
  })
}

test "each open poll has its own number, even after a restart, and a closed one has none" {
  play(() => {
    Office { mo, ann, bo, cy, .. } = Office()
    first = open_poll(mo, allowance: 100)
    for voter in [mo, ann, bo] { voter.send(first.ballot([1])) }
    cy.send(open_poll(mo, allowance: 100).ballot([1]))
    list = signed_in("admin").open_tab("/")
    both: List<Text> = ["1 ballot", "5 still to vote", "3 ballots", "3 still to vote"]
    expect turnout_on(list) == both
    kill()
    start([])
    list.reload()
    expect turnout_on(list) == both

    tab = mo.open_tab("/polls/{first.id}")
    expect ask_to_close(tab).starts_with("3 people have yet to vote. ")
    tab.click("Close voting")
    expect turnout_on(tab) == ["3 ballots"] and tab.is_visible("The ranking")
    expect turnout_on(list) == ["1 ballot", "5 still to vote", "3 ballots"]
  })
}

test "with nobody still to vote, the poll stays open and takes changed and new ballots" {
  play(() => {
    (mo, ann) = (manager(), joined("ann"))
    poll = open_poll(mo)
    for voter in [signed_in("admin"), mo, ann] { voter.send(poll.ballot([1])) }
    tab = ann.open_tab("/polls/{poll.id}")
    wait(10m)
    expect turnout_on(tab) == ["3 ballots", "0 still to vote"] and tab.is_visible("Voting is open")
    tab.click("Vote for Plants")
    tab.click("Save ballot")
    expect poll.saved_votes(ann) == [1, 0, 1]
    joined("bo").send(poll.ballot([1]))
    expect turnout_on(tab) == ["4 ballots", "0 still to vote"]
  })
}

test "the question before closing counts whoever has yet to vote by then, unless that's nobody" {
  play(() => {
    Office { mo, ann, bo, cy, .. } = Office()
    poll = open_poll(mo)
    tab = mo.open_tab("/polls/{poll.id}")
    expect ask_to_close(tab).starts_with("6 people have yet to vote. ")
    tab.click("Cancel")

    warning = "Everyone will see the results, and voting can't be reopened."
    for voter in [signed_in("admin"), mo, ann, bo, cy] { voter.send(poll.ballot([1])) }
    expect ask_to_close(tab) == "1 person has yet to vote. {warning}"
    tab.click("Cancel")

    mo.send(Server.people.withdraw(id_of(mo, "di")))
    expect ask_to_close(tab) == warning
  })
}

test "people who vote and are invited at the same moment are each counted once" {
  play(() => {
    Office { mo, ann, bo, cy, .. } = Office()
    poll = open_poll(mo)
    tabs = [mo.open_tab("/"), ann.open_tab("/polls/{poll.id}")]
    requests = [ann, ann, bo, cy].map(voter => voter.new_call(poll.ballot([1])))
      + [mo.new_call(Server.people.invite("flo", "flo@example.com", :employee))]
    _ = tasks.map_index(requests.size, i => requests[i].send())
    for tab in tabs { expect turnout_on(tab) == ["3 ballots", "4 still to vote"] }
  })
}

// ## Disabled accounts

test "disabling someone and enabling them again doesn't show whether they had voted" {
  play(() => {
    Office { mo, ann, bo, cy, .. } = Office()
    poll = open_poll(mo)
    for voter in [mo, bo, [ann, cy][each(0, 1)]] { voter.send(poll.ballot([1])) }
    (mos, bos) = (mo.open_tab("/polls/{poll.id}"), bo.open_tab("/"))
    for (is_disabled, count) in [(true, 2), (false, 3)] {
      mo.send(Server.people.set_disabled(id_of(mo, "ann"), is_disabled))
      for tab in [mos, bos] {
        expect turnout_on(tab) == ["3 ballots", "{count} still to vote"]
      }

      expect ask_to_close(mos).starts_with("{count} people have yet to vote. ")
      mos.click("Cancel")
    }
  })
}

test "with more ballots than accounts that can vote, it shows zero, and every ballot counts" {
  play(() => {
    mo = manager()
    poll = open_poll(mo)
    for name in ["ann", "bo", "cy"] {
      joined(name).send(poll.ballot([2]))
      mo.send(Server.people.set_disabled(id_of(mo, name), true))
    }

    tab = mo.open_tab("/polls/{poll.id}")
    expect turnout_on(tab) == ["3 ballots", "0 still to vote"]
    tab.click("Vote for Quiet room")
    tab.click("Save ballot")
    expect turnout_on(tab) == ["4 ballots", "0 still to vote"]
    expect ask_to_close(tab).starts_with("Everyone will see the results")
    tab.click("Close voting")
    expect shows(tab, "“Quiet room” comes first, at +7")
  })
}
