import tasks
import test_tabs { BrowserTab, css }
import server/scenarios { TestClient, anonymous, kill, move_clock, start, wait }
import ./main { play }
import ./office { OpenPoll, joined, manager, new_poll, open_poll, outline, shows, suggest }
import ./polls

with scenarios

fn ballot_count(person: TestClient, poll: OpenPoll) -> Int {
  person.send(Server.polls.one(poll.id)).ballot_count
}

test "a ballot may spend the whole allowance, and not one credit more" {
  play(() => {
    (poll, ann) = (open_poll(manager(), allowance: 25), joined("ann"))
    ann.send(poll.ballot([3, -4, 0]))
    expect ann.send(poll.ballot([3, -4, each(1, -1)], replacing: 1)) fails e
      and e.message == "That ballot costs 26 credits, and you only have 25."
    expect poll.saved_votes(ann) == [3, -4, 0]
  })
}

test "the largest allowance can be spread over a full poll, or spent nearly all on one idea" {
  play(() => {
    (mo, titles) = (manager(), List.filled_by(40, i => "Idea {i}"))
    poll = open_poll(mo, allowance: 1_000, titles: titles.map(title => title[..]))
    spread = List.filled_by(40, i => if i % 2 == 0 { 5 } else { -5 })
    mo.send(poll.ballot(spread))
    expect poll.saved_votes(mo) == spread
    mo.send(poll.ballot([-31, 6, 1, 1, 1], replacing: 1))
    expect poll.saved_votes(mo) == [-31, 6, 1, 1, 1] + List.filled(35, 0)
  })
}

test "saving replaces the whole earlier ballot, and leaves other polls alone" {
  play(() => {
    (mo, ann) = (manager(), joined("ann"))
    (poll, other) = (open_poll(mo), open_poll(mo))
    ann.send(other.ballot([1, 2, 5]))
    ann.send(poll.ballot([5, -2, 0]))
    ann.send(poll.ballot([0, 1, 5], replacing: 1))
    expect poll.saved_votes(ann) == [0, 1, 5] and other.saved_votes(ann) == [1, 2, 5]
    ann.send(poll.ballot([], replacing: 2))
    expect poll.saved_votes(ann) == [0, 0, 0] and ballot_count(mo, poll) == 1
  })
}

test "a ballot is refused before voting opens, and once it's over" {
  play(() => {
    mo = manager()
    id = new_poll(mo)
    early = OpenPoll { id, idea_ids: [suggest(mo, id, "Dog day")] }
    expect mo.send(early.ballot([1])) fails e and e.message == "Voting hasn't opened yet."

    poll = open_poll(mo)
    if each(true, false) { poll.close(mo) } else { move_clock(3h) }
    expect mo.send(poll.ballot([1])) fails e and e.message == "Voting has already closed."
  })
}

test "nobody gets extra votes by calling the server directly" {
  play(() => {
    (mo, mal) = (manager(), joined("mal"))
    poll = open_poll(mo)
    expect anonymous().send(poll.ballot([1])) fails e and e.kind is :signed_out
    expect mal.send(OpenPoll { ..open_poll(mo), id: poll.id }.ballot([1])) fails e
      and e.message.contains("isn't in this poll")

    // The square of 2^32 would wrap round to 0.
    dogs = poll.idea_ids[1]
    expect post_votes(mal, poll, "\"{dogs}\":4294967296").contains("No allowance buys")
    _ = post_votes(mal, poll, "\"{dogs}\":3,\"{dogs}\":3,\"{dogs}\":3")
    expect poll.saved_votes(mal) == [0, 0, 0]
    _ = post_votes(mal, poll, "\"{dogs}\":3")
    expect poll.saved_votes(mal) == [0, 3, 0]
  })
}

fn post_votes(person: TestClient, poll: OpenPoll, entries: Str) -> scenarios.Reply {
  body = "\{\"poll_id\":\"{poll.id}\",\"replacing\":0,\"votes\":\{{entries}\}\}"
  person.with_header("idempotency-key", "{entries.size}").post("/_calls/ballots/save", body)
}

test "of several saves at once, each person gets exactly one" {
  play(() => {
    (poll, ann, bo) = (open_poll(manager()), joined("ann"), joined("bo"))
    ballots = [[5, 0, 0], [0, 5, 0], [0, 0, 5]]
    replies = simulate(only: [], () => {
      tasks.map_index(6, i => (if i < 3 { ann } else { bo }).post_call(poll.ballot(ballots[i % 3])))
    })

    expect replies.count(reply => reply.status() == 200) == 2 and ballot_count(ann, poll) == 2
    winner = replies.find_where(reply => reply.status() == 200) else panic("two were saved")
    expect poll.saved_votes(ann) == ballots[winner]
  })
}

test "a ballot is saved once, even if the server crashes or its disk fails" {
  set_time_limit(2m)
  play(() => {
    (poll, ann) = (open_poll(manager()), joined("ann"))
    same_call = ann.with_header("idempotency-key", "first-ballot")
    _ = simulate(() => same_call.post_call(poll.ballot([2, -5, 1])))
    same_call.send(poll.ballot([2, -5, 1]))
    kill()
    start([])
    expect poll.saved_votes(ann) == [2, -5, 1]
    expect ann.send(Server.ballots.mine(poll.id)).revision == 1
  })
}

test "deleting a poll deletes its ballots, and no others" {
  play(() => {
    (mo, ann) = (manager(), joined("ann"))
    (poll, other) = (open_poll(mo), open_poll(mo))
    ann.send(poll.ballot([1, 2, 3]))
    ann.send(other.ballot([3, 2, 1]))
    mo.send(Server.polls.delete(Seen.of(outline(mo, poll.id))))
    expect poll.saved_votes(ann) == [0, 0, 0] and other.saved_votes(ann) == [3, 2, 1]
  })
}

// ## Through the page

fn press(tab: BrowserTab, button: Str, times: Int) {
  for _ in 0..times { tab.click(button) }
}

test "the ballot shows what each idea's votes cost, and what's left" with test_tabs {
  play(() => {
    (poll, ann) = (open_poll(manager(), allowance: 20), joined("ann"))
    tab = ann.open_tab("/polls/{poll.id}")
    expect tab.is_visible("20 of 20 credits left") and tab.is_visible("No ballot yet")
    press(tab, "Vote for Quiet room", 3)
    press(tab, "Vote against Dog day", 2)

    expect tab.texts(css("output")) == ["3 for", "2 against", "No votes"]
    expect tab.texts(css(".cost")) == ["9 credits", "4 credits", "0 credits"]
    expect tab.texts(css(".step small"))
      == ["frees 5", "costs 7", "costs 5", "frees 3", "costs 1", "costs 1"]
    expect tab.count(css("li:first-child .credit-square rect")) == 9
    expect tab.count(css(".credit-square rect")) == 13
    expect tab.is_visible("7 of 20 credits left") and tab.is_visible("Not saved yet")
    expect tab.texts(css(".spending span")) == ["9 spent for", "4 spent against"]
    expect ["i", ".for", ".against"].map(kind => tab.count(css(".tokens {kind}"))) == [20, 9, 4]
    expect poll.saved_votes(ann) == [0, 0, 0] and tab.is_visible("0 ballots")

    tab.click("Save ballot")
    expect poll.saved_votes(ann) == [3, -2, 0] and tab.is_visible("1 ballot")
    tab.reload()
    expect tab.texts(css("output")) == ["3 for", "2 against", "No votes"]
    expect shows(tab, "Saved Mar 1, 2027") and tab.is_disabled("Save ballot")
  })
}

test "a vote is offered just when it can be afforded, and changes can be undone" with test_tabs {
  play(() => {
    (poll, ann) = (open_poll(manager(), allowance: 20), joined("ann"))
    ann.send(poll.ballot([3, -2, 0]))
    tab = ann.open_tab("/polls/{poll.id}")
    tab.click("Vote for Quiet room")
    expect tab.is_visible("0 of 20 credits left")
    for button in ["for Quiet room", "against Dog day", "for Plants", "against Plants"] {
      expect tab.is_disabled("Vote {button}")
      tab.fire_event("Vote {button}", "click")
    }

    press(tab, "Vote for Dog day", 3)
    expect tab.texts(css("output")) == ["4 for", "1 for", "No votes"]
    tab.click("Polls")  // A test's tab declines to leave when it's asked.
    expect tab.address() == "/polls/{poll.id}"
    tab.click("Undo changes")
    expect tab.texts(css("output")) == ["3 for", "2 against", "No votes"]
  })
}

type Row = Int where 0 <= it <= 2
type Move = vote_for(Row) | vote_against(Row) | save | undo
type Moves = List<Move> where it.size <= 16
type SmallAllowance = Int where 1 <= it <= 20  // so that a few moves use it up

fn squares(counts: [Int]) -> Int { counts.sum(count => count * count) }

fn nudged(counts: [Int], row: Int, by: Int) -> List<Int> {
  List.filled_by(counts.size, i => if i == row { counts[i] + by } else { counts[i] })
}

fn button_for(row: Int, by: Int) -> Text {
  "Vote {if by > 0 { "for" } else { "against" }} {["Quiet room", "Dog day", "Plants"][row]}"
}

fn check_screen(tab: BrowserTab, counts: [Int], allowance: Int) {
  expect tab.texts(css(".balance strong")) == ["{allowance - squares(counts)}"]
  expect tab.texts(css(".cost")) == counts.map(it => (it * it).with_noun("credit", "credits"))
  expect tab.texts(css(".spending span")) == [
    "{squares(counts.filter(it => it > 0))} spent for",
    "{squares(counts.filter(it => it < 0))} spent against",
  ]

  var hints = List<Text>()
  for row in 0..3 {
    for by in [-1, 1] {
      cost = squares(nudged(counts, row, by))
      expect tab.is_disabled(button_for(row, by)) == (cost > allowance)
      extra = cost - squares(counts)
      hints.push(if extra > 0 { "costs {extra}" } else { "frees {-extra}" })
    }
  }

  expect tab.texts(css(".step small")) == hints
}

test "the ballot on the screen agrees with a plain list" (allowance: SmallAllowance, moves: Moves)
    with test_tabs {
  set_time_limit(5m)
  play(() => {
    mo = manager()
    poll = open_poll(mo, allowance)
    tab = mo.open_tab("/polls/{poll.id}")
    var counts: List<Int> = [0, 0, 0], saved: List<Int> = [0, 0, 0]
    for move in moves {
      match move {
        :vote_for(row) | :vote_against(row) => {
          by = if move is :vote_for(_) { 1 } else { -1 }
          tab.fire_event(button_for(row, by), "click")  // This presses one that's dimmed too.
          if squares(nudged(counts, row, by)) <= allowance { counts[row] += by }
        }
        :save => if counts != saved {
          tab.click(css(".buttons .primary"))
          saved = counts
        }
        :undo => if counts != saved {
          tab.click("Undo changes")
          counts = saved
        }
      }

      check_screen(tab, counts, allowance)
      expect tab.is_visible("Not saved yet") == (counts != saved)
    }

    expect poll.saved_votes(mo) == saved
  })
}

test "the largest allowance offers a 31st vote, and no 32nd" with test_tabs {
  play(() => {
    (mo, by) = (manager(), each(1, -1))
    poll = open_poll(mo, allowance: 1_000)
    mo.send(poll.ballot([30 * by]))
    tab = mo.open_tab("/polls/{poll.id}")
    tab.click(button_for(0, by))
    tab.fire_event(button_for(0, by), "click")
    expect tab.is_disabled(button_for(0, by)) and tab.texts(css(".balance strong")) == ["39"]
    tab.click("Save ballot")
    expect poll.saved_votes(mo) == [31 * by, 0, 0]
  })
}

test "a ballot is saved once, whatever the network does" with test_tabs {
  play(() => {
    (poll, ann) = (open_poll(manager()), joined("ann"))
    tab = ann.open_tab("/polls/{poll.id}")
    tab.click("Vote for Plants")
    tab.set_network(each(:lost_request(1), :lost_reply(1), :repeat(5s)))
    tab.click("Save ballot")
    wait(45s)
    expect ann.send(Server.ballots.mine(poll.id)).revision == 1
    expect shows(tab, "Saved Mar 1") and not tab.screen().contains("somewhere else")
  })
}

test "votes that can't be saved stay on the screen, to try again" with test_tabs {
  play(() => {
    (poll, ann) = (open_poll(manager()), joined("ann"))
    tab = ann.open_tab("/polls/{poll.id}")
    tab.click("Vote for Plants")
    tab.set_network(:offline)
    tab.click("Save ballot")
    wait(1m)
    expect shows(tab, "can't be reached") and tab.is_visible("Not saved yet")
    tab.set_network(:ok)
    tab.click("Save ballot")
    expect poll.saved_votes(ann) == [0, 0, 1]
  })
}

test "two devices' ballots are never mixed, and a late one doesn't undo a newer" with test_tabs {
  play(() => {
    (poll, ann) = (open_poll(manager()), joined("ann"))
    laptop = ann.open_tab("/polls/{poll.id}")
    phone = ann.open_tab("/polls/{poll.id}", browser: "phone")
    laptop.click("Vote for Plants")
    phone.click("Vote against Dog day")
    laptop.set_network(:late_request(2s))
    laptop.click("Save ballot")
    phone.click("Save ballot")
    expect shows(laptop, "Save again to replace it") and poll.saved_votes(ann) == [0, -1, 0]

    laptop.set_network(:ok)
    expect shows(laptop, "Saving this one replaces it.")
    laptop.click("Save ballot")
    expect shows(phone, "1 for") and poll.saved_votes(ann) == [0, 0, 1]
  })
}

// The ballot is saved, but the page gives up waiting to hear so.
fn save_with_no_reply(tab: BrowserTab) {
  tab.set_network(:lost_reply(1_000))
  tab.click(css(".buttons .primary"))
  wait(1m)
  tab.set_network(:ok)
  wait(1m)
}

test "a save whose reply never came doesn't hide a newer ballot" with test_tabs {
  play(() => {
    (mo, ann) = (manager(), joined("ann"))
    poll = open_poll(mo)
    tab = ann.open_tab("/polls/{poll.id}")
    tab.click("Vote for Plants")
    save_with_no_reply(tab)
    expect shows(tab, "Saved Mar 1")

    ann.send(poll.ballot([2], replacing: 1))
    wait(10s)
    expect tab.texts(css("output")) == ["2 for", "No votes", "No votes"]
    for abstainer in [mo, joined("bo")] { abstainer.send(poll.ballot([])) }
    poll.close(mo)
    expect shows(tab, "The ranking") and not tab.screen().contains("weren't counted")
  })
}

// What can become of the changes on a screen.
type Fate = saved | saved_with_no_reply | saved_elsewhere | undone | pressed_back

test "a screen with nothing left to save follows the saved ballot, however it got there"
    with test_tabs {
  set_time_limit(2m)
  play(() => {
    mo = manager()
    poll = open_poll(mo)
    tab = mo.open_tab("/polls/{poll.id}")
    tab.click("Vote for Plants")
    match Fate.all[each(0..Fate.all.size)] {
      :saved => tab.click("Save ballot")
      :saved_with_no_reply => save_with_no_reply(tab)
      :saved_elsewhere => save_elsewhere(mo, poll, [0, 0, 1])
      :undone => tab.click("Undo changes")
      :pressed_back => tab.click("Vote against Plants")
    }

    if each(true, false) { save_elsewhere(mo, poll, [2, 0, 0]) }
    check_screen(tab, poll.saved_votes(mo), 30)
    expect not tab.is_visible("Not saved yet")

    tab.click("Vote for Dog day")
    check_screen(tab, nudged(poll.saved_votes(mo), 1, 1), 30)
    expect not tab.screen().contains("somewhere else")
  })
}

fn save_elsewhere(voter: TestClient, poll: OpenPoll, counts: [Int]) {
  voter.send(poll.ballot(counts, replacing: voter.send(Server.ballots.mine(poll.id)).revision))
  wait(10s)
}

test "signing out takes a ballot off the screen in every tab" with test_tabs {
  play(() => {
    (poll, ann) = (open_poll(manager()), joined("ann"))
    ann.send(poll.ballot([3]))
    tab = ann.open_tab("/polls/{poll.id}")
    expect tab.is_visible("3 for")
    ann.open_tab("/").click("Sign out")
    expect tab.is_visible("Sign in") and not tab.is_visible("3 for")
  })
}

test "someone who is still voting at the close is told what wasn't counted" with test_tabs {
  play(() => {
    mo = manager()
    poll = open_poll(mo)
    (office, tab) = (mo.open_tab("/polls/{poll.id}"), joined("ann").open_tab("/polls/{poll.id}"))
    tab.click("Vote for Plants")
    office.click("Manage")
    office.click("Close now")
    expect shows(office, "the totals may give away how someone voted")
    office.click("Close voting")
    expect shows(tab, "Voting closed before you saved") and not tab.is_visible("Save ballot")
    expect not office.screen().contains("before you saved")
  })
}
