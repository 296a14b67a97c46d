// The "Show my votes" switch, on a closed poll's results.
import test_tabs { BrowserTab, css }
import server/scenarios { TestClient, wait }
import ./main { play }
import ./office {
  OpenPoll, id_of, joined, manager, open_poll, shows, sign_in_by_form, voted_poll,
  wait_for_deadline,
}
import ./people
import ./rows { Ruling }

with scenarios, test_tabs

test "once I hide my votes, the ranking is no longer in their order" {
  play(() => {
    (mo, ann) = (manager(), joined("ann"))
    poll = voted_poll(mo, ann)
    poll.close(mo)
    tab = ann.open_tab("/polls/{poll.id}")
    tab.click("Show my votes")
    for _ in 0..each(1, 2) { tab.click(css("th button", text: "Your votes")) }
    expect tab.texts(css(".placing .rank")) != ["1", "2", "3", "3", "5"]
    tab.click("Show my votes")
    expect tab.texts(css(".placing .rank")) == ["1", "2", "3", "3", "5"]
  })
}

// Ann's ballot is +2, −1 and +5, and Bo's puts the ranking in another order than hers.
fn poll_for_showing(mo: TestClient, ann: TestClient) -> OpenPoll {
  poll = open_poll(mo)
  ann.send(poll.ballot([2, -1, 5]))
  joined("bo").send(poll.ballot([1, 2, -5]))
  mo.send(poll.ballot([]))
  poll.close(mo)
  poll
}

fn expect_votes_hidden(tab: BrowserTab) {
  expect not tab.is_checked("Show my votes") and tab.count(css(".mine")) == 0
  expect tab.texts(css(".net")) == ["+3", "+1", "0"]
}

// A test's tab can't open another site, but this address is outside the page too.
fn leave_the_page(tab: BrowserTab) { tab.visit("/healthz") }

type Return = reload | from_people | forward | from_another_site | by_a_later_link

test "my votes show while I stay on the results, and are hidden when I come back" {
  way = Return.all[each(0..Return.all.size)]
  play(() => {
    (mo, ann) = (manager(), joined("ann"))
    poll = poll_for_showing(mo, ann)
    tab = ann.open_tab("/")
    tab.click("See the results")
    tab.click("Show my votes")
    tab.click(css("th button", text: "Your votes"))
    if each(false, true) {
      poll.decide(mo, 0, Ruling { progress: :done })
      expect shows(tab, "Done")
    }

    expect tab.texts(css(".mine")) == ["1 against", "2 for", "5 for"]
    match way {
      :reload => tab.reload()
      :from_people => {
        tab.click("People")
        tab.back()
      }
      :forward => {
        tab.back()
        tab.forward()
      }
      :from_another_site => {
        leave_the_page(tab)
        tab.back()
      }
      :by_a_later_link => {
        leave_the_page(tab)
        wait(90s)
        tab.visit("/polls/{poll.id}")
      }
    }

    expect_votes_hidden(tab)
    tab.click("Show my votes")
    expect tab.texts(css(".mine")) == ["2 for", "1 against", "5 for"]
  })
}

type Move =
  | flip
  | sort
  | look_away
  | reload
  | step_back
  | step_forward
  | see_people
  | open_address
  | leave
  | sign_in_again

type Moves = List<Move> where it.size <= 6

test "my votes show just when I've asked since I last arrived" (moves: Moves) {
  set_time_limit(5m)
  play(() => {
    (mo, ann) = (manager(), joined("ann"))
    address: Text = "/polls/{poll_for_showing(mo, ann).id}"
    tab = ann.open_tab(address)
    var has_asked = false
    for move in [Move.flip] + moves {
      match move {
        :flip => tab.click("Show my votes")
        :sort => if has_asked { tab.click(css("th button", text: "Your votes")) }
        :look_away => {
          tab.hide()
          wait(90s)
          tab.show()
        }
        :reload => tab.reload()
        :step_back => {
          tab.click("People")
          tab.back()
        }
        :step_forward => {
          tab.click("Polls")
          tab.click("See the results")
          tab.click("Show my votes")
          tab.back()
          tab.forward()
        }
        :see_people => {
          tab.click("People")
          tab.visit(address)
        }
        :open_address => tab.visit(address)
        :leave => {
          leave_the_page(tab)
          tab.back()
        }
        :sign_in_again => {
          for is_disabled in [true, false] {
            mo.send(Server.people.set_disabled(id_of(mo, "ann"), is_disabled))
          }

          expect shows(tab, "Your session has ended.")
          sign_in_by_form(tab, "ann@example.com")
        }
      }

      if move is :flip { has_asked = not has_asked }
      if move is not (:flip | :sort | :look_away) { has_asked = false }
      if has_asked {
        expect tab.texts(css(".mine")).sorted() == ["1 against", "2 for", "5 for"]
      } else {
        expect_votes_hidden(tab)
      }
    }
  })
}

fn each_heading() -> Text { each("Idea", "Net votes", "Feeling", "Your votes") }

test "with their votes hidden, two voters see the same results, however they sorted" {
  set_time_limit(5m)
  sorts = [each_heading(), each_heading()]
  play(() => {
    (bo, ann) = (joined("bo"), joined("ann"))
    poll = open_poll(manager())
    bo.send(poll.ballot([5, 0, -2]))
    ann.send(poll.ballot([-1, 2, 1]))
    wait_for_deadline()
    screens = [bo, ann].map(voter => {
      tab = voter.open_tab("/polls/{poll.id}")
      tab.click("Show my votes")
      for heading in sorts { tab.click(css("th button", text: heading)) }
      tab.click("Show my votes")
      tab.texts(css("main"))
    })

    expect screens[0][0].contains("The ranking") and screens[0] == screens[1]
  })
}
