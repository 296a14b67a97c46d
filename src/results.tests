// The ranking and the picks. The chart, the spreadsheet and my votes have files of their own.
import tasks
import test_tabs { css }
import server/scenarios { TestClient, anonymous, kill, start, wait }
import ./main { play }
import ./office {
  OpenPoll, budgeted_poll, id_of, joined, lopsided_poll, manager, open_poll, shows, signed_in,
  voted_poll, wait_for_deadline,
}
import ./ideas
import ./people

with scenarios

fn ranking_lines(person: TestClient, poll: OpenPoll) -> List<Text> {
  results = person.send(Server.results.of_poll(poll.id)) else return []
  results.standings.map(it => {
    "{it.rank}. {it.wording.title} +{it.tally.votes_for} -{it.tally.votes_against} {it.mood.name}"
  })
}

test "nobody gets results before the deadline, and everyone gets the same ones after it" {
  play(() => {
    (mo, ann) = (manager(), joined("ann"))
    poll = voted_poll(mo, ann)
    everyone = [signed_in("admin"), mo, ann]
    for person in everyone { expect person.send(Server.results.of_poll(poll.id)) is none }

    wait(3h)
    kill()
    start([])
    for person in everyone {
      expect ranking_lines(person, poll) == [
        "1. Quiet room +7 -0 wanted",
        "2. Plants +1 -0 ignored",
        "3. Lanyards +0 -0 ignored",
        "3. Dog day +8 -8 divisive",
        "5. Hot desks +1 -10 unwanted",
      ]
    }

    expect anonymous().send(Server.results.of_poll(poll.id)) fails e and e.kind is :signed_out
  })
}

test "a ballot that races the close is either counted or refused" {
  play(() => {
    mo = manager()
    poll = open_poll(mo)
    for abstainer in [mo, signed_in("admin"), joined("di")] { abstainer.send(poll.ballot([])) }
    voters = ["ann", "bo", "cy"].map(name => joined(name))
    accepted = simulate(only: [], () => {
      tasks.map_index(4, i => {
        if i != 1 {
          return voters[max(0, i - 1)].post_call(poll.ballot([1])).status() == 200
        }

        poll.close(mo)
        false
      })
    })

    results = mo.send(Server.results.of_poll(poll.id)) else panic("it has closed")
    expect results.standings[0].net == accepted.count(it => it)
  })
}

test "a ballot still counts if its owner has left" {
  play(() => {
    (mo, ann) = (manager(), joined("ann"))
    poll = open_poll(mo)
    ann.send(poll.ballot([0, 2]))
    mo.send(Server.people.set_disabled(id_of(mo, "ann"), true))
    expect ann.send(poll.ballot([5], replacing: 1)) fails e and e.kind is :signed_out
    wait_for_deadline()
    expect ranking_lines(mo, poll)[0] == "1. Dog day +2 -0 wanted"
  })
}

// ## Through the page

test "at the close, a ballot on the screen gives way to the ranking" with test_tabs {
  play(() => {
    (mo, ann) = (manager(), joined("ann"))
    poll = voted_poll(mo, ann)
    tab = ann.open_tab("/polls/{poll.id}")
    expect not tab.is_visible("The ranking")
    poll.close(mo)

    expect shows(tab, "“Quiet room” comes first, at +7") and tab.is_visible("3 ballots")
    expect tab.texts(css(".placing b"))
      == ["Quiet room", "Plants", "Lanyards", "Dog day", "Hot desks"]
    expect tab.texts(css(".placing .rank")) == ["1", "2", "3", "3", "5"]
    expect tab.texts(css(".net")) == ["+7", "+1", "0", "0", "−9"]
    expect tab.texts(css(".side.for"))
      == ["7 from 3 people", "1 from 1 person", "0", "8 from 1 person", "1 from 1 person"]
    expect tab.texts(css(".side.against")) == ["0", "0", "0", "8 from 2 people", "10 from 2 people"]
    expect tab.texts(css("td .mood"))
      == ["Wanted", "Nobody cares", "Nobody cares", "Divisive", "Unwanted"]
    expect tab.count(css(".mine")) == 0
    tab.click("Show my votes")
    expect tab.texts(css(".mine")) == ["3 for", "No votes", "No votes", "8 for", "4 against"]
    for (bar, width) in [(".for .bar", "10%"), (".against .bar", "100%")] {
      expect tab.attribute(test_tabs.in_row("Hot desks", css(bar)), "style") is some(style)
        and style.contains(width)
    }

    tab.click("Download CSV")
    lines = tab.downloads()[0].text().replace("\"", "").lines().map(line => Text(line))
    expect lines.size == 6 and lines[5] == "5,Hot desks,-9,1,10,1,2,Unwanted,,,Undecided,,"
  })
}

test "nobody is sent a pick before the close, and then the ranking has each price and pick"
    with test_tabs {
  play(() => {
    (mo, ann) = (manager(), joined("ann"))
    poll = budgeted_poll(mo, ann)
    for person in [mo, signed_in("admin")] {
      expect person.send(Server.results.of_poll(poll.id)) is none
      expect not person.post_call(Server.ideas.list(poll.id)).contains("pick")
    }

    poll.close(mo)
    tab = ann.open_tab("/polls/{poll.id}")
    columns = [".placing", ".net", ".money", ".pick"].map(cell => tab.texts(css(".ranking {cell}")))
    expect List.filled_by(7, row => columns.map(cells => cells[row]).join("|")) == [
      "1 Quiet room|+12|3,000|Picked",
      "2 Standing desks|+9|2,500|Doesn't fit",
      "3 Coffee machine|+6|1,500|Doesn't fit",
      "3 Bike rack|+6|800|Picked",
      "5 Dog day|+2|0|Picked",
      "6 Plants|0|200|Not backed",
      "7 Hot desks|−5|0|Not backed",
    ]
    expect tab.texts(css(".stats div"))
      == ["Budget 5,000", "The vote's picks 3,800", "Committed 0", "Left 5,000"]
    expect tab.texts(css(".latest")) == List.filled(7, Text("Undecided"))
  })
}

test "a tie for first names both ideas, and a poll with no ballots has no winner" with test_tabs {
  play(() => {
    mo = manager()
    (tied, silent) = (open_poll(mo), open_poll(mo))
    mo.send(tied.ballot([2, 1, 2]))
    silent.close(mo)
    wait_for_deadline()
    expect shows(mo.open_tab("/polls/{tied.id}"), "“Quiet room” and “Plants” tie for first, at +2")
    expect shows(mo.open_tab("/polls/{silent.id}"), "No idea had more votes for it than against it")
  })
}

test "on a phone, the bars have the row's width, and their words stay on one line" with test_tabs {
  play(() => {
    mo = manager()
    tab = mo.open_tab("/polls/{lopsided_poll(mo).id}")
    tab.resize(each(320, 390), 800)
    row = "tbody tr:first-child"
    expect tab.bounding_box(css("{row} .sides")).width == tab.bounding_box(css(row)).width
    expect tab.texts(css("{row} .side small")) == ["0", "50 from 10 people"]
    heights = tab.bounding_boxes(css("{row} .side small")).map(box => box.height)
    expect heights[0] == heights[1]
  })
}

test "the picks are in view on a phone, a tablet and a laptop" with test_tabs {
  play(() => {
    (mo, ann) = (manager(), joined("ann"))
    poll = budgeted_poll(mo, ann)
    poll.close(mo)
    tab = ann.open_tab("/polls/{poll.id}")
    for width in [320, 800, 900, 1280] {
      tab.resize(width, 800)
      expect not tab.overflows_horizontally(css(".ranking"))
    }
  })
}
