import csv
import tasks
import test_tabs { BrowserTab, css }
import unicode
import server/scenarios { TestClient, anonymous, kill, start, wait }
import ./main { play }
import ./office {
  OpenPoll, budgeted_poll, id_of, joined, manager, open_poll, shows, sign_in_by_form, signed_in,
  wait_for_deadline,
}
import ./rows { Ruling }
import ./ideas
import ./people

with scenarios

// Desks has the most votes against, and Dog day the most in all. Dog day and Lanyards both come to
// 0. Ann's first ballot is replaced, and her ballot in another poll mustn't be counted.
fn voted_poll(mo: TestClient, ann: TestClient) -> OpenPoll {
  titles: [Str] = ["Hot desks", "Lanyards", "Dog day", "Quiet room", "Plants"]
  poll = open_poll(mo, allowance: 100, titles: titles)
  ann.send(open_poll(mo).ballot([3, 3, 3]))
  ann.send(poll.ballot([0, 10]))
  ann.send(poll.ballot([-4, 0, 8, 3, 0], replacing: 1))
  joined("bo").send(poll.ballot([-6, 0, -5, 2, 1]))
  mo.send(poll.ballot([1, 0, -3, 2, 0]))
  poll
}

fn ranking_lines(person: TestClient, poll: OpenPoll) -> List<Text> {
  results = person.send(Server.results.of_poll(poll.id)) else return []
  results.standings.map(it => {
    "{it.rank}. {it.wording.title} +{it.tally.votes_for} -{it.tally.votes_against} {it.mood.name}"
  })
}

test "nobody gets results before the deadline, and everyone gets the same ones after it" {
  play(() => {
    (mo, ann) = (manager(), joined("ann"))
    poll = voted_poll(mo, ann)
    everyone = [signed_in("admin"), mo, ann]
    for person in everyone { expect person.send(Server.results.of_poll(poll.id)) is none }

    wait(3h)
    kill()
    start([])
    for person in everyone {
      expect ranking_lines(person, poll) == [
        "1. Quiet room +7 -0 wanted",
        "2. Plants +1 -0 ignored",
        "3. Lanyards +0 -0 ignored",
        "3. Dog day +8 -8 divisive",
        "5. Hot desks +1 -10 unwanted",
      ]
    }

    expect anonymous().send(Server.results.of_poll(poll.id)) fails e and e.kind is :signed_out
  })
}

test "a ballot that races the close is either counted or refused" {
  play(() => {
    mo = manager()
    poll = open_poll(mo)
    for abstainer in [mo, signed_in("admin"), joined("di")] { abstainer.send(poll.ballot([])) }
    voters = ["ann", "bo", "cy"].map(name => joined(name))
    accepted = simulate(only: [], () => {
      tasks.map_index(4, i => {
        if i != 1 {
          return voters[max(0, i - 1)].post_call(poll.ballot([1])).status() == 200
        }

        poll.close(mo)
        false
      })
    })

    results = mo.send(Server.results.of_poll(poll.id)) else panic("it has closed")
    expect results.standings[0].net == accepted.count(it => it)
  })
}

test "a ballot still counts if its owner has left" {
  play(() => {
    (mo, ann) = (manager(), joined("ann"))
    poll = open_poll(mo)
    ann.send(poll.ballot([0, 2]))
    mo.send(Server.people.set_disabled(id_of(mo, "ann"), true))
    expect ann.send(poll.ballot([5], replacing: 1)) fails e and e.kind is :signed_out
    wait_for_deadline()
    expect ranking_lines(mo, poll)[0] == "1. Dog day +2 -0 wanted"
  })
}

// ## Through the page

test "at the close, a ballot on the screen gives way to the ranking" with test_tabs {
  play(() => {
    (mo, ann) = (manager(), joined("ann"))
    poll = voted_poll(mo, ann)
    tab = ann.open_tab("/polls/{poll.id}")
    expect not tab.is_visible("The ranking")
    poll.close(mo)

    expect shows(tab, "“Quiet room” comes first, at +7") and tab.is_visible("3 ballots")
    expect tab.texts(css(".placing b"))
      == ["Quiet room", "Plants", "Lanyards", "Dog day", "Hot desks"]
    expect tab.texts(css(".placing .rank")) == ["1", "2", "3", "3", "5"]
    expect tab.texts(css(".net")) == ["+7", "+1", "0", "0", "−9"]
    expect tab.texts(css(".side.for"))
      == ["7 from 3 people", "1 from 1 person", "0", "8 from 1 person", "1 from 1 person"]
    expect tab.texts(css(".side.against")) == ["0", "0", "0", "8 from 2 people", "10 from 2 people"]
    expect tab.texts(css("td .mood"))
      == ["Wanted", "Nobody cares", "Nobody cares", "Divisive", "Unwanted"]
    expect tab.count(css(".mine")) == 0
    tab.click("Show my votes")
    expect tab.texts(css(".mine")) == ["3 for", "No votes", "No votes", "8 for", "4 against"]
    for (bar, width) in [(".for .bar", "10%"), (".against .bar", "100%")] {
      expect tab.attribute(test_tabs.in_row("Hot desks", css(bar)), "style") is some(style)
        and style.contains(width)
    }

    tab.click("Download CSV")
    lines = tab.downloads()[0].text().replace("\"", "").lines().map(line => Text(line))
    expect lines.size == 6 and lines[5] == "5,Hot desks,-9,1,10,1,2,Unwanted,,,Undecided,,"
  })
}

test "nobody is sent a pick before the close, and then the ranking has each price and pick"
    with test_tabs {
  play(() => {
    (mo, ann) = (manager(), joined("ann"))
    poll = budgeted_poll(mo, ann)
    for person in [mo, signed_in("admin")] {
      expect person.send(Server.results.of_poll(poll.id)) is none
      expect not person.post_call(Server.ideas.list(poll.id)).contains("pick")
    }

    poll.close(mo)
    tab = ann.open_tab("/polls/{poll.id}")
    columns = [".placing", ".net", ".money", ".pick"].map(cell => tab.texts(css(".ranking {cell}")))
    expect List.filled_by(7, row => columns.map(cells => cells[row]).join("|")) == [
      "1 Quiet room|+12|3,000|Picked",
      "2 Standing desks|+9|2,500|Doesn't fit",
      "3 Coffee machine|+6|1,500|Doesn't fit",
      "3 Bike rack|+6|800|Picked",
      "5 Dog day|+2|0|Picked",
      "6 Plants|0|200|Not backed",
      "7 Hot desks|−5|0|Not backed",
    ]
    expect tab.texts(css(".stats div"))
      == ["Budget 5,000", "The vote's picks 3,800", "Committed 0", "Left 5,000"]
    expect tab.texts(css(".latest")) == List.filled(7, Text("Undecided"))
  })
}

test "once I hide my votes, the ranking is no longer in their order" with test_tabs {
  play(() => {
    (mo, ann) = (manager(), joined("ann"))
    poll = voted_poll(mo, ann)
    poll.close(mo)
    tab = ann.open_tab("/polls/{poll.id}")
    tab.click("Show my votes")
    for _ in 0..each(1, 2) { tab.click(css("th button", text: "Your votes")) }
    expect tab.texts(css(".placing .rank")) != ["1", "2", "3", "3", "5"]
    tab.click("Show my votes")
    expect tab.texts(css(".placing .rank")) == ["1", "2", "3", "3", "5"]
  })
}

// Ann's ballot is +2, −1 and +5, and Bo's puts the ranking in another order than hers.
fn poll_for_showing(mo: TestClient, ann: TestClient) -> OpenPoll {
  poll = open_poll(mo)
  ann.send(poll.ballot([2, -1, 5]))
  joined("bo").send(poll.ballot([1, 2, -5]))
  mo.send(poll.ballot([]))
  poll.close(mo)
  poll
}

fn expect_votes_hidden(tab: BrowserTab) {
  expect not tab.is_checked("Show my votes") and tab.count(css(".mine")) == 0
  expect tab.texts(css(".net")) == ["+3", "+1", "0"]
}

// A test's tab can't open another site, but this address is outside the page too.
fn leave_the_page(tab: BrowserTab) { tab.visit("/healthz") }

type Return = reload | from_people | forward | from_another_site | by_a_later_link

test "my votes show while I stay on the results, and are hidden when I come back" with test_tabs {
  way = Return.all[each(0..Return.all.size)]
  play(() => {
    (mo, ann) = (manager(), joined("ann"))
    poll = poll_for_showing(mo, ann)
    tab = ann.open_tab("/")
    tab.click("See the results")
    tab.click("Show my votes")
    tab.click(css("th button", text: "Your votes"))
    if each(false, true) {
      poll.decide(mo, 0, Ruling { progress: :done })
      expect shows(tab, "Done")
    }

    expect tab.texts(css(".mine")) == ["1 against", "2 for", "5 for"]
    match way {
      :reload => tab.reload()
      :from_people => {
        tab.click("People")
        tab.back()
      }
      :forward => {
        tab.back()
        tab.forward()
      }
      :from_another_site => {
        leave_the_page(tab)
        tab.back()
      }
      :by_a_later_link => {
        leave_the_page(tab)
        wait(90s)
        tab.visit("/polls/{poll.id}")
      }
    }

    expect_votes_hidden(tab)
    tab.click("Show my votes")
    expect tab.texts(css(".mine")) == ["2 for", "1 against", "5 for"]
  })
}

type Move =
  | flip
  | sort
  | look_away
  | reload
  | step_back
  | step_forward
  | see_people
  | open_address
  | leave
  | sign_in_again

type Moves = List<Move> where it.size <= 6

test "my votes show just when I've asked since I last arrived" (moves: Moves) with test_tabs {
  set_time_limit(5m)
  play(() => {
    (mo, ann) = (manager(), joined("ann"))
    address: Text = "/polls/{poll_for_showing(mo, ann).id}"
    tab = ann.open_tab(address)
    var has_asked = false
    for move in [Move.flip] + moves {
      match move {
        :flip => tab.click("Show my votes")
        :sort => if has_asked { tab.click(css("th button", text: "Your votes")) }
        :look_away => {
          tab.hide()
          wait(90s)
          tab.show()
        }
        :reload => tab.reload()
        :step_back => {
          tab.click("People")
          tab.back()
        }
        :step_forward => {
          tab.click("Polls")
          tab.click("See the results")
          tab.click("Show my votes")
          tab.back()
          tab.forward()
        }
        :see_people => {
          tab.click("People")
          tab.visit(address)
        }
        :open_address => tab.visit(address)
        :leave => {
          leave_the_page(tab)
          tab.back()
        }
        :sign_in_again => {
          for is_disabled in [true, false] {
            mo.send(Server.people.set_disabled(id_of(mo, "ann"), is_disabled))
          }

          expect shows(tab, "Your session has ended.")
          sign_in_by_form(tab, "ann@example.com")
        }
      }

      if move is :flip { has_asked = not has_asked }
      if move is not (:flip | :sort | :look_away) { has_asked = false }
      if has_asked {
        expect tab.texts(css(".mine")).sorted() == ["1 against", "2 for", "5 for"]
      } else {
        expect_votes_hidden(tab)
      }
    }
  })
}

fn each_heading() -> Text { each("Idea", "Net votes", "Feeling", "Your votes") }

test "with their votes hidden, two voters see the same results, however they sorted"
    with test_tabs {
  set_time_limit(5m)
  sorts = [each_heading(), each_heading()]
  play(() => {
    (bo, ann) = (joined("bo"), joined("ann"))
    poll = open_poll(manager())
    bo.send(poll.ballot([5, 0, -2]))
    ann.send(poll.ballot([-1, 2, 1]))
    wait_for_deadline()
    screens = [bo, ann].map(voter => {
      tab = voter.open_tab("/polls/{poll.id}")
      tab.click("Show my votes")
      for heading in sorts { tab.click(css("th button", text: heading)) }
      tab.click("Show my votes")
      tab.texts(css("main"))
    })

    expect screens[0][0].contains("The ranking") and screens[0] == screens[1]
  })
}

// The plot runs from 48 to 732 across and from 14 to 434 down, and its scale is 20 votes.
test "the chart parts an ignored idea from a divisive one, though both come to 0" with test_tabs {
  play(() => {
    (mo, ann) = (manager(), joined("ann"))
    poll = voted_poll(mo, ann)
    poll.close(mo)
    tab = ann.open_tab("/polls/{poll.id}")

    expect dot_position(tab, "Lanyards: 0 for, 0 against") == "48,224"
    expect dot_position(tab, "Dog day: 8 for, 8 against") == "595,224"
    expect dot_position(tab, "Quiet room: 7 for, 0 against") == "287,151"
    expect dot_position(tab, "Hot desks: 1 for, 10 against") == "424,318"
    expect tab.texts(css(".wide-only .dot")) == ["1", "2", "3", "3", "5"]

    // Lanyards has no room for a name, between the edge and Plants.
    expect tab.texts(css(".dot-label")) == ["Quiet room", "Plants", "Dog day", "Hot desks"]
    expect tab.texts(css(".wide-only .volume-tick")) == ["0", "5", "10", "15", "20"]
    expect tab.texts(css(".wide-only .net-tick")) == ["+20", "+10", "0", "−10", "−20"]

    // The ideas have 35 votes among the five of them, so the quiet zone ends at 4.
    expect tab.attribute(css(".wide-only .zone.ignored"), "points") == "48,224 184,182 184,266"
    expect tab.attribute(css(".wide-only .zone.wanted"), "points") == "48,224 732,14 732,154"
    expect tab.attribute(css(".wide-only .zone.divisive"), "points") == "48,224 732,154 732,294"
    expect tab.texts(css(".group.ignored li")) == ["2 Plants", "3 Lanyards"]
    expect tab.texts(css(".group.divisive li")) == ["3 Dog day"]
  })
}

fn dot_position(tab: BrowserTab, label: Str) -> Text {
  circle = css(".wide-only [aria-label='{label}'] circle")
  "{tab.attribute(circle, "cx") else ""},{tab.attribute(circle, "cy") else ""}"
}

test "two close ideas with different feelings share a neutral dot, which is explained"
    with test_tabs {
  play(() => {
    mo = manager()
    poll = open_poll(mo, allowance: 1_000, titles: ["Quiet room", "Plants", "Dog day"])
    joined("ann").send(poll.ballot([25, 11, 10]))
    joined("bo").send(poll.ballot([25, 10, 10]))
    joined("cy").send(poll.ballot([25, -10, -10]))
    poll.close(mo)
    tab = mo.open_tab("/polls/{poll.id}")
    for (width, chart) in [(390, ".narrow-only"), (1280, ".wide-only")] {
      tab.resize(width, 800)
      expect tab.texts(css("{chart} .dot")) == ["1", "×2"]
      expect tab.texts(css("{chart} .dot.wanted")) == ["1"]
      expect tab.attribute(css("{chart} .dot.mixed"), "aria-label")
        == "Plants: 21 for, 10 against; Dog day: 20 for, 10 against"
      expect tab.has_text(css("{chart} .sharing"), "“×2” means that two ideas")
    }

    expect tab.texts(css(".group.wanted li")) == ["1 Quiet room", "2 Plants"]
    expect tab.texts(css(".group.divisive li")) == ["3 Dog day"]
    expect tab.texts(css(".placing b")) == ["Quiet room", "Plants", "Dog day"]
    expect tab.texts(css(".net")) == ["+75", "+11", "+10"]
    expect tab.texts(css("td .mood")) == ["Wanted", "Wanted", "Divisive"]
  })
}

test "a shared dot is only explained at a width that has one" with test_tabs {
  play(() => {
    mo = manager()
    poll = open_poll(mo, allowance: 1_000)
    mo.send(poll.ballot([18, 17, -9]))
    wait_for_deadline()
    tab = mo.open_tab("/polls/{poll.id}")
    expect tab.texts(css(".dot")) == ["1", "2", "3"] and not tab.screen().contains("×2")
    tab.resize(390, 800)
    expect tab.texts(css(".dot.wanted")) == ["×2"] and shows(tab, "“×2” means")
  })
}

test "a tie for first names both ideas, and a poll with no ballots has no winner" with test_tabs {
  play(() => {
    mo = manager()
    (tied, silent) = (open_poll(mo), open_poll(mo))
    mo.send(tied.ballot([2, 1, 2]))
    silent.close(mo)
    wait_for_deadline()
    expect shows(mo.open_tab("/polls/{tied.id}"), "“Quiet room” and “Plants” tie for first, at +2")
    expect shows(mo.open_tab("/polls/{silent.id}"), "No idea had more votes for it than against it")
  })
}

// Ten people back the first two ideas, and five of them also vote on one of the others.
fn lopsided_poll(mo: TestClient) -> OpenPoll {
  titles: [Str] = ["Quiet room", "Coffee machine", "Nursing room", "Plants", "Music"]
  poll = open_poll(mo, allowance: 100, titles: titles)
  others: List<List<Int>> = [[6], [4], [0, 5], [0, 4], [0, 0, -7], [], [], [], [], []]
  for i, rest in others { joined("voter{i}").send(poll.ballot([5, 5] + rest)) }
  poll.close(mo)
  poll
}

test "an idea that a few care a lot about has its own label, color and list" with test_tabs {
  play(() => {
    mo = manager()
    poll = lopsided_poll(mo)
    tab = mo.open_tab("/polls/{poll.id}")
    feelings: List<Text> = [
      "Wanted", "Wanted", "A few care a lot", "Nobody cares", "A few care a lot",
    ]
    expect tab.texts(css(".net")) == ["+50", "+50", "+10", "+9", "−7"]
    expect tab.texts(css("td .mood")) == feelings
    expect tab.texts(css(".group.fervent li")) == ["3 Nursing room", "5 Music"]
    expect tab.texts(css(".group.ignored li")) == ["4 Plants"]
    expect tab.texts(css(".wide-only .dot.fervent")) == ["5"]
    expect tab.texts(css(".wide-only .zone-name.ignored")) == ["Few votes"]
    expect downloaded_rows(mo, poll)[1..].map(cells => cells[7]) == feelings
  })
}

test "on a phone, the bars have the row's width, and their words stay on one line" with test_tabs {
  play(() => {
    mo = manager()
    tab = mo.open_tab("/polls/{lopsided_poll(mo).id}")
    tab.resize(each(320, 390), 800)
    row = "tbody tr:first-child"
    expect tab.bounding_box(css("{row} .sides")).width == tab.bounding_box(css(row)).width
    expect tab.texts(css("{row} .side small")) == ["0", "50 from 10 people"]
    heights = tab.bounding_boxes(css("{row} .side small")).map(box => box.height)
    expect heights[0] == heights[1]
  })
}

test "the picks are in view on a phone, a tablet and a laptop" with test_tabs {
  play(() => {
    (mo, ann) = (manager(), joined("ann"))
    poll = budgeted_poll(mo, ann)
    poll.close(mo)
    tab = ann.open_tab("/polls/{poll.id}")
    for width in [320, 800, 900, 1280] {
      tab.resize(width, 800)
      expect not tab.overflows_horizontally(css(".ranking"))
    }
  })
}

// ## The spreadsheet

fn downloaded_rows(person: TestClient, poll: OpenPoll) -> List<List<Text>> {
  tab = person.open_tab("/polls/{poll.id}")
  tab.click("Download CSV")
  text = tab.downloads()[0].text()
  expect text.starts_with("\u{feff}")
  csv.rows(text, ',')
}

test "the spreadsheet has each figure under its heading, and nobody's own votes" with test_tabs {
  play(() => {
    (mo, ann) = (manager(), joined("ann"))
    poll = voted_poll(mo, ann)
    poll.close(mo)
    expect downloaded_rows(ann, poll).map(cells => cells.join("|")) == [
      "Rank|Idea|Net votes|Votes for|Votes against|People for|People against|Feeling|Price|Pick|Decision|Amount|Note",
      "1|Quiet room|7|7|0|3|0|Wanted|||Undecided||",
      "2|Plants|1|1|0|1|0|Nobody cares|||Undecided||",
      "3|Lanyards|0|0|0|0|0|Nobody cares|||Undecided||",
      "3|Dog day|0|8|8|1|2|Divisive|||Undecided||",
      "5|Hot desks|-9|1|10|1|2|Unwanted|||Undecided||",
    ]
  })
}

test "the spreadsheet ends with each idea's price, pick and latest decision" with test_tabs {
  play(() => {
    (mo, ann) = (manager(), joined("ann"))
    poll = budgeted_poll(mo, ann)
    poll.close(mo)
    poll.decide(mo, 0, Ruling { progress: :going_ahead, amount: 3_000, note: "Soon" })
    poll.decide(mo, 0, Ruling { progress: :done, amount: 2_900 })
    poll.decide(mo, 2, Ruling { progress: :going_ahead, amount: 1_200, note: "Bought used" })
    poll.decide(mo, 4, Ruling { progress: :done, amount: 0 })
    poll.decide(mo, 6, Ruling { progress: :declined, note: "=1+1" })
    expect downloaded_rows(ann, poll)[1..].map(cells => "{cells[1]}|{cells[8..].join("|")}") == [
      "Quiet room|3000|Picked|Done|2900|",
      "Standing desks|2500|Doesn't fit|Undecided||",
      "Coffee machine|1500|Doesn't fit|Going ahead|1200|Bought used",
      "Bike rack|800|Picked|Undecided||",
      "Dog day|0|Picked|Done|0|",
      "Plants|200|Not backed|Undecided||",
      "Hot desks|0|Not backed|Declined||'=1+1",
    ]
  })
}

// A title that any employee could suggest, and its cell. After a ', a spreadsheet runs no formula.
const awkward_titles: List<(Text, Text)> = [
  ("Tea, coffee", "Tea, coffee"),
  (`"Quiet" room`, `"Quiet" room`),
  (`27" screens`, `27" screens`),
  ("Two\nlines", "Two\nlines"),
  ("Old\rMac", "Old\rMac"),
  ("Mine\",9,9,0,9,0,Wanted\r\n1,\"Forged", "Mine\",9,9,0,9,0,Wanted\r\n1,\"Forged"),
  ("Café ☕", "Café ☕"),
  ("=1+1", "'=1+1"),
  (`=HYPERLINK("x","y")`, `'=HYPERLINK("x","y")`),
  ("+SUM(A1)", "'+SUM(A1)"),
  ("-SUM(A1)", "'-SUM(A1)"),
  ("@SUM(A1)", "'@SUM(A1)"),
  (" =2+2", "'=2+2"),
  ("\u{a0}=5+5\u{3000}", "'=5+5"),
  ("Tea; =6+6", "Tea;'=6+6"),
  ("Tea;=3+3", "Tea;'=3+3"),
  ("Tea\n=4+4", "Tea\n'=4+4"),
  ("9-5", "'9-5"),  // This would turn into a date.
]

test "no title or note breaks out of its cell in the spreadsheet, or runs as a formula"
    with test_tabs {
  play(() => {
    mo = manager()
    poll = open_poll(mo, titles: awkward_titles.map(it => it.0[..]))
    mo.send(poll.ballot(List.filled(awkward_titles.size, -1)))
    wait_for_deadline()
    for i, (note, _) in awkward_titles { poll.decide(mo, i, Ruling { note }) }
    sheet = downloaded_rows(mo, poll)
    expect sheet.size == 1 + awkward_titles.size
    for i, (_, cell) in awkward_titles {
      expect sheet[i + 1]
        == ["1", cell, "-1", "0", "1", "0", "1", "Unwanted", "", "", "Undecided", "", cell]
    }
  })
}

test "no cell is a formula, whatever a spreadsheet splits on and trims" with test_tabs {
  sign = each("=", "@", "+", "-")
  var titles = List<Text>()
  for opening in ["", "a,", "a;", "a\t", "a\r", "a\n"] {
    for gap in ["", " ", "\u{a0}", "\u{feff}", " \u{3000}", " \t "] {
      titles.push("{opening}{gap}{sign}SUM(A{titles.size})")
    }
  }

  play(() => {
    mo = manager()
    poll = open_poll(mo, titles: titles.map(title => title[..]))
    poll.close(mo)
    var text = downloaded_rows(mo, poll).map(cells => cells[1]).join(",")
    for separator in [";", "\t", "\r", "\n"] { text = text.replace(separator, ",") }
    formulas = text.split(',').list().filter(cell => cell.contains("{sign}SUM("))
    expect formulas.size == titles.size
    expect formulas.count(cell => unicode.trim(cell).starts_with(sign)) == 0
  })
}
