// The spreadsheet of a closed poll's results.
import csv
import test_tabs { css }
import unicode
import server/scenarios { TestClient }
import ./main { play }
import ./office {
  OpenPoll, budgeted_poll, joined, manager, open_poll, voted_poll, wait_for_deadline,
}
import ./rows { Ruling }

with scenarios, test_tabs

pub fn downloaded_rows(person: TestClient, poll: OpenPoll) -> List<List<Text>> {
  tab = person.open_tab("/polls/{poll.id}")
  tab.click("Download CSV")
  text = tab.downloads()[0].text()
  expect text.starts_with("\u{feff}")
  csv.rows(text, ',')
}

test "the spreadsheet has each figure under its heading, and nobody's own votes" {
  play(() => {
    (mo, ann) = (manager(), joined("ann"))
    poll = voted_poll(mo, ann)
    poll.close(mo)
    expect downloaded_rows(ann, poll).map(cells => cells.join("|")) == [
      "Rank|Idea|Net votes|Votes for|Votes against|People for|People against|Feeling|Price|Pick|Decision|Amount|Note",
      "1|Quiet room|7|7|0|3|0|Wanted|||Undecided||",
      "2|Plants|1|1|0|1|0|Nobody cares|||Undecided||",
      "3|Lanyards|0|0|0|0|0|Nobody cares|||Undecided||",
      "3|Dog day|0|8|8|1|2|Divisive|||Undecided||",
      "5|Hot desks|-9|1|10|1|2|Unwanted|||Undecided||",
    ]
  })
}

test "the spreadsheet ends with each idea's price, pick and latest decision" {
  play(() => {
    (mo, ann) = (manager(), joined("ann"))
    poll = budgeted_poll(mo, ann)
    poll.close(mo)
    poll.decide(mo, 0, Ruling { progress: :going_ahead, amount: 3_000, note: "Soon" })
    poll.decide(mo, 0, Ruling { progress: :done, amount: 2_900 })
    poll.decide(mo, 2, Ruling { progress: :going_ahead, amount: 1_200, note: "Bought used" })
    poll.decide(mo, 4, Ruling { progress: :done, amount: 0 })
    poll.decide(mo, 6, Ruling { progress: :declined, note: "=1+1" })
    expect downloaded_rows(ann, poll)[1..].map(cells => "{cells[1]}|{cells[8..].join("|")}") == [
      "Quiet room|3000|Picked|Done|2900|",
      "Standing desks|2500|Doesn't fit|Undecided||",
      "Coffee machine|1500|Doesn't fit|Going ahead|1200|Bought used",
      "Bike rack|800|Picked|Undecided||",
      "Dog day|0|Picked|Done|0|",
      "Plants|200|Not backed|Undecided||",
      "Hot desks|0|Not backed|Declined||'=1+1",
    ]
  })
}

test "the spreadsheet is the same, however the ranking on the screen is shown and sorted" {
  play(() => {
    mo = manager()
    poll = open_poll(mo, allowance: 100, titles: ["Quiet room", "Dog day", "Plants", "Hot desks"])
    mo.send(poll.ballot([3, 3, 3, -5]))
    wait_for_deadline()
    tab = mo.open_tab("/polls/{poll.id}")
    expect tab.is_visible("“Quiet room”, “Dog day”, and “Plants” tie for first, at +3")

    tab.click("Download CSV")
    tab.click("Show my votes")
    tab.click(css("th button", text: "Idea"))
    expect tab.texts(css(".placing b")) == ["Dog day", "Hot desks", "Plants", "Quiet room"]
    tab.click("Download CSV")

    files = tab.downloads()
    expect files.size == 2 and files[0] == files[1] and files[0].name == "results.csv"
    expect csv.rows(files[0].text(), ',')[1..].map(cells => "{cells[0]} {cells[1]}")
      == ["1 Quiet room", "1 Dog day", "1 Plants", "4 Hot desks"]
  })
}

// A title that any employee could suggest, and its cell. After a ', a spreadsheet runs no formula.
const awkward_titles: List<(Text, Text)> = [
  ("Tea, coffee", "Tea, coffee"),
  (`"Quiet" room`, `"Quiet" room`),
  (`27" screens`, `27" screens`),
  ("Two\nlines", "Two\nlines"),
  ("Old\rMac", "Old\rMac"),
  ("Mine\",9,9,0,9,0,Wanted\r\n1,\"Forged", "Mine\",9,9,0,9,0,Wanted\r\n1,\"Forged"),
  ("Café ☕", "Café ☕"),
  ("=1+1", "'=1+1"),
  (`=HYPERLINK("x","y")`, `'=HYPERLINK("x","y")`),
  ("+SUM(A1)", "'+SUM(A1)"),
  ("-SUM(A1)", "'-SUM(A1)"),
  ("@SUM(A1)", "'@SUM(A1)"),
  (" =2+2", "'=2+2"),
  ("\u{a0}=5+5\u{3000}", "'=5+5"),
  ("Tea; =6+6", "Tea;'=6+6"),
  ("Tea;=3+3", "Tea;'=3+3"),
  ("Tea\n=4+4", "Tea\n'=4+4"),
  ("9-5", "'9-5"),  // This would turn into a date.
]

test "no title or note breaks out of its cell in the spreadsheet, or runs as a formula" {
  play(() => {
    mo = manager()
    poll = open_poll(mo, titles: awkward_titles.map(it => it.0[..]))
    mo.send(poll.ballot(List.filled(awkward_titles.size, -1)))
    wait_for_deadline()
    for i, (note, _) in awkward_titles { poll.decide(mo, i, Ruling { note }) }
    sheet = downloaded_rows(mo, poll)
    expect sheet.size == 1 + awkward_titles.size
    for i, (_, cell) in awkward_titles {
      expect sheet[i + 1]
        == ["1", cell, "-1", "0", "1", "0", "1", "Unwanted", "", "", "Undecided", "", cell]
    }
  })
}

test "no cell is a formula, whatever a spreadsheet splits on and trims" {
  sign = each("=", "@", "+", "-")
  var titles = List<Text>()
  for opening in ["", "a,", "a;", "a\t", "a\r", "a\n"] {
    for gap in ["", " ", "\u{a0}", "\u{feff}", " \u{3000}", " \t "] {
      titles.push("{opening}{gap}{sign}SUM(A{titles.size})")
    }
  }

  play(() => {
    mo = manager()
    poll = open_poll(mo, titles: titles.map(title => title[..]))
    poll.close(mo)
    var text = downloaded_rows(mo, poll).map(cells => cells[1]).join(",")
    for separator in [";", "\t", "\r", "\n"] { text = text.replace(separator, ",") }
    formulas = text.split(',').list().filter(cell => cell.contains("{sign}SUM("))
    expect formulas.size == titles.size
    expect formulas.count(cell => unicode.trim(cell).starts_with(sign)) == 0
  })
}
