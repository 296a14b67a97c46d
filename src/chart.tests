// The chart of a closed poll's feelings. Its layout has tests of its own, in site/src/.
import test_tabs { BrowserTab, css }
import server/scenarios
import ./main { play }
import ./office { joined, lopsided_poll, manager, open_poll, shows, voted_poll, wait_for_deadline }
import ./spreadsheet { downloaded_rows }

with scenarios, test_tabs

// The plot runs from 48 to 732 across and from 14 to 434 down, and its scale is 20 votes.
test "the chart parts an ignored idea from a divisive one, though both come to 0" {
  play(() => {
    (mo, ann) = (manager(), joined("ann"))
    poll = voted_poll(mo, ann)
    poll.close(mo)
    tab = ann.open_tab("/polls/{poll.id}")

    expect dot_position(tab, "Lanyards: 0 for, 0 against") == "48,224"
    expect dot_position(tab, "Dog day: 8 for, 8 against") == "595,224"
    expect dot_position(tab, "Quiet room: 7 for, 0 against") == "287,151"
    expect dot_position(tab, "Hot desks: 1 for, 10 against") == "424,318"
    expect tab.texts(css(".wide-only .dot")) == ["1", "2", "3", "3", "5"]

    // Lanyards has no room for a name, between the edge and Plants.
    expect tab.texts(css(".dot-label")) == ["Quiet room", "Plants", "Dog day", "Hot desks"]
    expect tab.texts(css(".wide-only .volume-tick")) == ["0", "5", "10", "15", "20"]
    expect tab.texts(css(".wide-only .net-tick")) == ["+20", "+10", "0", "−10", "−20"]

    // The ideas have 35 votes among the five of them, so the quiet zone ends at 4.
    expect tab.attribute(css(".wide-only .zone.ignored"), "points") == "48,224 184,182 184,266"
    expect tab.attribute(css(".wide-only .zone.wanted"), "points") == "48,224 732,14 732,154"
    expect tab.attribute(css(".wide-only .zone.divisive"), "points") == "48,224 732,154 732,294"
    expect tab.texts(css(".group.ignored li")) == ["2 Plants", "3 Lanyards"]
    expect tab.texts(css(".group.divisive li")) == ["3 Dog day"]
  })
}

fn dot_position(tab: BrowserTab, label: Str) -> Text {
  circle = css(".wide-only [aria-label='{label}'] circle")
  "{tab.attribute(circle, "cx") else ""},{tab.attribute(circle, "cy") else ""}"
}

test "two close ideas with different feelings share a neutral dot, which is explained" {
  play(() => {
    mo = manager()
    poll = open_poll(mo, allowance: 1_000, titles: ["Quiet room", "Plants", "Dog day"])
    joined("ann").send(poll.ballot([25, 11, 10]))
    joined("bo").send(poll.ballot([25, 10, 10]))
    joined("cy").send(poll.ballot([25, -10, -10]))
    poll.close(mo)
    tab = mo.open_tab("/polls/{poll.id}")
    for (width, chart) in [(390, ".narrow-only"), (1280, ".wide-only")] {
      tab.resize(width, 800)
      expect tab.texts(css("{chart} .dot")) == ["1", "×2"]
      expect tab.texts(css("{chart} .dot.wanted")) == ["1"]
      expect tab.attribute(css("{chart} .dot.mixed"), "aria-label")
        == "Plants: 21 for, 10 against; Dog day: 20 for, 10 against"
      expect tab.has_text(css("{chart} .sharing"), "“×2” means that two ideas")
    }

    expect tab.texts(css(".group.wanted li")) == ["1 Quiet room", "2 Plants"]
    expect tab.texts(css(".group.divisive li")) == ["3 Dog day"]
    expect tab.texts(css(".placing b")) == ["Quiet room", "Plants", "Dog day"]
    expect tab.texts(css(".net")) == ["+75", "+11", "+10"]
    expect tab.texts(css("td .mood")) == ["Wanted", "Wanted", "Divisive"]
  })
}

test "a shared dot is only explained at a width that has one" {
  play(() => {
    mo = manager()
    poll = open_poll(mo, allowance: 1_000)
    mo.send(poll.ballot([18, 17, -9]))
    wait_for_deadline()
    tab = mo.open_tab("/polls/{poll.id}")
    expect tab.texts(css(".dot")) == ["1", "2", "3"] and not tab.screen().contains("×2")
    tab.resize(390, 800)
    expect tab.texts(css(".dot.wanted")) == ["×2"] and shows(tab, "“×2” means")
  })
}

test "an idea that a few care a lot about has its own label, color and list" {
  play(() => {
    mo = manager()
    poll = lopsided_poll(mo)
    tab = mo.open_tab("/polls/{poll.id}")
    feelings: List<Text> = [
      "Wanted", "Wanted", "A few care a lot", "Nobody cares", "A few care a lot",
    ]
    expect tab.texts(css(".net")) == ["+50", "+50", "+10", "+9", "−7"]
    expect tab.texts(css("td .mood")) == feelings
    expect tab.texts(css(".group.fervent li")) == ["3 Nursing room", "5 Music"]
    expect tab.texts(css(".group.ignored li")) == ["4 Plants"]
    expect tab.texts(css(".wide-only .dot.fervent")) == ["5"]
    expect tab.texts(css(".wide-only .zone-name.ignored")) == ["Few votes"]
    expect downloaded_rows(mo, poll)[1..].map(cells => cells[7]) == feelings
  })
}
