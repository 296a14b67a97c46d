// The example in README.md, step by step. If this has to change, so does that.
import test_tabs { BrowserTab, css, open_tab }
import server/scenarios { checkpoint }
import ./main { play }
import ./office { list_field, mailed_code, shows, sign_in_by_form }

const titles: List<Text> = ["Quiet room", "Dog day", "Plants"]

fn vote(tab: BrowserTab, counts: [Int], credits_left: Int) {
  tab.click("Polls")
  tab.click("Cast your votes")
  for i, count in counts {
    for _ in 0..count.abs() {
      tab.click("Vote {if count > 0 { "for" } else { "against" }} {titles[i]}")
    }
  }

  expect tab.is_visible("{credits_left} of 25 credits left")
  tab.click("Save ballot")
}

test "the example in README.md runs as shown" with scenarios, test_tabs {
  play(() => {
    (you, since) = (open_tab("/"), checkpoint())
    sign_in_by_form(you, "admin@example.com")
    you.click("People")
    you.click("Invite a list")
    you.paste(list_field, "Ann, ann@example.com\nBo, bo@example.com")
    you.click("Invite them")
    expect you.is_visible("Invited 2 people.")

    [ann, bo] = ["ann@example.com", "bo@example.com"].map(address => {
      tab = open_tab("/reset#{mailed_code(address, since)}", browser: address)
      tab.type("Password", "a-password")
      tab.click("Set password")
      tab.click("Sign in with it")
      sign_in_by_form(tab, address)
      tab
    }) else panic("two were invited")

    you.click("Polls")
    you.click("New poll")
    you.type("Question", "What next?")
    you.type("Credits for each person", "25")
    you.click("Start collecting ideas")
    for title in titles {
      you.type("Idea", title)
      you.click("Add idea")
    }

    you.click("Open voting")
    you.click("Open it")
    vote(you, [3, 4, 0], credits_left: 0)
    vote(ann, [2, -4, 1], credits_left: 4)
    vote(bo, [4, 0, 0], credits_left: 9)

    expect shows(you, "3 ballots") and you.is_visible("0 still to vote")
    you.click("Manage")
    you.click("Close now")
    you.click("Close voting")
    for tab in [you, ann, bo] {
      expect shows(tab, "“Quiet room” comes first, at +9")
      columns =
        [".placing", ".net", ".against", ".for", ".mood"].map(it => tab.texts(css(".ranking {it}")))
      expect List.filled_by(3, row => columns.map(cells => cells[row]).join("|")) == [
        "1 Quiet room|+9|0|9 from 3 people|Wanted",
        "2 Plants|+1|0|1 from 1 person|Nobody cares",
        "3 Dog day|0|4 from 1 person|4 from 1 person|Divisive",
      ]
    }
  })
}
