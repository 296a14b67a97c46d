// Scenes run the real main on a simulated network, disk and clock.
import calls { Edit }
import test_tabs { css }
import server/scenarios
import ./ballots
import ./ideas
import ./office { joined }  // so that stet eval has it
import ./office { OpenPoll, proposal, signed_in, suggestions, today_at, wait_for_deadline }
import ./polls
import ./results
import ./rows { Wording }

// Starts a new server, and runs a scene.
pub fn play(scene: fn()) { play_on([], scene) }

// Starts the server with these files in its data folder.
pub fn play_on(saved: [(Str, [u8])], scene: fn()) {
  paths = saved.map(((name, _)) => Text("data/{name}"))
  files = List.filled_by(saved.size, i => (paths[i][..], saved[i].1))
  settings: [Str] = [
    "ADMIN_EMAIL=admin@example.com",
    "ADMIN_PASSWORD=a-password",
    "SMTP={scenarios.mail_relay_address("smtp")}",
    "MAIL_FROM=app@example.com",
    "SITE_URL=https://app.example",
  ]

  scenarios.run(main, settings: settings, files: files, scene)
}

// ## Old data
// A scene saved these files with the types in saved/0001. Ann's name is just U+200E. She and the
// admin have voted in a poll that's open until noon. A newer one is collecting ideas, and the admin
// has reworded hers. Its question is U+200E, and so is the first title in each.
const first_release = embed "../test/first_release/"

test "old data opens with an invisible title, and all of its poll's ballots" with scenarios {
  play_on(first_release, () => {
    ann = signed_in("ann")
    expect ann.send(Server.people.roster()).map(it => it.name) == ["Admin", "\u{200e}"]
    voted = copy ann.send(Server.polls.list())[1]
    expect voted.ballot_count == 2 and voted.has_voted
    wait_for_deadline()
    sent = ann.send(Server.results.of_poll(voted.poll.id)) else panic("it has closed")
    expect sent.standings.map(it => "{it.wording.title} {it.net}") == ["\u{200e} 5", "Dog day -5"]
  })
}

test "old ideas count as unedited, and an invisible one can be renamed or put to the vote"
    with scenarios, test_tabs {
  play_on(first_release, () => {
    admin = signed_in("admin")
    poll = copy admin.send(Server.polls.list())[0].poll
    expect poll.terms.question == "\u{200e}"
    tab = admin.open_tab("/polls/{poll.id}")
    expect tab.texts(css(".idea small")) == ["Suggested by Admin", "Suggested by \u{200e}"]
    if each(true, false) {
      tab.click("Edit \u{200e}")
      tab.type(css("dialog input"), "Plants")
      tab.click("Save")
      expect tab.texts(css(".idea h3")) == ["Plants", "Loud room"]
    }

    admin.send(Server.voting.open(proposal(admin, poll.id), today_at(12)))
  })
}

// A scene saved these with the types in saved/0002, before there were budgets. It has a poll at
// each stage, with three ballots in the closed one and Ann's in the open one.
const second_release = embed "../test/second_release/"

test "data from before there were budgets opens with its ideas, ballots and totals" with scenarios {
  play_on(second_release, () => {
    ann = signed_in("ann")
    listed = ann.send(Server.polls.list())
    expect listed.map(it => "{it.poll.terms.question} {it.ballot_count}")
      == ["Collecting 0", "Open 1", "Closed 3"]
    expect ann.send(Server.ideas.list(listed[0].poll.id))[0].editor == "mo"
    expect ann.send(Server.ballots.mine(listed[1].poll.id)).votes.values() == [3, -2]
    expect ann.send(Server.ballots.mine(listed[2].poll.id)).votes.values() == [6, 5, -6]
    sent = ann.send(Server.results.of_poll(listed[2].poll.id)) else panic("it has closed")
    expect sent.standings.map(it => "{it.wording.title} {it.net}")
      == ["Quiet room 20", "Nursing room 5", "Plants 1", "Hot desks -20"]
  })
}

test "an old closed poll has no money or picks, but has the new feeling and takes decisions"
    with scenarios, test_tabs {
  play_on(second_release, () => {
    mo = signed_in("mo")
    tab = mo.open_tab("/polls/{mo.send(Server.polls.list())[2].poll.id}")
    expect tab.texts(css("td .mood")) == ["Wanted", "A few care a lot", "Nobody cares", "Unwanted"]
    for (title, progress) in [("Hot desks", "Done"), ("Quiet room", "Declined")] {
      tab.click("Decide on {title}")
      tab.type("Decision", progress)
      expect tab.is_visible("Note (optional)") and not tab.is_visible("Amount")
      tab.click("Save")
    }

    expect tab.texts(css(".latest .badge")) == ["Declined", "Undecided", "Undecided", "Done"]
    for word in ["budget", "price", "pick", "committed"] {
      expect not tab.screen().lower_ascii().contains(word)
    }
  })
}

// A scene saved these with the types in saved/0003, before anyone was shown as still to vote. It
// has five accounts, and an open poll in which Ann, Bo and Mo have voted.
const third_release = embed "../test/third_release/"

test "a poll that was already open keeps its ballots, and shows how many are still to vote"
    with scenarios, test_tabs {
  play_on(third_release, () => {
    ann = signed_in("ann")
    id = copy ann.send(Server.polls.list())[0].poll.id
    expect ann.send(Server.ballots.mine(id)).votes.values() == [6, -5]
    tab = ann.open_tab("/polls/{id}")
    expect tab.is_visible("3 ballots") and tab.is_visible("2 still to vote")
  })
}

// A scene saved these before addresses had to be ASCII, or titles free of direction controls. Mo,
// Ann, Bo, Cy and jo@müller.example have accounts. An open poll has "Dog day" three times over, and
// no ballots. A newer one has a budget, and is collecting Ann's ideas.
pub const fourth_release = embed "../test/fourth_release/"

test "old data opens with an accented address and disguised titles, and its heading reads forwards"
    with scenarios, test_tabs {
  play_on(fourth_release, () => {
    mo = signed_in("mo")
    tab = mo.open_tab("/people")
    tab.click("Change jo@müller.example")
    tab.click("Disable")
    expect mo.send(Server.people.roster()).filter(it => it.is_disabled).map(it => it.name) == ["Jo"]

    id = copy mo.send(Server.polls.list())[1].poll.id
    poll = OpenPoll { id, idea_ids: suggestions(mo, id).map(it => it.id) }
    for name in ["ann", "bo", "cy"] { signed_in(name).send(poll.ballot([0, 0, 4])) }
    poll.close(mo)
    tab.visit("/polls/{id}")
    expect tab.texts(css(".placing b")) == ["\u{202e}yad goD", "Dog day", "Dog day\u{fffc}"]

    // An override ends with the isolate that it's in.
    expect tab.texts(css(".verdict h2"))
      == ["“\u{2066}\u{202e}yad goD\u{2069}” comes first, at +12"]
  })
}

test "an old title with a direction control stays through an edit, but can't be changed to another"
    with scenarios {
  play_on(fourth_release, () => {
    ann = signed_in("ann")
    poll_id = copy ann.send(Server.polls.list())[0].poll.id
    idea = copy suggestions(ann, poll_id)[1]
    retitled = Edit.of(idea.wording, Wording { title: "\u{2067}Chairs" })
    expect ann.send(Server.ideas.update(poll_id, idea.id, retitled)) fails e
      and e.message.contains("Retype it")

    described = Wording { title: "\u{2067}Desks", description: "Oak" }
    _ = ann.send(Server.ideas.update(poll_id, idea.id, Edit.of(idea.wording, described)))
    expect suggestions(ann, poll_id)[1].wording == described
  })
}
