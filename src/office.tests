// What the scenes share.
import test_tabs { BrowserTab, css }
import server/scenarios { TestClient, becomes_true }
import ./ideas { Suggestion }
import ./people { invited }
import ./polls { Outline }
import ./rows { Terms, Wording }

// Mo is a manager, but not an admin.
pub fn manager() -> TestClient { invited("mo", :manager).0 }

pub fn new_poll(mo: TestClient, allowance: Int = 30, question: Str = "What next?") -> Text {
  mo.send(Server.polls.create(Terms { question, allowance }))
}

pub fn outline(person: TestClient, poll_id: Str) -> Outline {
  person.send(Server.polls.one(poll_id)).poll
}

pub fn suggest(person: TestClient, poll_id: Str, title: Str) -> Text {
  person.send(Server.ideas.add(poll_id, Wording { title }))
}

pub fn suggestions(person: TestClient, poll_id: Str) -> List<Suggestion> {
  person.send(Server.ideas.list(poll_id)).map(listed => listed.idea)
}

// Waits a little, since someone else's change may be on its way.
pub fn shows(tab: BrowserTab, text: Str) -> Bool {
  becomes_true(10s, () => tab.has_text(css("body"), text))
}
