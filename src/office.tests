// What the scenes share. `Server.FILE.NAME(…)` makes the call that the page would. A client's
// `send` sends it and returns the result, or fails as it would on the page. `post_call` returns the
// whole reply.
import calls { Edit, ExportCall, Seen }
import test_tabs { BrowserTab, css }
import time
import server/scenarios {
  Checkpoint, TestClient, anonymous, as_user, becomes_true, checkpoint, last_as_reply, wait,
}
import ../share/credits { Votes }
import ../share/money { Budget, Price }
import ./account
import ./ballots
import ./decisions
import ./ideas { Suggestion }
import ./people
import ./polls { Outline }
import ./reset
import ./roles { Role }
import ./rows { Ruling, Terms, Wording }
import ./voting { Proposal }

// ## People
// Someone whose login is "ann" has the address ann@example.com, and the password "a-password".

// Returns someone whom the admin has invited, once they've accepted and signed in. Their name is
// their login, unless it's given.
pub fn joined(login: Str, role: Role = :employee, name: Str? = none) -> TestClient {
  (address, since) = (Text("{login}@example.com"), checkpoint())
  signed_in("admin").send(Server.people.invite(name else login, address, role))
  accept_invitation(address, since)
  signed_in(login)
}

// Mo is a manager, but not an admin.
pub fn manager() -> TestClient { joined("mo", :manager) }

// The settings in `play` add an admin, who is `signed_in("admin")`.
pub fn signed_in(login: Str) -> TestClient {
  signing_in = Server.account.sign_in("{login}@example.com", "a-password")
  as_user(login).with_login(anonymous().post_call(signing_in))
}

pub fn sign_in_by_form(tab: BrowserTab, address: Str, password: Str = "a-password") {
  tab.type("Email", address)
  tab.type("Password", password)
  tab.click("Sign in")
}

pub fn accept_invitation(address: Str, since: Checkpoint) {
  anonymous().send(Server.reset.set_password(mailed_code(address, since), "a-password"))
}

// Returns the code at the end of the link in the newest mail to this address.
pub fn mailed_code(address: Str, since: Checkpoint) -> Text {
  to_them: Text = "MAIL {address}"
  expect becomes_true(20s, () => not since.outgoing_calls(to_them).is_empty())
  link = copy last_as_reply(since.outgoing_calls(to_them)).body.lines()[0]
  Text(link.cut('#').1 else panic("the mail starts with a link"))
}

// Gives the address of each mail that has been sent, in alphabetical order.
pub fn mailed_since(since: Checkpoint) -> List<Text> {
  wait(20s)  // Mail is sent in the background.
  since.outgoing_calls("MAIL").map(mail => Text(mail.text.words().list()[1])).sorted()
}

pub fn id_of(mo: TestClient, login: Str) -> Text {
  everyone = mo.send(Server.people.list())
  copy (everyone.first_where(it => it.email == "{login}@example.com") else panic("not listed")).id
}

pub const list_field = "A name and an address on each line"

// Returns a manager's tab, once they've pasted these lines and pressed "Invite them".
pub fn pasted_by(mo: TestClient, lines: [Str]) -> BrowserTab {
  tab = mo.open_tab("/people")
  tab.click("Invite a list")
  tab.paste(list_field, lines.join("\n"))
  tab.click("Invite them")
  tab
}

// ## Polls

pub fn new_poll(
  mo: TestClient,
  allowance: Int = 30,
  question: Str = "What next?",
  budget: Budget? = none,
) -> Text {
  mo.send(Server.polls.create(Terms { question, allowance, budget }))
}

pub fn outline(person: TestClient, poll_id: Str) -> Outline {
  person.send(Server.polls.one(poll_id)).poll
}

pub fn suggest(person: TestClient, poll_id: Str, title: Str) -> Text {
  person.send(Server.ideas.add(poll_id, Wording { title }))
}

pub fn suggestions(person: TestClient, poll_id: Str) -> List<Suggestion> {
  person.send(Server.ideas.list(poll_id)).map(listed => listed.idea)
}

pub fn suggestion(person: TestClient, poll_id: Str, id: Str) -> Suggestion {
  copy (suggestions(person, poll_id).first_where(it => it.id == id) else panic("it's listed"))
}

pub fn price_at(person: TestClient, poll_id: Str, id: Str, price: Price?) {
  person.send(Server.ideas.set_price(poll_id, Seen.of(suggestion(person, poll_id, id)), price))
}

pub fn set_budget(person: TestClient, poll_id: Str, budget: Budget?) {
  terms = outline(person, poll_id).terms
  _ = person.send(Server.polls.update(poll_id, Edit.of(terms, Terms { ..terms, budget })))
}

// A scene starts just after 09:00 on this day.
pub fn today_at(hour: Int) -> Moment {
  time.parse("2027-03-01T{hour.zero_pad(2)}:00:00Z") else panic("that's an hour")
}

pub fn proposal(person: TestClient, poll_id: Str) -> Seen<Proposal> {
  Seen.of(Proposal { poll: outline(person, poll_id), ideas: suggestions(person, poll_id) })
}

pub data OpenPoll { id: Text, idea_ids: List<Text> }

// Starts a poll in which people can vote until noon.
pub fn open_poll(
  mo: TestClient,
  allowance: Int = 30,
  titles: [Str] = ["Quiet room", "Dog day", "Plants"],
  question: Str = "What next?",
) -> OpenPoll {
  id = new_poll(mo, allowance, question)
  idea_ids = titles.map(title => suggest(mo, id, title))
  mo.send(Server.voting.open(proposal(mo, id), today_at(12)))
  OpenPoll { id, idea_ids }
}

// Starts one that has a budget too. `author` suggests the ideas, and Mo prices them.
pub fn priced_poll(
  mo: TestClient,
  author: TestClient,
  budget: Budget,
  priced: [(Text, Price)],
) -> OpenPoll {
  id = new_poll(mo, allowance: 100, budget: budget)
  idea_ids = priced.map(((title, _)) => suggest(author, id, title))
  for i, (_, price) in priced { price_at(mo, id, idea_ids[i], price) }
  mo.send(Server.voting.open(proposal(mo, id), today_at(12)))
  OpenPoll { id, idea_ids }
}

// `counts` has the votes on each idea, in the poll's order.
pub fn OpenPoll.ballot(self, counts: [Int], replacing: Int = 0) -> ExportCall<()> {
  var votes = Votes()
  for i, count in counts {
    if count != 0 { votes[@idea_ids[i]] = count }
  }

  Server.ballots.save(@id, Seen.of(replacing), votes)
}

pub fn OpenPoll.saved_votes(self, person: TestClient) -> List<Int> {
  votes = person.send(Server.ballots.mine(@id)).votes
  @idea_ids.map(id => votes.get(id) else 0)
}

pub fn OpenPoll.close(self, mo: TestClient) {
  mo.send(Server.voting.close_early(Seen.of(outline(mo, @id))))
}

// `idea` is its position in the poll. This goes by the decisions that the person can see now.
pub fn OpenPoll.decision(self, person: TestClient, idea: Int, ruling: Ruling) -> ExportCall<()> {
  count = person.send(Server.decisions.of_poll(@id)).histories[idea].decisions.size
  Server.decisions.record(@id, @idea_ids[idea], Seen.of(Int(count)), ruling)
}

pub fn OpenPoll.decide(self, person: TestClient, idea: Int, ruling: Ruling) {
  person.send(@decision(person, idea, ruling))
}

// This ends every open poll, even one that has too few ballots to close early.
pub fn wait_for_deadline() { wait(3h) }

// ## Polls that have been voted in

// Desks has the most votes against, and Dog day the most in all. Dog day and Lanyards both come to
// 0. Ann's first ballot is replaced, and her ballot in another poll mustn't be counted.
pub fn voted_poll(mo: TestClient, ann: TestClient) -> OpenPoll {
  titles: [Str] = ["Hot desks", "Lanyards", "Dog day", "Quiet room", "Plants"]
  poll = open_poll(mo, allowance: 100, titles: titles)
  ann.send(open_poll(mo).ballot([3, 3, 3]))
  ann.send(poll.ballot([0, 10]))
  ann.send(poll.ballot([-4, 0, 8, 3, 0], replacing: 1))
  joined("bo").send(poll.ballot([-6, 0, -5, 2, 1]))
  mo.send(poll.ballot([1, 0, -3, 2, 0]))
  poll
}

// Ten people back the first two ideas, and five of them also vote on one of the others.
pub fn lopsided_poll(mo: TestClient) -> OpenPoll {
  titles: [Str] = ["Quiet room", "Coffee machine", "Nursing room", "Plants", "Music"]
  poll = open_poll(mo, allowance: 100, titles: titles)
  others: List<List<Int>> = [[6], [4], [0, 5], [0, 4], [0, 0, -7], [], [], [], [], []]
  for i, rest in others { joined("voter{i}").send(poll.ballot([5, 5] + rest)) }
  poll.close(mo)
  poll
}

const priced_ideas: List<(Text, Price)> = [
  ("Quiet room", 3_000),
  ("Standing desks", 2_500),
  ("Coffee machine", 1_500),
  ("Bike rack", 800),
  ("Dog day", 0),
  ("Plants", 200),
  ("Hot desks", 0),
]

// An open poll with a budget of 5,000. Its three ballots pick Quiet room, Bike rack and Dog day.
pub fn budgeted_poll(mo: TestClient, ann: TestClient) -> OpenPoll {
  poll = priced_poll(mo, ann, 5_000, priced_ideas)
  ann.send(poll.ballot([5, 3, 2, 2, 4, 0, -2]))
  joined("bo").send(poll.ballot([4, 3, 2, 2, -3, 1, -2]))
  joined("cy").send(poll.ballot([3, 3, 2, 2, 1, -1, -1]))
  poll
}

// ## Screens and typed text

// Waits a little, since someone else's change may be on its way.
pub fn shows(tab: BrowserTab, text: Str) -> Bool {
  becomes_true(10s, () => tab.has_text(css("body"), text))
}

pub fn each_invisible_text() -> Text {
  each("\u{200e}", "\u{ad}", "\u{200e} \u{200f}", "\u{fff9}\u{fffa}\u{fffb}\u{fffc}")
}
