import test_tabs { BrowserTab, css }
import server/scenarios {
  Checkpoint, TestClient, anonymous, becomes_true, checkpoint, last_as_reply, wait,
}
import ./main { play }
import ./office {
  accept_invitation, each_invisible_text, id_of, joined, list_field, mailed_code, mailed_since,
  manager, open_poll, pasted_by, sign_in_by_form, signed_in,
}
import ./people
import ./polls
import ./reset
import ./roles { Role }

test "an admin invites someone as a manager, demotes them, and disables them"
    with scenarios, test_tabs {
  play(() => {
    (office, since) = (signed_in("admin").open_tab("/account"), checkpoint())
    office.click("People")
    office.type("Their name", "ann")
    office.type("Their email", "ann@example.com")
    office.type("Their role", "manager")
    office.click("Invite")
    accept_invitation("ann@example.com", since)

    ann = signed_in("ann")
    expect ann.send(Server.people.list()).size == 2
    office.click("Change ann@example.com")
    office.click("Make employee")
    expect ann.send(Server.people.list()) fails e and e.kind is :forbidden
    office.click("Change ann@example.com")
    office.click("Disable")
    expect office.texts(css("td b")) == ["Admin", "ann"]
    expect office.has_text(css("tbody tr:last-child"), "employee Disabled")
    expect ann.send(Server.people.list()) fails e and e.kind is :signed_out
  })
}

test "managers can't give a role, or change their equals or an admin" with scenarios {
  play(() => {
    (ann, _) = (joined("ann", :manager), joined("bo", :manager))
    inviting = Server.people.invite("cy", "cy@example.com", :manager)
    expect ann.send(inviting) fails e and e.kind is :forbidden
    for person in ann.send(Server.people.list()) {
      expect ann.send(Server.people.set_disabled(person.id, true)) fails e and e.kind is :forbidden
    }
  })
}

test "an admin can disable another, even the first, but not themselves" with scenarios {
  play(() => {
    (ann, first) = (joined("ann", :admin), signed_in("admin"))
    ann.send(Server.people.set_disabled(id_of(ann, "admin"), true))
    expect first.send(Server.people.list()) fails e and e.kind is :signed_out
    expect ann.send(Server.people.set_disabled(id_of(ann, "ann"), true)) fails e
      and e.kind is :forbidden
  })
}

fn each_role() -> Role { Role.all[each(0..Role.all.size)] }

test "a second invitation takes nothing away, whatever the roles" with scenarios {
  play(() => {
    (admin, first, second) = (signed_in("admin"), each_role(), each_role())
    var since = checkpoint()
    admin.send(Server.people.invite("Ann", "ann@example.com", first))
    var code = mailed_code("ann@example.com", since)

    since = checkpoint()
    is_refused = admin.send(Server.people.invite("Ann", "Ann@example.com", second)) fails _
    expect admin.send(Server.people.list())[1].role.rank() == max(first.rank(), second.rank())
    expect is_refused == (second.rank() < first.rank())

    if not is_refused { code = mailed_code("ann@example.com", since) }
    anonymous().send(Server.reset.set_password(code, "a-password"))
  })
}

test "a manager invites a pasted list, and is left with the lines that failed"
    with scenarios, test_tabs {
  play(() => {
    lines: [Str] = [
      "Ann Lee, ann@example.com",
      "Bo",
      "",
      "Mo mo@example.com",
      "Cy <cy@example.com>",
    ]
    office = pasted_by(manager(), lines)
    expect office.is_visible("Invited 2 people.")
    expect office.value(list_field) == "Bo\nMo mo@example.com"
    expect office.texts(css("dialog .alert")) == [
      "Bo: Give a name and one address.",
      "Mo mo@example.com: That name or email address already has an account.",
    ]

    office.type(list_field, "Bo bo@example.com")
    office.click("Invite them")
    expect office.texts(css("td b")) == ["Admin", "Ann Lee", "Bo", "Cy", "mo"]
  })
}

test "pasting the whole office doesn't demote a manager who has yet to accept"
    with scenarios, test_tabs {
  play(() => {
    admin = signed_in("admin")
    admin.send(Server.people.invite("Mo", "mo@example.com", :manager))
    office = pasted_by(admin, ["Ann ann@example.com", "Mo mo@example.com"])
    expect admin.send(Server.people.list()).map(it => it.role) == [:admin, :manager, :employee]
    expect office.has_text(css("dialog .alert"), "already been invited as manager")
  })
}

test "an invisible name is refused as blank, even in a pasted list" with scenarios, test_tabs {
  play(() => {
    (admin, name) = (signed_in("admin"), each_invisible_text())
    expect admin.send(Server.people.invite(name, "ann@example.com", :employee)) fails e
      and e.message == "Enter a name of up to 100 characters."

    unnamed = "{name} ann@example.com"
    tab = pasted_by(admin, [unnamed, "\u{200b} bo@example.com", "Cy\u{200e} cy@example.com"])
    expect tab.is_visible("Invited 1 person.")
    expect tab.texts(css("dialog .alert")).count(it => it.ends_with("Give a name and one address."))
      == 2
  })
}

const name_in_pieces = "Give just the name, in one piece, before or after the address."
const address_is_shared = "Another line has the same address. Correct or remove one."

const not_ascii =
  "An address can't have accents or other characters outside ASCII, since signing in wouldn't work."

fn expect_left(tab: BrowserTab, lines: [Str], reason: Str) {
  expect tab.value(list_field) == lines.join("\n")
  expect tab.texts(css("dialog .alert")) == lines.map(line => "{line.replace("\t", " ")}: {reason}")
}

fn names_seen_by(person: TestClient) -> List<Text> {
  person.send(Server.people.roster()).map(it => it.name)
}

test "a pasted row with more than a name and an address invites nobody" with scenarios, test_tabs {
  play(() => {
    (mo, ann) = (manager(), joined("ann"))
    since = checkpoint()
    lines: [Str] = [
      "Eve Lee\teve@example.com\t07700 900123\t52,000",
      "Flo Yu, Sales, flo@example.com",
      "Gil Roy gil@example.com 52000",
      "hal@example.com,Hal,Orr",
    ]
    tab = pasted_by(mo, lines)
    expect names_seen_by(ann) == ["Admin", "mo", "ann"] and mailed_since(since).is_empty()
    expect_left(tab, lines, name_in_pieces)
  })
}

test "a pasted name may be on either side, in quotes or beside empty columns"
    with scenarios, test_tabs {
  play(() => {
    mo = manager()
    tab = pasted_by(mo, [
      "Zoë Müller, zoe@example.com",
      "bo@example.com\tBo Chu\t\t",
      `"Fox, Cy" <cy@example.com>;`,
      "Di O'Neil di@example.com",
    ])
    expect tab.is_visible("Invited 4 people.")
    expect names_seen_by(mo)[2..] == ["Zoë Müller", "Bo Chu", "Fox Cy", "Di O'Neil"]
  })
}

test "an address outside ASCII is refused, but the form's spelling of one can sign in and vote"
    with scenarios, test_tabs {
  play(() => {
    mo = manager()
    poll = open_poll(mo)
    lines: [Str] = ["Jo, jo@müller.example", "José, josé@example.com", "Kit, kit@example.com"]
    office = pasted_by(mo, lines)
    expect office.is_visible("Invited 1 person.")
    expect not office.screen().contains("may not have been saved")
    expect_left(office, lines[..2], not_ascii)
    for address in ["jo@müller.example", "josé@example.com"] {
      expect mo.send(Server.people.invite("Jo", address, :employee)) fails e
        and e.message == not_ascii
    }

    wait(20s)
    since = checkpoint()
    office.click("Close")
    office.type("Their name", "Jo")
    office.type("Their email", "jo@müller.example")
    office.click("Invite")
    expect mo.send(Server.people.list())[2..].map(it => it.email)
      == ["kit@example.com", "jo@xn--mller-kva.example"]

    accept_invitation("jo@xn--mller-kva.example", since)
    tab = anonymous().open_tab("/polls/{poll.id}")
    sign_in_by_form(tab, "jo@müller.example")
    tab.click("Vote for Plants")
    tab.click("Save ballot")
    expect mo.send(Server.polls.one(poll.id)).ballot_count == 1
  })
}

test "an address that its link can't be mailed to is refused" with scenarios {
  play(() => {
    address = each("jo@-example.com", "jo@example-.com", "jo%x@example.com", "jo!@example.com")
    expect signed_in("admin").send(Server.people.invite("Jo", address, :employee)) fails e
      and e.message == "Mail can't be sent to that address."
  })
}

test "an invitation is refused for its role, then its name, and then its address" with scenarios {
  play(() => {
    (mo, since) = (manager(), checkpoint())
    invitations: [(Str, Str, Role, Str)] = [
      ("\u{200e}", "josé@example.com", :manager, "You aren't allowed to do that."),
      ("\u{200e}", "josé@example.com", :employee, "Enter a name of up to 100 characters."),
      ("Jo", "josé@-example.com", :employee, not_ascii),
      ("Jo", "jo@-example.com", :employee, "Mail can't be sent to that address."),
      ("Jo", "jo@@example.com", :employee, "That isn't a valid name or email address."),
    ]

    for (name, address, role, reason) in invitations {
      expect mo.send(Server.people.invite(name, address, role)) fails e and e.message == reason
    }

    expect names_seen_by(mo) == ["Admin", "mo"] and mailed_since(since).is_empty()
  })
}

test "a pasted line is refused for its shape, its name's length, ASCII, and then a shared address"
    with scenarios, test_tabs {
  play(() => {
    (mo, longest_name) = (manager(), "a".repeat(100))
    refused: List<(Text, Text)> = [
      ("{"b".repeat(101)}, bé@example.com", "That name is too long."),
      ("Jo, josé@example.com", not_ascii),
      ("Joe, josé@example.com", not_ascii),
      ("Dan, Sales, dan@example.com", name_in_pieces),
      ("Dana, dan@example.com", address_is_shared),
    ]

    left = refused.map(it => it.0).join("\n")
    tab = pasted_by(mo, ["{longest_name}, al@example.com", left])
    expect tab.is_visible("Invited 1 person.") and names_seen_by(mo)[2..] == [longest_name]
    expect not tab.screen().contains("may not have been saved") and tab.value(list_field) == left
    expect tab.texts(css("dialog .alert")) == refused.map(((line, reason)) => "{line}: {reason}")
  })
}

// Each goes into an ordinary address, at any of several places.
fn oddities() -> List<Text> {
  typed = "é ß \u{212a} \u{ff41} я X 0 - . _ + ' / % ! =? # \\ ( : xn-- {"a".repeat(60)}"
  typed.words().list().map(word => Text(word))
}

fn odd_addresses() -> List<Text> {
  plain = "jo@office.example"
  oddities().flat_map(odd => [0, 1, 3, 5, 9, 17].map(at => Text("{plain[..at]}{odd}{plain[at..]}")))
}

test "whoever is invited gets a link, and can sign in by typing that address"
    with scenarios, test_tabs {
  set_time_limit(5m)
  address = copy odd_addresses()[each(0..odd_addresses().size)]
  play(() => {
    (admin, since) = (signed_in("admin"), checkpoint())
    if admin.send(Server.people.invite("Jo", address, :employee)) fails e {
      expect e.kind is :invalid and names_seen_by(admin) == ["Admin"]
      return
    }

    // The mail may spell the address another way, as in ".jo"@office.example.
    [recipient] = mailed_since(since) else panic("one link is mailed")
    accept_invitation(recipient, since)
    tab = anonymous().open_tab("/account")
    sign_in_by_form(tab, address)
    expect tab.is_visible("You're signed in as Jo.")
  })
}

test "lines that share an address invite nobody, until they're told apart"
    with scenarios, test_tabs {
  play(() => {
    (mo, since) = (manager(), checkpoint())
    (dan, eli, dana) =
      ("Dan Fox, dan@example.com", "Eli Wu, eli@example.com", "Dana Fox, Dan@example.com")
    tab = pasted_by(mo, [dan, eli, dana])
    for toast in ["Invited 1 person.", "Invited 0 people."] {
      expect tab.is_visible(toast) and mailed_since(since) == ["eli@example.com"]
      expect_left(tab, [dan, dana], address_is_shared)
      tab.click("Invite them")
    }

    tab.type(list_field, "{dan}\nDana Fox, dana@example.com")
    tab.click("Invite them")
    expect tab.is_visible("Invited 2 people.")
    expect names_seen_by(mo)[2..] == ["Eli Wu", "Dan Fox", "Dana Fox"]

    expect mailed_since(since).size == 3
    (old_code, later) = (mailed_code("eli@example.com", since), checkpoint())
    expect pasted_by(mo, [eli]).is_visible("Invited 1 person.")
    expect mailed_code("eli@example.com", later) != old_code and names_seen_by(mo).size == 5
  })
}

// `owner` is whose address it is. There are few of them, so that lines often share one.
table Address | typed: Str         | owner: Str | can_be_invited: Bool {
  dan         | "dan@example.com"  | "dan"      | true
  shouted     | "DAN@Example.COM"  | "dan"      | true
  eli         | "eli@example.com"  | "eli"      | true
  flo         | "flo@example.com"  | "flo"      | true
  taken       | "mo@example.com"   | "mo"       | false
  accented    | "josé@example.com" | "josé"     | false
  unmailable  | "gil@-example.com" | "gil"      | false
}

type Shape = name_first | name_last | from_mail | no_name | extra_column
type PastedLines = List<(Address, Shape)> where 1 <= it.size <= 5

table line_of(name: Str, address: Str, shape: Shape) -> Text {
  _ | _ | :name_first   => "{name}, {address}"
  _ | _ | :name_last    => "{address}\t{name}"
  _ | _ | :from_mail    => "\"{name}\" <{address}>;"
  _ | _ | :no_name      => address
  _ | _ | :extra_column => "{name}\t{address}\t52,000"
}

test "each pasted line invites one person, or stays in the box with a reason" (drawn: PastedLines)
    with scenarios, test_tabs {
  set_time_limit(5m)
  var lines = List<Text>(), left = List<Text>(), accounts = List<Text>()
  for i, (address, shape) in drawn {
    line = line_of("Person {i}", address.typed, shape)
    lines.push(line)
    is_alone = drawn.count(it => it.0.owner == address.owner) == 1
    if is_alone and address.can_be_invited and shape is not (:no_name | :extra_column) {
      accounts.push("Person {i} {address.typed}")
    } else {
      left.push(line)
    }
  }

  play(() => {
    (mo, since) = (manager(), checkpoint())
    tab = pasted_by(mo, lines.map(line => line[..]))
    expect mo.send(Server.people.list())[2..].map(it => "{it.name} {it.email}") == accounts
    expect tab.is_visible("Invited {accounts.size.with_noun("person", "people")}.")
    expect mailed_since(since).size == accounts.size
    expect tab.count(css("dialog .alert")) == left.size
    expect left.is_empty() or tab.value(list_field) == left.join("\n")
  })
}

// ## What an employee sees

fn roster_on(tab: BrowserTab) -> List<Text> {
  wait(10s)  // Someone else's change may be on its way.
  tab.texts(css("tbody td"))
}

test "an employee sees a manager's second account, but not that it has voted"
    with scenarios, test_tabs {
  play(() => {
    (mo, ann) = (manager(), joined("ann"))
    (poll, since) = (open_poll(mo), checkpoint())
    mo.send(Server.people.invite("Sam", "mo+2@example.com", :employee))
    tab = ann.open_tab("/")
    tab.click("People")
    others: List<Text> = ["Admin", "Active", "ann", "Active", "mo", "Active"]
    expect roster_on(tab) == others + ["Sam", "Invited"]

    accept_invitation("mo+2@example.com", since)
    expect roster_on(tab) == others + ["Sam", "Active"]
    signed_in("mo+2").send(poll.ballot([5]))
    expect roster_on(tab) == others + ["Sam", "Active"]

    disabling = Server.people.set_disabled(id_of(mo, "mo+2"), true)
    expect ann.send(disabling) fails e and e.kind is :forbidden
    expect ann.send(Server.people.invite("Di", "di@example.com", :employee)) fails e
      and e.kind is :forbidden
    mo.send(disabling)
    expect roster_on(tab) == others + ["Sam", "Disabled"]
    expect tab.count(css("main form")) == 0 and tab.count(css("tbody button")) == 0
    expect not tab.is_visible("Invite a list")
  })
}

test "an employee is sent no address, role or id, and a visitor is refused" with scenarios {
  play(() => {
    ann = joined("ann")
    signed_in("admin")
      .send(Server.people.invite("Sam", each("a@example.com", "z@example.com"), each_role()))
    expect ann.post_call(Server.people.roster()).json_at("2")
      == `{"number":3,"name":"Sam","is_invited":true,"is_disabled":false}`
    expect anonymous().send(Server.people.roster()) fails e and e.kind is :signed_out
  })
}

test "a manager who is demoted with People open is left with an employee's list"
    with scenarios, test_tabs {
  play(() => {
    (admin, tab) = (signed_in("admin"), manager().open_tab("/people"))
    expect tab.is_visible("admin@example.com")
    admin.send(Server.people.set_role(id_of(admin, "mo"), :employee))
    expect roster_on(tab) == ["Admin", "Active", "mo", "Active"]
    expect not tab.screen().contains("example.com") and not tab.screen().contains("permission")
  })
}

type Step = invite | accept | disable | enable | withdraw | promote
type History = List<Step> where it.size <= 6

// The second account has the manager's own name, so it mustn't be merged with theirs.
test "an employee sees an account as it is, whatever has been done to it" (history: History)
    with scenarios, test_tabs {
  set_time_limit(5m)
  play(() => {
    (admin, mo) = (signed_in("admin"), manager())
    (tab, since) = (joined("ann").open_tab("/people"), checkpoint())
    var id = "", is_withdrawn = false, is_invited = true, is_disabled = false
    for step in [Step.invite] + history {
      reply = match step {
        :invite => mo.post_call(Server.people.invite("mo", "mo+2@example.com", :employee))
        :accept => anonymous().post_call(
          Server.reset.set_password(mailed_code("mo+2@example.com", since), "a-password")
        )
        :disable | :enable => mo.post_call(Server.people.set_disabled(id, step is :disable))
        :withdraw => mo.post_call(Server.people.withdraw(id))
        :promote => admin.post_call(Server.people.set_role(id, :manager))
      }

      if reply.status() == 200 {
        match step {
          :invite => (id, is_withdrawn) = (id_of(mo, "mo+2"), false)
          :accept => is_invited = false
          :disable | :enable => is_disabled = step is :disable
          :withdraw => (is_withdrawn, is_disabled) = (true, false)
          :promote => {}
        }
      }

      // An account that could ever have voted never leaves the list.
      expect is_invited or not is_withdrawn

      var expected: List<Text> = ["Admin", "Active", "ann", "Active", "mo", "Active"]
      if not is_withdrawn { expected += ["mo", status_text(is_invited, is_disabled)] }
      expect roster_on(tab) == expected
    }
  })
}

table status_text(is_invited: Bool, is_disabled: Bool) -> Text {
  false | false => "Active"
  true  | false => "Invited"
  false | true  => "Disabled"
  true  | true  => "Invited Disabled"
}
