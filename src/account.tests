import test_tabs { css, open_tab }
import server/scenarios { anonymous, checkpoint, start }
import ./main { play }
import ./office { joined, mailed_since, manager, sign_in_by_form, signed_in }
import ./people
import ./reset

test "signing in takes the right password, which its owner can change" with scenarios, test_tabs {
  play(() => {
    (_, tab) = (joined("ann"), open_tab("/"))
    sign_in_by_form(tab, "ann@example.com", password: "a-wrong-one")
    expect tab.is_visible("Those details don't match an account.")
    sign_in_by_form(tab, "ann@example.com")
    tab.visit("/account")
    tab.type("Current password", "a-password")
    tab.type("New password", "another-password")
    tab.click("Change password")
    expect tab.is_visible("Your password has been changed.")
  })
}

test "someone with no mouse can find out who is signed in" with scenarios, test_tabs {
  play(() => {
    expect joined("zebedee").open_tab("/account").has_text(css("main"), "signed in as zebedee")
  })
}

test "nobody gets a second allowance by respelling their address" with scenarios {
  play(() => {
    expect manager().send(Server.people.invite("Mo", "MO@Example.com", :employee)) fails e
      and e.message.contains("already has an account")
  })
}

test "a visitor is told to ask for an invitation, and a call to join is refused with no mail"
    with scenarios, test_tabs {
  play(() => {
    (tab, since) = (open_tab("/"), checkpoint())
    expect tab.is_visible("New here? Ask your office manager for an invitation.")
    expect not tab.screen().contains("Create an account")
    for code in [none, some(Text("123456"))] {
      joining = Server.account.join("Eve", "eve@example.com", "a-password", code)
      expect anonymous().send(joining) fails e
        and e.kind is :forbidden
        and e.message == "You need an invitation to join."
    }

    expect mailed_since(since).is_empty()
    expect anonymous().send(Server.account.sign_in("eve@example.com", "a-password")) fails _
  })
}

test "with no sender for its mail, the server lets people sign in, but sends no links"
    with scenarios {
  play(() => {
    (mo, _) = (manager(), joined("ann"))
    start(["MAIL_FROM="])
    expect signed_in("ann").send(Server.account.my_name()) == "ann"
    for (person, call) in [
      (mo, Server.people.invite("Bo", "bo@example.com", :employee)),
      (anonymous(), Server.reset.send_link("ann@example.com")),
    ] {
      expect person.send(call) fails e
        and e.kind is :forbidden
        and e.message == "This site can't send email yet."
    }
  })
}
