// Inviting people, who then choose their own passwords by a mailed link.
import calls
import unicode
import widgets/dialog
import widgets/toasts
import ../../share/direction { isolated }
import ../../share/typed_text { check_address_is_ascii, UserName }
import ../../src/people
import ../../src/roles { Role }
import ./field { Field }
import ./invitees

pub view InvitationForm(is_admin: Bool) {
  <form
    class="card"
    on.submit={
      await Server.people.invite(form)
      form.reset()
      toasts.show("The invitation is on its way.", kind: :success)
    }
  >
    <h2>"Invite someone"</h2>
    <Field label="Their name" name="name" required autocomplete="off"/>
    <Field label="Their email" name="email" type="email" required autocomplete="off"/>
    <label>
      "Their role"
      <select name="role">
        for role in Role.all.filter(it => is_admin or it is :employee) key role {
          <option value={role}>{role.name}</option>
        }
      </select>
    </label>
    if is_admin {
      <small class="muted">
        "A manager runs polls. An admin also gives roles, and can demote or disable you."
      </small>
    }
    <button class="primary">"Invite"</button>
  </form>
}

pub view InviteListDialog(on.close) {
  var pasted = ""
  var problems: List<Text> = []

  // Only the lines that fail are left in the field, so trying again invites nobody twice.
  fn invite_all() {
    lines = @pasted.lines().filter(line => not line.is_blank()).map(line => Text(line))
    shared = invitees.shared_addresses(lines)
    var failed = List<Text>()
    @problems = []
    for line in lines {
      await invite_line(line, shared) catch refusal {
        @problems.push("{isolated(line)}: {refusal.message}")
        failed.push(line)
      }
    }

    @pasted = failed.join("\n")
    toasts.show("Invited {(lines.size - failed.size).with_noun("person", "people")}.")
    if failed.is_empty() { await on.close() }
  }

  <dialog.AlertDialog aria-label="Invite a list of employees" on.close={on.close()}>
    <form on.submit={await invite_all()}>
      <h2>"Invite a list of employees"</h2>
      <label>
        "A name and an address on each line"
        <textarea value={edit @pasted} placeholder="Ann Lee, ann@example.com" required></textarea>
      </label>
      for i, problem in @problems key i { <p class="alert danger" role="alert">{problem}</p> }
      <footer>
        <button type="button" on.click={on.close()}>"Close"</button>
        <button class="primary">"Invite them"</button>
      </footer>
    </form>
  </dialog.AlertDialog>
}

fn invite_line(line: Text, shared_addresses: Set<Text>) {
  invitee = invitees.parse(line)
  name = UserName.of(invitee.name) else fail calls.invalid("That name is too long.")

  // The server checks this too, but a refusal from there also makes the page warn that the text may
  // not have been saved. It comes before the next check, since no edit of another line would help.
  check_address_is_ascii(invitee.email)

  // The server would take the second line for a fresh invitation, and rename the first's account.
  if shared_addresses.has(unicode.fold_simple(invitee.email)) {
    fail calls.invalid("Another line has the same address. Correct or remove one.")
  }

  await Server.people.invite(name, invitee.email, :employee)
}
