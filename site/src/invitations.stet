// Inviting people, who then choose their own passwords by a mailed link.
import widgets/toasts
import ../../src/people
import ../../src/roles { Role }
import ./layout { Field }

pub view InvitationForm(is_admin: Bool) {
  <form
    class="card"
    on.submit={
      await Server.people.invite(form)
      form.reset()
      toasts.show("The invitation is on its way.", kind: :success)
    }
  >
    <h2>"Invite someone"</h2>
    <Field label="Their name" name="name" required autocomplete="off"/>
    <Field label="Their email" name="email" type="email" required autocomplete="off"/>
    <label>
      "Their role"
      <select name="role">
        for role in Role.all.filter(it => is_admin or it is :employee) key role {
          <option value={role}>{role.name}</option>
        }
      </select>
    </label>
    if is_admin {
      <small class="muted">
        "A manager runs polls. An admin also gives roles, and can demote or disable you."
      </small>
    }
    <button class="primary">"Invite"</button>
  </form>
}
