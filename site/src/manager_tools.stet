// The buttons with which a manager runs a poll.
import calls
import editing { Draft }
import icons { Icon }
import router
import widgets/dialog
import widgets/menus
import ../../src/polls { Outline }
import ./new_poll_screen { TermsFields }

pub view ManagerTools(poll: Outline) {
  live decision = calls.deciding_on(poll)
  var is_editing = false

  action delete() {
    skip if running

    detail = "Everything in it goes too, and can't be brought back."
    if await dialog.confirm(
      "Delete this poll?",
      detail: detail,
      accept: "Delete",
      is_destructive: true,
    ) {
      await Server.polls.delete(@decision.seen)
      router.push("/")
    }
  }

  <div class="row">
    <menus.Menu>
      view label() { "Manage" <Icon name={icons.chevron_down}/> }
      <menus.MenuItem on.click={@is_editing = true}>"Edit poll"</menus.MenuItem>
      <menus.MenuItem on.click={delete()}>"Delete poll"</menus.MenuItem>
    </menus.Menu>
    if @is_editing {
      <TermsEditor poll={poll} on.close={@is_editing = false}/>
    }
  </div>
}

view TermsEditor(poll: Outline, on.close) {
  var draft = Draft.of(poll.terms)

  <dialog.AlertDialog aria-label="Edit the poll" on.close={on.close()}>
    <form
      edits={edit @draft}
      key={poll.id}
      on.submit={
        await Server.polls.update(poll.id, form)
        on.close()
      }
    >
      <h2>"Edit the poll"</h2>
      <TermsFields terms={edit @draft}/>
      <footer>
        <button type="button" on.click={on.close()}>"Cancel"</button>
        <button class="primary">"Save"</button>
      </footer>
    </form>
  </dialog.AlertDialog>
}
