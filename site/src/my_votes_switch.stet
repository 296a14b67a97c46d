// The switch that adds a person's own votes to the ranking.
import browser

// This is off whenever someone arrives. So it's a button and not a checkbox, since the page enters
// a field's value again after a reload or Back.
pub view MyVotesSwitch(edit is_on: Bool) {
  // The screen outlasts the end of a session, and the browser may freeze it for Back.
  task end_with_session {
    run while Server.session_ended

    @is_on = false
  }

  <button
    class="ghost"
    role="switch"
    aria-checked={@is_on}
    on.click={@is_on = not @is_on}
    on.mount={window.on_pagehide(_ => @is_on = false)}
  >
    "Show my votes"
  </button>
}
