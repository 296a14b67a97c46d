// The dialogs in which a manager says when voting closes.
import calls
import editing { Draft }
import locale
import time
import widgets/dialog
import ../../src/voting { Proposal }
import ./field { Field }

pub view OpenVotingDialog(proposal: Proposal, on.open: Moment, on.close) {
  var usual_deadline = end_of_day_in_a_week()
  live credits = proposal.poll.terms.allowance.with_noun("credit", "credits")

  fn open(deadline: Moment) { await on.open(deadline) }

  <dialog.AlertDialog aria-label="Open voting?" on.close={on.close()}>
    // allow(unchecked-edit): The field only suggests a time, and replaces nothing that's saved.
    <form on.submit={await open(form)}>
      <h2>"Open voting?"</h2>
      <p>
        "Everyone gets {@credits} to spend on {proposal.ideas.size.with_noun("idea", "ideas")}. "
        "After this, nobody can change the ideas or the allowance."
      </p>
      if proposal.poll.terms.budget is some(budget) {
        <p>"The budget of {budget.with_commas()} and the prices will be fixed too."</p>
      }
      <Field
        label="Voting closes"
        name="deadline"
        type="datetime-local"
        value={@usual_deadline}
        required
      />
      <footer>
        <button type="button" on.click={on.close()}>"Cancel"</button>
        <button class="primary">"Open it"</button>
      </footer>
    </form>
  </dialog.AlertDialog>
}

fn end_of_day_in_a_week() -> Moment? {
  day = try locale.local_date(Clock.now() + 24h * 7)
  locale.moment_at(day, try time.TimeOfDay.of(17, 0, 0))
}

pub view MoveDeadlineDialog(poll_id: Str, deadline: Moment, on.close) {
  var draft = Draft.of(deadline)

  <dialog.AlertDialog aria-label="Move the deadline" on.close={on.close()}>
    <form
      edits={edit @draft}
      key={poll_id}
      on.submit={
        await Server.voting.move_deadline(poll_id, form)
        on.close()
      }
    >
      <h2>"Move the deadline"</h2>
      <Field label="Voting closes" type="datetime-local" value={edit @draft} required/>
      <footer>
        <button type="button" on.click={on.close()}>"Cancel"</button>
        <button class="primary">"Save"</button>
      </footer>
    </form>
  </dialog.AlertDialog>
}
