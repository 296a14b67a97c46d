// Where a manager decides on one idea.
import calls
import widgets/dialog
import ../../share/direction { isolated }
import ../../share/plan { needs_note, Progress }
import ../../src/decisions { ListedDecision }
import ../../src/results { Standing }
import ./decision_history { latest_ruling, LatestDecision }
import ./field { Field }
import ./pricing { PickBadge }

// `left` is none if the poll has no budget.
pub view DecisionDialog(
  poll_id: Str,
  standing: Standing,
  history: [ListedDecision],
  left: Int?,
  on.close,
) {
  live on_screen = calls.deciding_on(Int(history.size))

  // The fields don't follow someone else's decision, or their note could end up in this one.
  var start = latest_ruling(history)
  var progress = @start.progress
  live must_explain = standing.pick is some(pick) and needs_note(pick, @progress)

  <dialog.AlertDialog aria-label="Decide on the idea" on.close={on.close()}>
    <form
      on.submit={
        await Server.decisions.record(poll_id, standing.id, @on_screen.seen, form)
        on.close()
      }
    >
      <h2>"Decide on “{isolated(standing.wording.title)}”"</h2>
      if standing.pick is some(pick) and standing.price is some(price) {
        <p><PickBadge pick={pick}/> " at a price of {price.with_commas()}"</p>
      }
      <LatestDecision history={history}/>
      <label>
        "Decision"
        <select name="progress" value={edit @progress} autofocus>
          for choice in Progress.all { <option value={choice.name}>{choice.label}</option> }
        </select>
      </label>
      if @progress.commits() and left is some(rest) {
        available = rest + (latest_ruling(history).amount else 0)
        <Field
          label="Amount"
          name="amount"
          type="number"
          value={@start.amount else standing.price}
          required
        />
        <small class="muted">"The budget has {available.with_commas()} for this idea."</small>
      }
      <div>
        <label>
          if @must_explain { "Note (say why)" } else { "Note (optional)" }
          <textarea name="note" value={@start.note}></textarea>
        </label>
      </div>
      <small class="muted">
        "Everyone will see this with your name, and it stays on the record."
      </small>
      <footer>
        <button type="button" on.click={on.close()}>"Cancel"</button>
        <button class="primary">"Save"</button>
      </footer>
    </form>
  </dialog.AlertDialog>
}
