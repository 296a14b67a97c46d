// One idea's decisions, as the cards, the dialog and the spreadsheet show them.
import locale
import ../../share/direction { isolated }
import ../../src/decisions { ListedDecision, Plan }
import ../../src/rows { Ruling }

// Gives the oldest first.
pub fn history_of(plan: Plan, idea_id: Str) -> List<ListedDecision> {
  plan.histories.first_where(it => it.idea_id == idea_id)?.decisions else []
}

pub fn latest_ruling(history: [ListedDecision]) -> Ruling { history.last()?.ruling else Ruling {} }

pub view LatestDecision(history: [ListedDecision]) {
  <div class="latest">
    if history.last() is some(decision) {
      <DecisionText decision={decision}/>
    } else {
      <span class="badge">"Undecided"</span>
    }
  </div>
}

pub view EarlierDecisions(history: [ListedDecision]) {
  if history.size > 1 {
    earlier = history[..history.size - 1]
    <details>
      <summary>{earlier.size.with_noun("earlier decision", "earlier decisions")}</summary>
      for i, decision in earlier.reversed() key i { <DecisionText decision={decision}/> }
    </details>
  }
}

view DecisionText(decision: ListedDecision) {
  live ruling = decision.ruling

  <div class="decision">
    <p>
      <span
        class="badge"
        class.primary={@ruling.progress is :going_ahead}
        class.success={@ruling.progress is :done}
        class.danger={@ruling.progress is :declined}
      >
        {@ruling.progress.label}
      </span>
      if @ruling.amount is some(amount) { " {amount.with_commas()} committed" }
    </p>
    if not @ruling.note.is_blank() { <p class="note">{@ruling.note}</p> }
    <small class="muted">
      "{isolated(decision.manager)}, {locale.date_time(decision.made_at)}"
    </small>
  </div>
}
