// What has been decided about each of a closed poll's ideas.
import locale
import ../../share/direction { isolated }
import ../../src/decisions { ListedDecision, Plan }
import ../../src/results { Standing }
import ../../src/rows { Ruling }
import ./decision_dialog { DecisionDialog }
import ./pricing { PickBadge }

pub view DecisionList(poll_id: Str, standings: [Standing], plan: Plan, may_manage: Bool) {
  <ul class="cards decisions">
    for standing in standings {
      <DecisionCard
        poll_id={poll_id}
        standing={standing}
        history={history_of(plan, standing.id)}
        left={plan.left}
        may_manage={may_manage}
      />
    }
  </ul>
}

// Gives the oldest first.
pub fn history_of(plan: Plan, idea_id: Str) -> List<ListedDecision> {
  plan.histories.first_where(it => it.idea_id == idea_id)?.decisions else []
}

pub fn latest_ruling(history: [ListedDecision]) -> Ruling { history.last()?.ruling else Ruling {} }

view DecisionCard(
  poll_id: Str,
  standing: Standing,
  history: [ListedDecision],
  left: Int?,
  may_manage: Bool,
) {
  live title = standing.wording.title
  var is_deciding = false

  <li class="card decided">
    <div class="heading">
      <span class="rank {standing.mood.name}">{standing.rank}</span>
      <h3>{@title}</h3>
      if may_manage {
        <button class="small" aria-label="Decide on {@title}" on.click={@is_deciding = true}>
          "Decide"
        </button>
      }
    </div>
    if standing.pick is some(pick) and standing.price is some(price) {
      <p class="price-and-pick muted">"Price {price.with_commas()} " <PickBadge pick={pick}/></p>
    }
    <LatestDecision history={history}/>
    if history.size > 1 {
      earlier = history[..history.size - 1]
      <details>
        <summary>{earlier.size.with_noun("earlier decision", "earlier decisions")}</summary>
        for i, decision in earlier.reversed() key i { <DecisionText decision={decision}/> }
      </details>
    }
    if @is_deciding {
      <DecisionDialog
        poll_id={poll_id}
        standing={standing}
        history={history}
        left={left}
        on.close={@is_deciding = false}
      />
    }
  </li>
}

pub view LatestDecision(history: [ListedDecision]) {
  <div class="latest">
    if history.last() is some(decision) {
      <DecisionText decision={decision}/>
    } else {
      <span class="badge">"Undecided"</span>
    }
  </div>
}

view DecisionText(decision: ListedDecision) {
  live ruling = decision.ruling

  <div class="decision">
    <p>
      <span
        class="badge"
        class.primary={@ruling.progress is :going_ahead}
        class.success={@ruling.progress is :done}
        class.danger={@ruling.progress is :declined}
      >
        {@ruling.progress.label}
      </span>
      if @ruling.amount is some(amount) { " {amount.with_commas()} committed" }
    </p>
    if not @ruling.note.is_blank() { <p class="note">{@ruling.note}</p> }
    <small class="muted">
      "{isolated(decision.manager)}, {locale.date_time(decision.made_at)}"
    </small>
  </div>
}
