// What has been decided about each of a closed poll's ideas.
import ../../src/decisions { ListedDecision, Plan }
import ../../src/results { Standing }
import ./decision_dialog { DecisionDialog }
import ./decision_history { EarlierDecisions, history_of, LatestDecision }
import ./pricing { PickBadge }

pub view DecisionList(poll_id: Str, standings: [Standing], plan: Plan, may_manage: Bool) {
  <ul class="cards decisions">
    for standing in standings {
      <DecisionCard
        poll_id={poll_id}
        standing={standing}
        history={history_of(plan, standing.id)}
        left={plan.left}
        may_manage={may_manage}
      />
    }
  </ul>
}

view DecisionCard(
  poll_id: Str,
  standing: Standing,
  history: [ListedDecision],
  left: Int?,
  may_manage: Bool,
) {
  live title = standing.wording.title
  var is_deciding = false

  <li class="card decided">
    <div class="heading">
      <span class="rank {standing.mood.name}">{standing.rank}</span>
      <h3>{@title}</h3>
      if may_manage {
        <button class="small" aria-label="Decide on {@title}" on.click={@is_deciding = true}>
          "Decide"
        </button>
      }
    </div>
    if standing.pick is some(pick) and standing.price is some(price) {
      <p class="price-and-pick muted">"Price {price.with_commas()} " <PickBadge pick={pick}/></p>
    }
    <LatestDecision history={history}/>
    <EarlierDecisions history={history}/>
    if @is_deciding {
      <DecisionDialog
        poll_id={poll_id}
        standing={standing}
        history={history}
        left={left}
        on.close={@is_deciding = false}
      />
    }
  </li>
}
