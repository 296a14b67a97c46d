// A closed poll.
import browser
import icons { Icon }
import locale
import ../../share/credits { Votes }
import ../../share/direction { isolated }
import ../../src/decisions { Plan }
import ../../src/results { Results, Standing }
import ./decision_list { DecisionList }
import ./mood_chart { MoodChart }
import ./my_votes_switch { MyVotesSwitch }
import ./ranking_table { RankingTable }
import ./spreadsheet
import ./vote_text { signed }

pub view PollResults(
  poll_id: Str,
  results: Results,
  plan: Plan,
  my_votes: Votes,
  may_manage: Bool,
) {
  // Results are often put on a big screen, so a person's own ballot is only shown if they ask.
  var shows_mine = false

  <div class="card verdict">
    <Icon name={icons.trophy}/>
    <h2>{verdict(results.standings)}</h2>
  </div>
  if results.budget is some(budget) and plan.left is some(left) {
    <dl class="stats">
      <div><dt>"Budget"</dt><dd>{budget.with_commas()}</dd></div>
      <div><dt>"The vote's picks"</dt><dd>{results.picked_total.with_commas()}</dd></div>
      <div><dt>"Committed"</dt><dd>{plan.committed.with_commas()}</dd></div>
      <div><dt>"Left"</dt><dd>{left.with_commas()}</dd></div>
    </dl>
  }
  <section>
    <hgroup>
      <h2>"A shrug or a fight?"</h2>
      <p>
        "Both come to a net of about zero. The further right an idea is, the stronger the feeling. Each dot shows its rank."
      </p>
    </hgroup>
    <MoodChart results={results}/>
  </section>
  <section>
    <header>
      <h2>"The ranking"</h2>
      <MyVotesSwitch is_on={edit @shows_mine}/>
      <button
        class="ghost"
        on.click={Files.download(
          File([spreadsheet.csv_of(results.standings, plan)], "results.csv")
        )}
      >
        <Icon name={icons.download}/>"Download CSV"
      </button>
    </header>
    if results.budget is not none {
      <p class="muted">
        "From the top, an idea is picked if its net is above zero and its price fits what's left of the budget. In a tie, the cheaper goes first."
      </p>
    }
    <RankingTable
      standings={results.standings}
      my_votes={if @shows_mine { copy my_votes } else { none }}
    />
  </section>
  <section>
    <h2>"Decisions"</h2>
    <DecisionList
      poll_id={poll_id}
      standings={results.standings}
      plan={plan}
      may_manage={may_manage}
    />
  </section>
}

// An idea can rank first without anyone wanting it, and then it isn't called a winner.
fn verdict(standings: [Standing]) -> Text {
  winners = standings.filter(standing => standing.rank == 1 and standing.net > 0)
  best = winners.first() else return "No idea had more votes for it than against it"
  titles = locale.list(winners.map(winner => "“{isolated(winner.wording.title)}”"))
  "{titles} {if winners.size == 1 { "comes" } else { "tie for" }} first, at {signed(best.net)}"
}
