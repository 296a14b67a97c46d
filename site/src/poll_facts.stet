// The line under a poll's question.
import icons { Icon }
import locale
import ../../share/turnout
import ../../src/polls { Summary }

pub view PollFacts(summary: Summary, voter_count: Int) {
  live poll = summary.poll

  <ul class="facts">
    match @poll.status {
      :collecting => <li><span class="badge warning">"Collecting ideas"</span></li>
      :voting(deadline) => {
        <li><span class="badge success">"Voting is open"</span></li>
        <li><Icon name={icons.clock}/>"Closes {locale.date_time(deadline)}"</li>
      }
      :closed(closed_at) => {
        <li><span class="badge">"Closed"</span></li>
        <li><Icon name={icons.clock}/>{locale.date_time(closed_at)}</li>
      }
    }
    <li><Icon name={icons.lightbulb}/>{summary.idea_count.with_noun("idea", "ideas")}</li>
    <li><Icon name={icons.coins}/>"{@poll.terms.allowance.with_noun("credit", "credits")} each"</li>
    if @poll.terms.budget is some(budget) {
      <li><Icon name={icons.banknote}/>"Budget {budget.with_commas()}"</li>
    }
    if @poll.status is not :collecting {
      <li><Icon name={icons.vote}/>{summary.ballot_count.with_noun("ballot", "ballots")}</li>
    }
    if @poll.status is :voting(_) {
      waiting = turnout.still_to_vote(voter_count, summary.ballot_count)
      <li><Icon name={icons.users}/>"{waiting.with_commas()} still to vote"</li>
    }
  </ul>
}
