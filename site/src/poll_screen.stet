// One poll. What it shows depends on the poll's stage, and follows that as it changes.
import ../../src/ballots
import ../../src/decisions
import ../../src/ideas
import ../../src/people
import ../../src/polls
import ../../src/results
import ../../src/voting { Proposal }
import ./ballot_paper { BallotPaper, Unsaved }
import ./idea_board { IdeaBoard }
import ./layout { Shell }
import ./manager_tools { ManagerTools }
import ./poll_facts { PollFacts }
import ./poll_results { PollResults }

view PollScreen(id: Text) at "/polls/{id}" in Shell {
  live summary = await Server.polls.one(id)
  live listed_ideas = await Server.ideas.list(id)
  live ballot = await Server.ballots.mine(id)
  live results = await Server.results.of_poll(id)
  live plan = await Server.decisions.of_poll(id)
  live voter_count = await Server.people.voter_count()
  live poll = @summary.poll
  live terms = @poll.terms
  live suggestions = @listed_ideas.map(listed => listed.idea)

  // This outlasts the ballot paper, so that someone who is caught by the close can be told.
  var unsaved: Unsaved? = none

  <title>{@terms.question}</title>
  <header>
    <hgroup>
      <h1>{@terms.question}</h1>
      if not @terms.description.is_blank() { <p class="description">{@terms.description}</p> }
    </hgroup>
    if @summary.may_manage {
      <ManagerTools
        proposal={Proposal { poll: @poll, ideas: @suggestions }}
        ballot_count={@summary.ballot_count}
        voter_count={@voter_count}
      />
    }
  </header>
  <PollFacts summary={@summary} voter_count={@voter_count}/>
  match @poll.status {
    :collecting => <IdeaBoard
      poll_id={id}
      listed_ideas={@listed_ideas}
      budget={@terms.budget}
      may_manage={@summary.may_manage}
    />
    :voting(_) => {
      <BallotPaper
        poll_id={id}
        allowance={@terms.allowance}
        budget={@terms.budget}
        choices={@suggestions}
        ballot_count={@summary.ballot_count}
        saved={@ballot}
        unsaved={edit @unsaved}
      />
    }
    :closed(_) => {
      if @unsaved is some(changes) and changes.votes != @ballot.votes {
        <p class="alert warning" role="alert">
          "Voting closed before you saved your last changes, so they weren't counted."
        </p>
      }
      if @results is some(results) {
        <PollResults
          poll_id={id}
          results={results}
          plan={@plan}
          my_votes={@ballot.votes}
          may_manage={@summary.may_manage}
        />
      }
    }
  }
}
