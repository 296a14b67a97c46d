// One poll.
import ../../src/ideas
import ../../src/polls
import ../../src/voting { Proposal }
import ./idea_board { IdeaBoard }
import ./layout { Shell }
import ./manager_tools { ManagerTools }
import ./poll_facts { PollFacts }

view PollScreen(id: Text) at "/polls/{id}" in Shell {
  live summary = await Server.polls.one(id)
  live listed_ideas = await Server.ideas.list(id)
  live poll = @summary.poll
  live terms = @poll.terms

  <title>{@terms.question}</title>
  <header>
    <hgroup>
      <h1>{@terms.question}</h1>
      if not @terms.description.is_blank() { <p class="description">{@terms.description}</p> }
    </hgroup>
    if @summary.may_manage {
      <ManagerTools proposal={Proposal { poll: @poll, ideas: @listed_ideas.map(it => it.idea) }}/>
    }
  </header>
  <PollFacts summary={@summary}/>
  if @poll.status is :collecting { <IdeaBoard poll_id={id} listed_ideas={@listed_ideas}/> }
}
