// One poll.
import ../../src/ideas
import ../../src/polls
import ./idea_board { IdeaBoard }
import ./layout { Shell }
import ./manager_tools { ManagerTools }

view PollScreen(id: Text) at "/polls/{id}" in Shell {
  live summary = await Server.polls.one(id)
  live listed_ideas = await Server.ideas.list(id)
  live terms = @summary.poll.terms

  <title>{@terms.question}</title>
  <header>
    <hgroup>
      <h1>{@terms.question}</h1>
      if not @terms.description.is_blank() { <p class="description">{@terms.description}</p> }
    </hgroup>
    if @summary.may_manage { <ManagerTools poll={@summary.poll}/> }
  </header>
  <ul class="facts">
    <li>"{@terms.allowance.with_noun("credit", "credits")} each"</li>
  </ul>
  <IdeaBoard poll_id={id} listed_ideas={@listed_ideas}/>
}
