// The first screen, which lists the polls, starting with those that need something from the person.
import icons { Icon }
import ../../src/account
import ../../src/people
import ../../src/polls { Summary }
import ./how_it_works { HowItWorks }
import ./layout { Shell }
import ./poll_facts { PollFacts }

view HomeScreen() at "/" in Shell {
  live all_polls = await Server.polls.list()
  live is_manager = await Server.account.is_manager()
  live voter_count = await Server.people.voter_count()
  live waiting = @all_polls.count(needs_vote)

  <header>
    <hgroup>
      <h1>"Polls"</h1>
      if @waiting > 0 {
        <p>"{@waiting.with_noun("poll is", "polls are")} waiting for your vote."</p>
      }
    </hgroup>
    if @is_manager {
      <a class="button" href="/new-poll"><Icon name={icons.plus}/>"New poll"</a>
    }
  </header>
  <div class="with-sidebar">
    <div>
      if @all_polls.is_empty() { <NoPolls is_manager={@is_manager}/> }
      <ul class="cards">
        for summary in @all_polls.sorted_by(it => Int(next_step(it))) key summary.poll.id {
          <PollCard summary={summary} voter_count={@voter_count}/>
        }
      </ul>
    </div>
    <aside><HowItWorks/></aside>
  </div>
}

// The most pressing is first.
table NextStep | label: Str {
  vote         | "Cast your votes"
  review       | "Review your ballot"
  suggest      | "Suggest an idea"
  read         | "See the results"
}

fn next_step(summary: Summary) -> NextStep {
  match summary.poll.status {
    :voting(_) => if summary.has_voted { :review } else { :vote }
    :collecting => :suggest
    :closed(_) => :read
  }
}

fn needs_vote(summary: Summary) -> Bool { next_step(summary) is :vote }

view PollCard(summary: Summary, voter_count: Int) {
  live poll = summary.poll

  <li class="card stack poll">
    <hgroup>
      <h3><a href="/polls/{@poll.id}">{@poll.terms.question}</a></h3>
      if not @poll.terms.description.is_blank() {
        <p class="description">{@poll.terms.description}</p>
      }
    </hgroup>
    <PollFacts summary={summary} voter_count={voter_count}/>
    <div class="row">
      <a class="button" class.primary={needs_vote(summary)} href="/polls/{@poll.id}">
        {next_step(summary).label}
        <Icon name={icons.arrow_right}/>
      </a>
      if summary.has_voted { <span class="status success end">"You voted"</span> }
    </div>
  </li>
}

view NoPolls(is_manager: Bool) {
  <div class="card empty">
    <Icon name={icons.vote}/>
    <h2>"There are no polls yet."</h2>
    if is_manager {
      <p>
        <a href="/people">"Invite your colleagues"</a>
        ", and then "
        <a href="/new-poll">"start collecting ideas"</a> "."
      </p>
    } else {
      <p>"When a manager starts one, it will appear here."</p>
    }
  </div>
}
