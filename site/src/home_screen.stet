// The first screen, which lists the polls.
import icons { Icon }
import ../../src/account
import ../../src/polls
import ./layout { Shell }

view HomeScreen() at "/" in Shell {
  live all_polls = await Server.polls.list()
  live is_manager = await Server.account.is_manager()

  <header>
    <h1>"Polls"</h1>
    if @is_manager {
      <a class="button primary" href="/new-poll"><Icon name={icons.plus}/>"New poll"</a>
    }
  </header>
  if @all_polls.is_empty() { <p class="empty">"There are no polls yet."</p> }
  <ul class="list">
    for summary in @all_polls key summary.poll.id {
      <li><h3><a href="/polls/{summary.poll.id}">{summary.poll.terms.question}</a></h3></li>
    }
  </ul>
}
