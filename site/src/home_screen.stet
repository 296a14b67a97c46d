// The first screen, which lists the polls.
import icons { Icon }
import ../../src/account
import ../../src/polls
import ./layout { Shell }

view HomeScreen() at "/" in Shell {
  live all_polls = await Server.polls.list()
  live is_manager = await Server.account.is_manager()

  <header>
    <h1>"Polls"</h1>
    if @is_manager {
      <a class="button primary" href="/new-poll"><Icon name={icons.plus}/>"New poll"</a>
    }
  </header>
  if @all_polls.is_empty() { <p class="empty">"There are no polls yet."</p> }
  <ul class="list">
    for poll in @all_polls { <li><h3>{poll.terms.question}</h3></li> }
  </ul>
}
