// The buttons with which a manager runs a poll.
import calls
import editing { Draft }
import icons { Icon }
import router
import widgets/dialog
import widgets/menus
import ../../share/turnout
import ../../src/polls { Outline }
import ../../src/voting { Proposal }
import ./deadline_dialogs { MoveDeadlineDialog, OpenVotingDialog }
import ./isolated_changes { IsolatedChanges }
import ./new_poll_screen { TermsFields }

pub view ManagerTools(proposal: Proposal, ballot_count: Int, voter_count: Int) {
  <div class="row">
    match proposal.poll.status {
      :collecting => <CollectingTools proposal={proposal}/>
      :voting(deadline) => <VotingTools
        poll={proposal.poll}
        deadline={deadline}
        ballot_count={ballot_count}
        voter_count={voter_count}
      />
      :closed(_) => {}
    }
  </div>
}

view CollectingTools(proposal: Proposal) {
  live on_screen = calls.deciding_on(proposal)
  var is_editing = false
  var is_opening = false

  <ManageMenu poll={proposal.poll}>
    <menus.MenuItem on.click={@is_editing = true}>"Edit poll"</menus.MenuItem>
  </ManageMenu>
  <button class="primary" on.click={@is_opening = true}>
    <Icon name={icons.vote}/>"Open voting"
  </button>
  if @is_editing {
    <TermsEditor poll={proposal.poll} on.close={@is_editing = false}/>
  }
  if @is_opening {
    <OpenVotingDialog
      proposal={proposal}
      on.open={await Server.voting.open(@on_screen.seen, value)}
      on.close={@is_opening = false}
    />
  }
}

view VotingTools(poll: Outline, deadline: Moment, ballot_count: Int, voter_count: Int) {
  live on_screen = calls.deciding_on(poll)
  var is_moving = false

  action close() {
    skip if running

    detail = yet_to_vote(voter_count, ballot_count) + closing_warning(ballot_count)
    if await dialog.confirm("Close voting now?", detail: detail, accept: "Close voting") {
      await Server.voting.close_early(@on_screen.seen)
    }
  }

  <ManageMenu poll={poll}>
    <menus.MenuItem on.click={@is_moving = true}>"Move deadline"</menus.MenuItem>
    <menus.MenuItem on.click={close()}>"Close now"</menus.MenuItem>
  </ManageMenu>
  if @is_moving {
    <MoveDeadlineDialog poll_id={poll.id} deadline={deadline} on.close={@is_moving = false}/>
  }
}

fn yet_to_vote(voter_count: Int, ballot_count: Int) -> Text {
  waiting = turnout.still_to_vote(voter_count, ballot_count)
  if waiting == 0 { return "" }
  "{waiting.with_noun("person has", "people have")} yet to vote. "
}

fn closing_warning(ballot_count: Int) -> Text {
  warning = "Everyone will see the results, and voting can't be reopened."
  if not turnout.is_low(ballot_count) { return warning }
  "{warning} It can't close early with just one or two ballots, since the totals may give away how someone voted."
}

expect closing_warning(2).contains("give away") and not closing_warning(3).contains("give away")

view ManageMenu(poll: Outline, children: view()) {
  live on_screen = calls.deciding_on(poll)

  action delete() {
    skip if running

    detail = "Its ideas and any ballots go too, and can't be brought back."
    question = "Delete this poll?"
    if await dialog.confirm(question, detail: detail, accept: "Delete", is_destructive: true) {
      await Server.polls.delete(@on_screen.seen)
      router.push("/")
    }
  }

  <menus.Menu>
    view label() { "Manage" <Icon name={icons.chevron_down}/> }
    children()
    <menus.MenuItem on.click={delete()}>"Delete poll"</menus.MenuItem>
  </menus.Menu>
}

view TermsEditor(poll: Outline, on.close) {
  var draft = Draft.of(poll.terms)

  <dialog.AlertDialog aria-label="Edit the poll" on.close={on.close()}>
    <form
      edits={edit @draft}
      key={poll.id}
      on.submit={
        await Server.polls.update(poll.id, form)
        on.close()
      }
    >
      <h2>"Edit the poll"</h2>
      <TermsFields terms={edit @draft}/>
      <IsolatedChanges/>
      if poll.terms.budget is not none and @draft.budget.text().is_blank() {
        <p class="alert warning">"Removing the budget removes all prices."</p>
      }
      <footer>
        <button type="button" on.click={on.close()}>"Cancel"</button>
        <button class="primary">"Save"</button>
      </footer>
    </form>
  </dialog.AlertDialog>
}
