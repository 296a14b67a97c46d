// A poll that's open for voting. Votes stay on the page until they're saved as one ballot.
import calls { Seen }
import icons { Icon }
import locale
import router
import ../../share/credits { Allowance, Votes }
import ../../share/money { Budget }
import ../../share/turnout
import ../../src/ballots { MyBallot }
import ../../src/ideas { Suggestion }
import ./ballot_row { BallotRow }
import ./spending { Step }
import ./wallet { Wallet }

// `began_from` is the revision of the saved ballot that these are changes to.
pub data Unsaved { votes: Votes, began_from: Int }

pub view BallotPaper(
  poll_id: Str,
  allowance: Allowance,
  budget: Budget?,
  choices: [Suggestion],
  ballot_count: Int,
  saved: MyBallot,
  edit unsaved: Unsaved?,
) {
  live votes = @unsaved?.votes else saved.votes
  live is_changed = @votes != saved.votes
  live is_saving = Server.ballots.save.pending_for(poll_id) is not none

  task guard_changes {
    run while @is_changed

    await router.ask_before_leaving("Leave without saving your ballot?")
  }

  // Changes can come to match the saved ballot without a save being heard of here, as when its
  // reply is lost. If they were kept, they'd hide the next ballot that's saved elsewhere.
  task drop_settled_changes {
    run while @unsaved is not none and not @is_changed

    @unsaved = none
  }

  fn step(idea_id: Str, by: Step) {
    next = spending.press(@votes, allowance, idea_id, by) else return
    @unsaved = Unsaved { votes: next, began_from: @unsaved?.began_from else saved.revision }
  }

  if turnout.is_low(ballot_count) {
    <p class="alert warning">
      "Fewer than three ballots are in. If few people vote, the results could show how someone voted."
    </p>
  }
  if budget is some(limit) {
    <p class="muted">
      "Prices are money, from the budget of {limit.with_commas()}. Votes cost credits, whatever an idea's price."
    </p>
  }
  <div class="with-sidebar">
    <fieldset aria-label="Your votes" disabled={@is_saving}>
      <ul class="cards">
        for idea in choices {
          <BallotRow
            idea={idea}
            votes={@votes}
            allowance={allowance}
            budget={budget}
            on.step={step(idea.id, value)}
          />
        }
      </ul>
    </fieldset>
    <aside>
      <form
        class="card"
        on.submit={
          // allow(unchecked-edit): The warning below says if a newer ballot would be replaced.
          await Server.ballots.save(poll_id, Seen.of(saved.revision), @votes)
          @unsaved = none
        }
      >
        <Wallet votes={@votes} allowance={allowance}/>
        if @is_changed and @unsaved?.began_from != saved.revision {
          <p class="alert warning" role="alert">
            "You've saved another ballot somewhere else. Saving this one replaces it."
          </p>
        }
        <div class="row buttons">
          <button class="primary" disabled={not @is_changed and saved.saved_at is not none}>
            if @votes.is_empty() { "Save a blank ballot" } else { "Save ballot" }
          </button>
          if @is_changed {
            <button type="button" class="ghost" on.click={@unsaved = none}>"Undo changes"</button>
          }
        </div>
        <SaveStatus is_changed={@is_changed} saved_at={saved.saved_at}/>
      </form>
      <p class="secrecy muted">
        <Icon name={icons.eye_off}/>
        "Only you can see your ballot, and you can change it until the close. Nobody sees totals before then."
      </p>
    </aside>
  </div>
}

view SaveStatus(is_changed: Bool, saved_at: Moment?) {
  <p role="status">
    if is_changed {
      <span class="status warning">"Not saved yet"</span>
    } else if saved_at is some(moment) {
      <span class="status success">
        <span>"Saved" <span class="wide-only">" {locale.date_time(moment)}"</span></span>
      </span>
    } else {
      <span class="status">"No ballot yet"</span>
    }
  </p>
}
