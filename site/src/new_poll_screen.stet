// Where a manager starts a poll.
import editing { Draft }
import router
import ../../src/account
import ../../src/polls
import ../../src/rows { Terms }
import ./field { Field }
import ./layout { Shell }

view NewPollScreen() at "/new-poll" in Shell {
  live is_manager = await Server.account.is_manager()

  <title>"New poll"</title>
  if @is_manager { <NewPollForm/> } else { <p class="empty">"Only a manager can start a poll."</p> }
}

view NewPollForm() {
  var draft = Draft<Terms>.blank()

  <hgroup>
    <h1>"New poll"</h1>
    <p>"Everyone suggests ideas first. You can change all of this until you open voting."</p>
  </hgroup>
  <form
    class="card form-card"
    edits={edit @draft}
    key={1}
    on.submit={
      id = await Server.polls.create(form)
      router.push("/polls/{id}")
    }
  >
    <TermsFields terms={edit @draft}/>
    <footer>
      <button type="button" on.click={router.push("/")}>"Cancel"</button>
      <button class="primary">"Start collecting ideas"</button>
    </footer>
  </form>
}

pub view TermsFields(edit terms: Draft<Terms>) {
  <Field
    label="Question"
    placeholder="What would make the office better?"
    value={edit @terms.question}
    required
    autofocus
  />
  <div>
    <label>"Background (optional)" <textarea value={edit @terms.description}></textarea></label>
  </div>
  <Field label="Credits for each person" type="number" value={edit @terms.allowance} required/>
  if @terms.allowance.value() is some(allowance) {
    <small class="muted">
      "That buys at most {allowance.isqrt().with_noun("vote", "votes")} on one idea."
    </small>
  }
  <Field label="Budget (optional)" type="number" value={edit @terms.budget}/>
  <small class="muted">
    "This is money, and not credits. With a budget, each idea needs a price before voting opens."
  </small>
}
