// One idea on a ballot, with the buttons that vote on it.
import icons { Icon }
import ../../share/credits { Allowance, Votes }
import ../../share/money { Budget }
import ../../src/ideas { Suggestion }
import ./credit_square { CreditSquare }
import ./idea_board { IdeaText }
import ./pricing { PriceTag }
import ./spending { Offer, Step }
import ./vote_text { describe_votes }

pub view BallotRow(
  idea: Suggestion,
  votes: Votes,
  allowance: Allowance,
  budget: Budget?,
  on.step: Step,
) {
  live count = votes.get(idea.id) else 0

  <li class="card ballot-row" class.for={@count > 0} class.against={@count < 0}>
    <div class="text">
      <IdeaText wording={idea.wording}/>
      if budget is some(limit) { <PriceTag price={idea.price} budget={limit}/> }
    </div>
    <div class="stepper">
      <StepButton
        label="Vote against {idea.wording.title}"
        by={-1}
        offer={spending.offer(votes, allowance, idea.id, -1)}
        on.step={on.step(value)}
      />
      <output aria-label="Your votes on {idea.wording.title}">{describe_votes(@count)}</output>
      <StepButton
        label="Vote for {idea.wording.title}"
        by={1}
        offer={spending.offer(votes, allowance, idea.id, 1)}
        on.step={on.step(value)}
      />
    </div>
    <div class="cost">
      <CreditSquare side={@count.abs()} room={allowance.isqrt()}/>
      <small>{credits.vote_cost(@count).with_noun("credit", "credits")}</small>
    </div>
  </li>
}

// A button that moves by one vote, and says what that would cost. One that can't be afforded isn't
// `disabled`, since it would then drop the keyboard's focus.
view StepButton(label: Str, by: Step, offer: Offer, on.step: Step) {
  live extra = offer.extra

  <div class="step">
    <button
      type="button"
      class="icon"
      aria-label={label}
      aria-disabled={offer.count is none}
      on.click={on.step(by)}
    >
      <Icon name={if by > 0 { icons.thumbs_up } else { icons.thumbs_down }}/>
    </button>
    <small>
      if @extra > 0 { "costs {@extra}" } else if @extra < 0 { "frees {-@extra}" }
    </small>
  </div>
}
