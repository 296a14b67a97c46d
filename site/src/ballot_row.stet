// One idea on a ballot, with the buttons that vote on it.
import icons { Icon }
import ../../share/credits { Allowance, VoteCount }
import ../../src/rows { Wording }
import ./credit_square { CreditSquare }
import ./idea_board { IdeaText }
import ./vote_text { describe_votes }

pub view BallotRow(
  wording: Wording,
  count: VoteCount,
  allowance: Allowance,
  credits_left: Int,
  on.change: VoteCount,
) {
  <li class="card ballot-row" class.for={count > 0} class.against={count < 0}>
    <div class="text"><IdeaText wording={wording}/></div>
    <div class="stepper">
      <Step
        label="Vote against {wording.title}"
        from={count}
        by={-1}
        credits_left={credits_left}
        on.step={on.change(value)}
      />
      <output aria-label="Your votes on {wording.title}">{describe_votes(count)}</output>
      <Step
        label="Vote for {wording.title}"
        from={count}
        by={1}
        credits_left={credits_left}
        on.step={on.change(value)}
      />
    </div>
    <div class="price">
      <CreditSquare side={count.abs()} room={allowance.isqrt()}/>
      <small>{credits.price(count).with_noun("credit", "credits")}</small>
    </div>
  </li>
}

// A button that moves by one vote, and says what that would cost. One that can't be afforded isn't
// `disabled`, since it would then drop the keyboard's focus.
view Step(label: Str, from: VoteCount, by: Int, credits_left: Int, on.step: VoteCount) {
  live to = VoteCount.of(from + by)
  live extra = credits.price(@to else from) - credits.price(from)
  live is_affordable = @to is not none and @extra <= credits_left

  <div class="step">
    <button
      type="button"
      class="icon"
      aria-label={label}
      aria-disabled={not @is_affordable}
      on.click={if @is_affordable and @to is some(count) { on.step(count) }}
    >
      <Icon name={if by > 0 { icons.thumbs_up } else { icons.thumbs_down }}/>
    </button>
    <small>
      if @extra > 0 { "costs {@extra}" } else if @extra < 0 { "frees {-@extra}" }
    </small>
  </div>
}
