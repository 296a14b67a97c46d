// Where a person's credits have gone.
import ../../share/credits { Allowance, Votes }
import ./spending

pub view Wallet(votes: Votes, allowance: Allowance) {
  live balance = spending.balance(votes, allowance)
  live spent_for = @balance.spent_for
  live spent = allowance - @balance.left

  <div class="wallet">
    <p class="balance">
      <strong>"{@balance.left}"</strong>
      " of {allowance.with_noun("credit", "credits")} left"
    </p>
    <div
      class="tokens"
      class.many={allowance > 100}
      class.very-many={allowance > 500}
      aria-hidden="true"
    >
      for token in 0..allowance {
        <i class.for={token < @spent_for} class.against={@spent_for <= token < @spent}></i>
      }
    </div>
    <p class="spending">
      <span class="for">"{@spent_for} spent for"</span>
      <span class="against">"{@balance.spent_against} spent against"</span>
    </p>
  </div>
}
