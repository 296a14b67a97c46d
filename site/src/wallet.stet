// Where a person's credits have gone.
import ../../share/credits { Allowance, Votes }

pub view Wallet(votes: Votes, allowance: Allowance) {
  live spent_for = votes.values().filter(count => count > 0).sum(credits.price)
  live spent = credits.cost(votes)

  <div class="wallet">
    <p class="balance">
      <strong>"{allowance - @spent}"</strong>
      " of {allowance.with_noun("credit", "credits")} left"
    </p>
    <div
      class="tokens"
      class.many={allowance > 100}
      class.very-many={allowance > 500}
      aria-hidden="true"
    >
      for token in 0..allowance {
        <i class.for={token < @spent_for} class.against={@spent_for <= token < @spent}></i>
      }
    </div>
    <p class="spending">
      <span class="for">"{@spent_for} spent for"</span>
      <span class="against">"{@spent - @spent_for} spent against"</span>
    </p>
  </div>
}
