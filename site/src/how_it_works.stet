// The rules, for someone who hasn't voted this way before.
import ../../share/credits
import ./credit_square { CreditSquare }

pub view HowItWorks() {
  <div class="card stack">
    <h2>"Louder costs more"</h2>
    <ol>
      for count in 1..=4 {
        <li>
          <CreditSquare side={count} room={4}/>
          <b>{count.with_noun("vote", "votes")}</b>
          " "
          <small>{credits.vote_cost(count).with_noun("credit", "credits")}</small>
        </li>
      }
    </ol>
    <p>
      "Everyone gets the same credits, to vote for or against any idea. Each extra vote on one idea costs more than the last, so shout only where it matters to you."
    </p>
    <p>"Nobody sees totals before the close, not even the manager."</p>
  </div>
}
