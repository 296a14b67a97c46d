// An idea's price, which is in money and not in credits.
import calls
import icons { Icon }
import widgets/dialog
import ../../share/direction { isolated }
import ../../share/money { Budget, Price }
import ../../share/plan { Pick }
import ../../src/ideas { Suggestion }
import ./field { Field }

pub view PriceTag(price: Price?, budget: Budget) {
  live is_over = price is some(amount) and amount > budget

  <span class="badge price-tag" class.warning={price is none or @is_over}>
    <Icon name={icons.tag}/>
    if price is some(amount) { "Price {amount.with_commas()}" } else { "No price yet" }
    if @is_over { ", over the budget" }
  </span>
}

pub view PickBadge(pick: Pick) {
  <span class="badge pick" class.success={pick is :picked} class.warning={pick is :does_not_fit}>
    {pick.label}
  </span>
}

pub view PriceDialog(poll_id: Str, idea: Suggestion, budget: Budget, on.close) {
  live on_screen = calls.deciding_on(idea)

  <dialog.AlertDialog aria-label="Price the idea" on.close={on.close()}>
    <form
      on.submit={
        await Server.ideas.set_price(poll_id, @on_screen.seen, form)
        on.close()
      }
    >
      <h2>"Price “{isolated(idea.wording.title)}”"</h2>
      if not idea.wording.description.is_blank() {
        <p class="description">{idea.wording.description}</p>
      }
      <PriceTag price={idea.price} budget={budget}/>
      <Field label="Price" name="price" type="number" value={idea.price} autofocus/>
      <small class="muted">"The budget is {budget.with_commas()}."</small>
      <footer>
        <button type="button" on.click={on.close()}>"Cancel"</button>
        <button class="primary">"Save"</button>
      </footer>
    </form>
  </dialog.AlertDialog>
}
