// Which ideas the vote picks within a budget. Like the ranks, the picks aren't saved, since all
// that they come from is fixed at the close.
import ../share/money { Budget, Price }
import ../share/plan { Pick }
import ./state { State }

pub data Candidate { id: Text, net: Int, price: Price }
pub data Choice { idea: Candidate, pick: Pick }

// Gives nothing before the close, or for a poll with no budget.
pub fn of_poll(db: State, poll_id: Str) -> List<Choice> {
  claim if db.polls.row(poll_id) is some(poll)
      and poll.stage is :closed(saved)
      and poll.terms.budget is some(limit) {
    result.size == saved.tallies.size
      and spent(result) <= limit
      and every i in 0..result.size { is_fair(result[i], limit - spent(result[..i])) }
      and every choice in result {
        db.ideas.row((poll_id, choice.idea.id))?.price == choice.idea.price
          and any tally in saved.tallies {
            tally.idea_id == choice.idea.id and tally.net() == choice.idea.net
          }
      }
  } else {
    result.is_empty()
  }

  poll = db.polls.get(poll_id) else return []
  :closed(outcome) = poll.stage else return []
  budget = poll.terms.budget else return []
  candidates = outcome.tallies.map(tally => Candidate {
    id: tally.idea_id,
    net: tally.net(),
    price: db.ideas.get((poll_id, tally.idea_id))?.price else panic("voting needed its price"),
  })

  choose(candidates, budget)
}

// Takes the ideas in the order that they were suggested, and gives them as they were considered.
fn choose(candidates: [Candidate], budget: Budget) -> List<Choice> {
  claim is_permutation(result.map(choice => choice.idea), candidates)
  claim every i in 1..result.size {
    (first, next) = (result[i - 1].idea, result[i].idea)
    if first.net != next.net {
      first.net > next.net
    } else if first.price != next.price {
      first.price < next.price
    } else {
      appears_before(candidates, first, next)
    }
  }

  claim every i in 0..result.size { is_fair(result[i], budget - spent(result[..i])) }

  // The picks never overspend, and never leave enough for an idea that "doesn't fit".
  claim spent(result) <= budget
  claim every choice in result {
    if choice.pick is :does_not_fit { spent(result) + choice.idea.price > budget }
  }

  var choices = List<Choice>(), left: Int = budget
  in_order = candidates.sorted_by(it => (-it.net, it.price))
  for at, idea in in_order {
    invariant choices.map(choice => choice.idea) == in_order[..at]
    invariant left >= 0 and left + spent(choices) == budget
    invariant every i in 0..choices.size { is_fair(choices[i], budget - spent(choices[..i])) }
    invariant every choice in choices {
      if choice.pick is :does_not_fit { choice.idea.price > left }
    }

    pick: Pick = if idea.net <= 0 {
      :not_backed
    } else if idea.price <= left {
      :picked
    } else {
      :does_not_fit
    }

    if pick is :picked { left -= idea.price }
    choices.push(Choice { idea, pick })
  }

  choices
}

// Whether this is the right pick for its idea, given what the earlier picks left.
spec fn is_fair(choice: Choice, left: Int) -> Bool {
  Choice { idea, pick } = choice
  (pick is :not_backed) == (idea.net <= 0)
    and (pick is :picked) == (idea.net > 0 and idea.price <= left)
}

spec fn spent(choices: [Choice]) -> Int {
  choices.sum(choice => if choice.pick is :picked { Int(choice.idea.price) } else { 0 })
}

pub fn total(choices: [Choice]) -> Int {
  claim result == spent(choices)

  choices.filter(choice => choice.pick is :picked).sum(choice => choice.idea.price)
}

pub fn pick_for(choices: [Choice], idea_id: Str) -> Pick? {
  claim if result is some(pick) {
    any choice in choices { choice.idea.id == idea_id and choice.pick == pick }
  } else {
    every choice in choices { choice.idea.id != idea_id }
  }

  choices.first_where(choice => choice.idea.id == idea_id)?.pick
}
