// What everyone sees once a poll has closed.
import server/backend { User }
import ../share/money { Budget, Price }
import ../share/moods { Mood }
import ../share/plan { Pick }
import ./access
import ./picks
import ./ranking { Placing }
import ./rows { Tally, Wording }
import ./state { State }

// It has a price and a pick if its poll has a budget.
pub data Standing {
  key id: Text,
  wording: Wording,
  rank: Int,
  net: Int,
  mood: Mood,
  tally: Tally,
  price: Price?,
  pick: Pick?,
}

// The best idea is first. One with fewer votes than `quiet_below` is in the chart's gray area.
pub data Results { standings: List<Standing>, quiet_below: Int, budget: Budget?, picked_total: Int }

// Gives none until the close.
export query of_poll(user: User, db: State, poll_id: Text) -> Results? {
  claim succeeds == db.polls.has(poll_id)
  claim if succeeds {
    (result is not none) == (db.polls.row(poll_id)?.stage is some(:closed(_)))
  }

  // What's sent is the totals that were saved at the close, as `ranking` orders and judges them.
  claim if succeeds and result is some(sent) {
    db.polls.row(poll_id)?.stage is some(:closed(saved))
      and sent.standings.map(it => Placing { tally: it.tally, rank: it.rank })
        == ranking.rank(saved.tallies)
      and sent.quiet_below == ranking.quiet_limit(saved.tallies)
  }

  claim if succeeds and result is some(sent) {
    every standing in sent.standings {
      standing.net == standing.tally.votes_for - standing.tally.votes_against
        and db.polls.row(poll_id) is some(poll)
        and standing.mood == ranking.mood(standing.tally, sent.quiet_below, poll.terms.allowance)
    }
  }

  // No idea is shown with another's votes.
  claim if succeeds and result is some(sent) {
    every standing in sent.standings {
      standing.id == standing.tally.idea_id
        and db.ideas.row((poll_id, standing.id))?.wording == standing.wording
    }
  }

  // Each idea has its own price and pick, and the picks' total is within the budget.
  claim if succeeds and result is some(sent) {
    sent.budget == db.polls.row(poll_id)?.terms.budget
      and sent.picked_total == picks.total(picks.of_poll(db, poll_id))
      and sent.picked_total <= (sent.budget else 0)
      and every standing in sent.standings {
        standing.price == db.ideas.row((poll_id, standing.id))?.price
          and standing.pick == picks.pick_for(picks.of_poll(db, poll_id), standing.id)
      }
  }

  tallies = try access.tallies(db, user, poll_id)
  terms = access.poll(db, user, poll_id).terms
  quiet_below = ranking.quiet_limit(tallies)
  choices = picks.of_poll(db, poll_id)
  standings = ranking.rank(tallies).map(placing => {
    tally = placing.tally
    idea = db.ideas.get((poll_id, tally.idea_id)) else panic("a closed poll keeps its ideas")
    Standing {
      id: tally.idea_id,
      wording: idea.wording,
      rank: placing.rank,
      net: tally.net(),
      mood: ranking.mood(tally, quiet_below, terms.allowance),
      tally,
      price: idea.price,
      pick: picks.pick_for(choices, tally.idea_id),
    }
  })

  Results { standings, quiet_below, budget: terms.budget, picked_total: picks.total(choices) }
}
