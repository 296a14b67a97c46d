// The rows that the server saves.
import ../share/credits { Allowance, Votes }
import ../share/money { Amount, Budget, Price }
import ../share/plan { Progress }
import ../share/typed_text { Description, Title }

// What a manager chooses for a poll. It has one allowance, so that's the same for everyone.
pub data Terms {
  question: Title,
  description: Description = "",
  allowance: Allowance = 100,
  budget: Budget? = none,
}

// Only a closed poll has anywhere to keep totals.
pub type Stage = collecting | voting(deadline: Moment) | closed(Outcome)
pub data Poll { terms: Terms, stage: Stage = :collecting }

pub data Outcome { closed_at: Moment, tallies: List<Tally> = [] }

// One idea's totals.
pub data Tally {
  idea_id: Text,
  votes_for: Size = 0,
  votes_against: Size = 0,
  people_for: Size = 0,
  people_against: Size = 0,
}

pub fn Tally.net(self) -> Int {
  claim result + @votes_against == @votes_for

  @votes_for - @votes_against
}

// How many votes it drew, whichever way they point.
pub fn Tally.volume(self) -> Int {
  // The moods' claims call this too, so only this one would notice a mistake in it.
  claim result - @votes_against == @votes_for

  @votes_for + @votes_against
}

pub data Wording { title: Title, description: Description = "" }

// `editor_id` is whoever last changed the wording, unless that was its author.
pub data Idea { wording: Wording, author_id: Text, editor_id: Text? = none, price: Price? = none }

// `revision` goes up with each save.
pub data Ballot { votes: Votes, revision: Int, saved_at: Moment }

// What a manager says of an idea after the close. Until one does, it has the defaults.
pub data Ruling { progress: Progress = :undecided, amount: Amount? = none, note: Description = "" }

pub data Decision { ruling: Ruling, manager_id: Text, made_at: Moment }
