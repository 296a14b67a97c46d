// The rows that the server saves. A form shows the message that follows each `where`.
import calls
import unicode
import ../share/blanks { is_invisible, looks_blank }
import ../share/credits { Allowance, Votes }
import ../share/money { Amount, Budget, Price }
import ../share/plan { Progress }

pub type Title = Text
  where not it.is_blank() and it.char_count() <= 80, "Enter from 1 to 80 characters."

// The type can't refuse an invisible title, since one may already be saved.
pub fn check_title_shows(title: Title, field: Str) {
  if looks_blank(title) {
    fail calls.invalid("Enter from 1 to 80 characters.", field: field)
  }
}

// Titles have the same key if they differ only in case, in the kind or amount of space around their
// words, or in invisible characters.
pub fn title_key(title: Str) -> Text {
  var visible = ""
  for char in unicode.name_key(title).chars {
    if not is_invisible(char) { visible.push_char(char) }
  }

  // An invisible character may have kept an accent apart from its letter.
  unicode.nfc(unicode.words(visible).join(" "))
}

pub proof fn case_never_makes_a_title_new(one: Str, other: Str) {
  require unicode.name_key(one) == unicode.name_key(other)
  claim title_key(one) == title_key(other)
}

pub type Description = Text where it.char_count() <= 500, "Keep this to 500 characters."

// What a manager chooses for a poll. It has one allowance, so that's the same for everyone.
pub data Terms {
  question: Title,
  description: Description = "",
  allowance: Allowance = 100,
  budget: Budget? = none,
}

// Only a closed poll has anywhere to keep totals.
pub type Stage = collecting | voting(deadline: Moment) | closed(Outcome)
pub data Poll { terms: Terms, stage: Stage = :collecting }

pub data Outcome { closed_at: Moment, tallies: List<Tally> = [] }

// One idea's totals.
pub data Tally {
  idea_id: Text,
  votes_for: Size = 0,
  votes_against: Size = 0,
  people_for: Size = 0,
  people_against: Size = 0,
}

pub fn Tally.net(self) -> Int {
  claim result + @votes_against == @votes_for

  @votes_for - @votes_against
}

// How many votes it drew, whichever way they point.
pub fn Tally.volume(self) -> Int {
  // The moods' claims call this too, so only this one would notice a mistake in it.
  claim result - @votes_against == @votes_for

  @votes_for + @votes_against
}

pub data Wording { title: Title, description: Description = "" }

// `editor_id` is whoever last changed the wording, unless that was its author.
pub data Idea { wording: Wording, author_id: Text, editor_id: Text? = none, price: Price? = none }

// `revision` goes up with each save.
pub data Ballot { votes: Votes, revision: Int, saved_at: Moment }

// What a manager says of an idea after the close. Until one does, it has the defaults.
pub data Ruling { progress: Progress = :undecided, amount: Amount? = none, note: Description = "" }

pub data Decision { ruling: Ruling, manager_id: Text, made_at: Moment }
