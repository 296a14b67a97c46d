// What comes of an idea once its poll has closed.

// What the vote makes of it, in a poll with a budget. src/picks.stet decides.
pub table Pick | label: Str {
  picked       | "Picked"
  does_not_fit | "Doesn't fit"
  not_backed   | "Not backed"
}

// What a manager makes of it.
pub table Progress | label: Str {
  undecided        | "Undecided"
  going_ahead      | "Going ahead"
  done             | "Done"
  declined         | "Declined"
}

// Whether it takes an amount, in a poll with a budget.
pub fn Progress.commits(self) -> Bool { self is :going_ahead | :done }

// A manager who goes against the vote has to say why.
pub table needs_note(pick: Pick, progress: Progress) -> Bool {
  :picked                      | :declined             => true
  :does_not_fit or :not_backed | :going_ahead or :done => true
  _                            | _                     => false
}
