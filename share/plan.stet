// What comes of an idea once its poll has closed.

// What the vote makes of it, in a poll with a budget. src/picks.stet decides.
pub table Pick | label: Str {
  picked       | "Picked"
  does_not_fit | "Doesn't fit"
  not_backed   | "Not backed"
}

// What a manager makes of it.
pub table Progress | label: Str {
  undecided        | "Undecided"
  going_ahead      | "Going ahead"
  done             | "Done"
  declined         | "Declined"
}
