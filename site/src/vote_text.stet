// How numbers of votes are written.

pub fn describe_votes(count: Int) -> Text {
  if count == 0 { return "No votes" }
  if count > 0 { "{count} for" } else { "{-count} against" }
}

pub fn signed(net: Int) -> Text {
  if net > 0 { "+{net}" } else if net < 0 { "−{-net}" } else { "0" }
}
