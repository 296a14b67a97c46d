fn votes(votes_for: Size, votes_against: Size, idea_id: Str = "") -> Tally {
  Tally { idea_id, votes_for, votes_against }
}

test "ideas rank by net votes, and those that tie share a rank in the order they came" {
  placings = rank([votes(9, 12, "a"), votes(0, 0, "b"), votes(2, 0, "c"), votes(7, 7, "d")])
  expect placings.map(it => "{it.rank}{it.tally.idea_id}") == ["1c", "2b", "2d", "4a"]
  expect rank([]).is_empty()
}

test "an idea is ignored below half of the average idea's votes" {
  expect quiet_limit([votes(10, 5), votes(0, 5)]) == 5
  expect quiet_limit([votes(10, 6), votes(0, 5)]) == 6
  expect quiet_limit([votes(0, 0), votes(0, 0)]) == 1
  expect mood(votes(2, 2), 5, 100) is :ignored
  expect mood(votes(4, 0), 5, 100) is :ignored
  expect mood(votes(5, 0), 5, 100) is :wanted
}

test "an idea is divisive if its smaller side has a third of its votes" {
  expect mood(votes(20, 10), 5, 100) is :divisive
  expect mood(votes(21, 10), 5, 100) is :wanted
  expect mood(votes(10, 20), 5, 100) is :divisive
  expect mood(votes(10, 21), 5, 100) is :unwanted
}

test "a much-wanted idea is wanted beside a louder quarrel, and one dissenter doesn't divide it" {
  tallies = [votes(300, 1), votes(400, 400), votes(1, 300), votes(2, 1)]
  expect tallies.map(tally => mood(tally, quiet_limit(tallies), 100))
    == [Mood.wanted, :divisive, :unwanted, :ignored]
}

test "a few care a lot if one side's average vote, squared, is a quarter of the allowance" {
  (total, people, allowance, expected) = each(
    (16, 2, 100, Mood.fervent),
    (10, 2, 100, Mood.fervent),
    (10, 2, 101, Mood.ignored),
    (9, 2, 100, Mood.ignored),  // An average of 4.5 isn't rounded up,
    (9, 2, 81, Mood.fervent),   // nor down.
    (9, 2, 82, Mood.ignored),
  )

  // The other side's mild votes don't water it down.
  mild = each(0, 3)
  backed = Tally { ..votes(total, mild), people_for: people, people_against: mild }
  opposed = Tally { ..votes(mild, total), people_for: mild, people_against: people }
  expect mood(each(backed, opposed), 20, allowance) == expected
}

test "only an idea that has some votes, but few, is one that a few care a lot about" {
  expect mood(votes(0, 0), 5, 1) is :ignored
  expect mood(Tally { ..votes(5, 0), people_for: 1 }, 5, 100) is :wanted
}
