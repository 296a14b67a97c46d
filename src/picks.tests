// Takes each idea's net and price, and gives their picks in the same order.
fn picks_among(ideas: [(Int, Price)], budget: Budget) -> List<Pick> {
  candidates =
    List.filled_by(ideas.size, i => Candidate { id: "{i}", net: ideas[i].0, price: ideas[i].1 })
  choices = choose(candidates, budget)
  candidates.filter_map(idea => pick_for(choices, idea.id))
}

test "the picks carry on past an idea that doesn't fit, and may use the whole budget" {
  expect picks_among([(1, 0), (2, 1), (3, 4), (4, 5), (5, 6)], 10)
    == [Pick.picked, :does_not_fit, :picked, :does_not_fit, :picked]
  expect picks_among([], 10).is_empty()
}

test "among equal nets the cheaper goes first, and then the earlier suggested" {
  expect picks_among([(3, 7), (3, 6), (3, 6)], 10) == [Pick.does_not_fit, :picked, :does_not_fit]
}

test "an idea whose net isn't above zero is not backed, whatever its price" {
  expect picks_among([(1, 10), (each(0, -1), each(0, 10))], 10) == [Pick.picked, :not_backed]
}
