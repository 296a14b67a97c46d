// What a closed poll's totals mean: how its ideas rank, and how people feel about each.
import ../share/credits { Allowance }
import ../share/moods { Mood }
import ./rows { Tally }

pub data Placing { tally: Tally, rank: Int }

// Gives the best first. Ideas with the same net votes share a rank, and keep their order.
pub fn rank(tallies: [Tally]) -> List<Placing> {
  claim is_permutation(result.map(placing => placing.tally), tallies)
  claim every i in 1..result.size { result[i - 1].tally.net() >= result[i].tally.net() }
  claim every placing in result {
    placing.rank == 1 + tallies.count(other => other.net() > placing.tally.net())
  }

  claim every i in 1..result.size {
    (above, below) = (result[i - 1].tally, result[i].tally)
    if above.net() == below.net() { appears_before(tallies, above, below) }
  }

  // One idea only ever beats another by having more net votes, and then it always does.
  claim every one in result {
    every other in result {
      (one.rank < other.rank) == (one.tally.net() > other.tally.net())
    }
  }

  prove every one in tallies {
    every other in tallies {
      (count_above(tallies, one) < count_above(tallies, other)) == (one.net() > other.net())
    }
  }

  tallies
    .sorted_by(tally => -tally.net())
    .map(tally => Placing { tally, rank: 1 + tallies.count(other => other.net() > tally.net()) })
}

spec fn count_above(tallies: [Tally], tally: Tally) -> Int {
  tallies.count(other => other.net() > tally.net())
}

// Whether `volume` is no votes at all, or fewer than half as many as the average idea has.
spec fn is_quiet(volume: Int, tallies: [Tally]) -> Bool {
  volume == 0 or 2 * tallies.size * volume < tallies.sum(tally => tally.volume())
}

// An idea is quiet if it has fewer votes than this, counting both ways. It's half of what the
// average idea has, so it suits any size of office or allowance.
pub fn quiet_limit(tallies: [Tally]) -> Int {
  claim result >= 1
  claim every volume: Int {
    if volume >= 0 { (volume < result) == is_quiet(volume, tallies) }
  }

  // The idea that drew the most votes is never written off, unless nobody voted at all.
  claim every loudest in tallies {
    if every other in tallies { other.volume() <= loudest.volume() } {
      result <= max(1, loudest.volume())
    }
  }

  if tallies.is_empty() { return 1 }
  max(1, tallies.sum(tally => tally.volume()).ceil_div(2 * tallies.size))
}

pub fn mood(tally: Tally, quiet_below: Int, allowance: Allowance) -> Mood {
  require quiet_below >= 1

  claim (result is :ignored | :fervent) == (tally.volume() < quiet_below)
  claim (result is :fervent)
    == (tally.volume() < quiet_below
      and (is_strong(tally.votes_for, tally.people_for, allowance)
        or is_strong(tally.votes_against, tally.people_against, allowance)))

  // Nobody who stood alone, and spent a quarter of their credits, is told that nobody cares.
  claim if result is :ignored and tally.people_for == 1 {
    4 * tally.votes_for * tally.votes_for < allowance
  }

  claim if result is :ignored and tally.people_against == 1 {
    4 * tally.votes_against * tally.votes_against < allowance
  }

  // Neither side of a divisive idea has over twice the other's votes.
  claim if result is :divisive {
    tally.votes_for <= 2 * tally.votes_against and tally.votes_against <= 2 * tally.votes_for
  }

  // Silence is never taken for a quarrel, or a quarrel for silence, though both have a net of 0.
  claim if tally.volume() == 0 { result is :ignored }
  claim if tally.net() == 0 and tally.volume() >= quiet_below { result is :divisive }
  claim if result is :divisive { tally.votes_for > 0 and tally.votes_against > 0 }
  claim if result is :wanted { tally.votes_for > 2 * tally.votes_against }
  claim if result is :unwanted { tally.votes_against > 2 * tally.votes_for }

  if tally.volume() < quiet_below {
    if is_strong(tally.votes_for, tally.people_for, allowance) { return :fervent }
    if is_strong(tally.votes_against, tally.people_against, allowance) { return :fervent }
    return :ignored
  }

  if 3 * min(tally.votes_for, tally.votes_against) >= tally.volume() { return :divisive }
  if tally.net() > 0 { :wanted } else { :unwanted }
}

// Whether one side's average votes, squared, are at least a quarter of the allowance. That's
// multiplied out, so nothing is rounded.
fn is_strong(votes: Size, people: Size, allowance: Allowance) -> Bool {
  // The moods' claims call this too, so only this one would notice a mistake in it.
  claim result == (people > 0 and (2 * votes) * (2 * votes) >= allowance * (people * people))

  people > 0 and 4 * votes * votes >= allowance * people * people
}
