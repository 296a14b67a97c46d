// How people feel about an idea. src/ranking.stet decides.
pub table Mood | label: Str         | meaning: Str {
  wanted       | "Wanted"           | "Over two thirds of votes are for"
  divisive     | "Divisive"         | "Strong feeling on both sides"
  unwanted     | "Unwanted"         | "Over two thirds of votes are against"
  fervent      | "A few care a lot" | "Few votes, but strongly felt"
  ignored      | "Nobody cares"     | "Under half the average idea's votes"
}
