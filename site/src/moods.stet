// The words for a poll's results.
import ../../src/ranking { Mood }

pub table mood_label(mood: Mood) -> Str {
  :wanted   => "Wanted"
  :divisive => "Divisive"
  :unwanted => "Unwanted"
  :ignored  => "Nobody cares"
}

pub view MoodBadge(mood: Mood) {
  <span class="badge mood {mood.name}">{mood_label(mood)}</span>
}

pub fn signed(net: Int) -> Text {
  if net > 0 { "+{net}" } else if net < 0 { "−{-net}" } else { "0" }
}
