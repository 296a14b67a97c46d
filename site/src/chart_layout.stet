// Where things go on the chart, in its own units. An idea's votes in all run to the right, and its
// net votes run upward. The net can't be more than the whole, so the ideas fill a megaphone's
// shape.
import unicode
import ../../share/direction { isolated }
import ../../share/moods { Mood }

pub const dot_radius = 12
const dot_spacing = 2 * dot_radius + 2  // This leaves room for the dots' outlines.
const max_label_width = 28              // A wide character, as in Japanese, counts as two.

// What the chart shows of an idea.
pub data Entry { title: Text, rank: Int, mood: Mood, votes_for: Int, votes_against: Int }

fn Entry.volume(self) -> Int { @votes_for + @votes_against }

pub data Point { x: Int, y: Int }
pub data Area { left: Int, top: Int, right: Int, bottom: Int }

fn Area.overlaps(self, other: Area) -> Bool {
  @left < other.right and other.left < @right and @top < other.bottom and other.top < @bottom
}

// `scale` is the number of votes at the megaphone's mouth.
pub data Plot { area: Area, scale: Int } where scale > 0

// The scale is a multiple of four, so that its quarters are whole numbers. It's always more than
// any idea's votes, to keep the dots off the edge.
pub fn Plot.fitting(area: Area, entries: [Entry]) -> Plot {
  loudest = entries.map(entry => entry.volume()).max() else 0
  step = if loudest < 40 { 4 } else if loudest < 400 { 20 } else { 200 }
  Plot { area, scale: (loudest / step + 1) * step }
}

pub fn Plot.point(self, volume: Int, net: Int) -> Point {
  Area { left, top, right, bottom } = @area
  Point {
    x: left + volume * (right - left) / @scale,
    y: (top + bottom) / 2 - net * (bottom - top) / (2 * @scale),
  }
}

// One dot. `others` are the ideas that it would overlap, if they had dots of their own.
pub data Mark { at: Point, entry: Entry, others: List<Entry> = [] }

// Gives none if its ideas' moods differ.
pub fn Mark.mood(self) -> Mood? {
  if @others.all(other => other.mood == @entry.mood) { @entry.mood } else { none }
}

pub fn Plot.marks(self, entries: [Entry]) -> List<Mark> {
  // Each idea is in exactly one dot.
  claim every idea: Entry {
    result.sum(mark => mark.times_shown(idea)) == entries.count(entry => entry == idea)
  }

  // No dot covers any of another.
  claim every i in 0..result.size {
    every j in 0..i { not dots_touch(result[j].at, result[i].at) }
  }

  var marks = List<Mark>()
  for entry in entries {
    at = @point(entry.volume(), entry.votes_for - entry.votes_against)
    match marks.find_where(mark => is_near(mark.at, at)) {
      some(i) => marks[i].others.push(entry)
      none => marks.push(Mark { at, entry })
    }
  }

  marks
}

spec fn Mark.times_shown(self, idea: Entry) -> Int {
  (if @entry == idea { 1 } else { 0 }) + @others.count(other => other == idea)
}

spec fn dots_touch(a: Point, b: Point) -> Bool {
  (a.x - b.x) * (a.x - b.x) + (a.y - b.y) * (a.y - b.y) <= 4 * dot_radius * dot_radius
}

fn is_near(a: Point, b: Point) -> Bool {
  (across, up) = (a.x - b.x, a.y - b.y)
  across * across + up * up < dot_spacing * dot_spacing
}

pub data Label { text: Text, area: Area, anchor: Anchor }
pub type Anchor = start | middle | end

// Names each dot on whichever side is free. One that has no free side goes without.
pub fn Plot.labels(self, marks: [Mark], reserved: Area) -> List<Label> {
  var taken = marks.map(mark => around(mark.at, dot_radius, dot_radius)), labels = List<Label>()
  taken.push(reserved)
  for mark in marks {
    label = label_choices(mark).first_where(choice => {
      is_inside = @area.left <= choice.area.left and choice.area.right <= @area.right
      is_inside and not taken.any(area => area.overlaps(choice.area))
    }) else continue

    taken.push(label.area)
    labels.push(label)
  }

  labels
}

fn label_choices(mark: Mark) -> List<Label> {
  text = label_text(mark)
  Point { x, y } = mark.at

  // Text can't be measured here, so this allows a generous width for each character.
  (half_width, half_height) = (unicode.display_width(text) * 7 / 2, 8)
  (across, up) = (dot_radius + 5 + half_width, dot_radius + 2 + half_height)
  [
    Label {
      text,
      area: around(Point { x: x + across, y }, half_width, half_height),
      anchor: :start,
    },
    Label { text, area: around(Point { x: x - across, y }, half_width, half_height), anchor: :end },
    Label { text, area: around(Point { x, y: y - up }, half_width, half_height), anchor: :middle },
    Label { text, area: around(Point { x, y: y + up }, half_width, half_height), anchor: :middle },
  ]
}

fn label_text(mark: Mark) -> Text {
  title = isolated(shortened(mark.entry.title))
  if mark.others.is_empty() { title } else { "{title} and {mark.others.size} more" }
}

fn shortened(title: Str) -> Text {
  unicode.truncate(unicode.words(title).join(" "), max_label_width)
}

pub fn around(center: Point, half_width: Int, half_height: Int) -> Area {
  Area {
    left: center.x - half_width,
    top: center.y - half_height,
    right: center.x + half_width,
    bottom: center.y + half_height,
  }
}
