import ../../share/moods { Mood }

const page_area = Area { left: 0, top: 0, right: 600, bottom: 400 }
const nothing_reserved = Area { left: 0, top: 0, right: 0, bottom: 0 }

fn idea(title: Str, votes_for: Int, votes_against: Int, mood: Mood = :wanted) -> Entry {
  Entry { title, rank: 1, mood, votes_for, votes_against }
}

test "silence is at the tip, a quarrel at the mouth, and agreement along the edges" {
  entries = [idea("a", 0, 0), idea("b", 9, 9), idea("c", 10, 0), idea("d", 0, 5)]
  plot = Plot.fitting(page_area, entries)
  expect plot.scale == 20
  expect plot.marks(entries).map(mark => (mark.at.x, mark.at.y))
    == [(0, 200), (540, 200), (300, 100), (150, 250)]
}

test "ideas share a dot only if they'd overlap, and it only has a mood that they all have" {
  entries = [idea("a", 90, 0), idea("b", 91, 0), idea("c", 89, 0, :ignored), idea("d", 50, 0)]
  plot = Plot.fitting(page_area, entries)
  expect plot.marks(entries).map(label_text) == ["a and 2 more", "d"]
  expect plot.marks(entries).map(mark => mark.mood()) == [none, some(:wanted)]
  expect plot.marks(entries[..2]).map(mark => mark.mood()) == [some(:wanted)]
}

test "dots whose outlines are clear of each other stay apart" {
  plot = Plot { area: Area { left: 0, top: 0, right: 100, bottom: 200 }, scale: 100 }
  (ups, downs, dots) = each((13, 12, 1), (13, 13, 2), (18, 0, 1), (19, 0, 2))
  expect plot.marks([idea("a", 0, 0), idea("b", ups, downs)]).size == dots
}

expect shortened("Rename the meeting rooms after rivers") == "Rename the meeting rooms af…"

test "a label is cut and given room by its width, in any script" {
  expect shortened("Тихая комната для работы на этаже") == "Тихая комната для работы на…"
  expect shortened("静かな部屋をオフィスの三階に作ってほしい") == "静かな部屋をオフィスの三階…"
  expect label_width("静かな部屋") == label_width("Quiet room")
}

fn label_width(title: Str) -> Int {
  area = label_choices(Mark { at: Point { x: 0, y: 0 }, entry: idea(title, 0, 0) })[0].area
  area.right - area.left
}

test "every idea is on the chart, and no label covers another" (votes: List<(u8, u8, Mood)>) {
  entries = votes.map(((ups, downs, mood)) => idea("An idea at {ups}", ups, downs, mood))
  plot = Plot.fitting(page_area, entries)
  marks = plot.marks(entries)
  expect marks.sum(mark => 1 + mark.others.size) == entries.size
  expect marks.all(mark => 0 <= mark.at.x <= 600 and 0 <= mark.at.y <= 400)

  labels = plot.labels(marks, nothing_reserved)
  expect labels.all(label => labels.count(other => other.area.overlaps(label.area)) == 1)
  if marks.size == 1 { expect labels.size == 1 }
}
