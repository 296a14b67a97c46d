// The chart that tells the ideas nobody cares about from those with strong feeling on both sides.
import ../../share/direction { isolated }
import ../../share/moods { Mood }
import ../../src/results { Results, Standing }
import ./chart_layout { Area, Entry, Label, Mark, Plot, Point, dot_radius }
import ./vote_text { signed }

pub view MoodChart(results: Results) {
  live entries = results.standings.map(entry_for)

  <div class="mood-chart">
    // A phone gets a drawing of its own, since the wide one's text would shrink out of sight.
    <div class="wide-only">
      <Megaphone
        entries={@entries}
        quiet_below={results.quiet_below}
        width={760}
        height={480}
        has_labels={true}
      />
    </div>
    <div class="narrow-only">
      <Megaphone
        entries={@entries}
        quiet_below={results.quiet_below}
        width={380}
        height={400}
        has_labels={false}
      />
    </div>
    <div class="legend">
      for mood in Mood.all {
        <MoodGroup mood={mood} entries={@entries.filter(it => it.mood == mood)}/>
      }
    </div>
  </div>
}

fn entry_for(standing: Standing) -> Entry {
  Standing { wording, rank, mood, tally, .. } = standing
  Entry {
    title: wording.title,
    rank,
    mood,
    votes_for: tally.votes_for,
    votes_against: tally.votes_against,
  }
}

view MoodGroup(mood: Mood, entries: [Entry]) {
  <div class="group {mood.name}">
    <h3>{mood.label} " " <small>{mood.meaning}</small></h3>
    if entries.is_empty() { <p class="muted">"None"</p> }
    <ul>
      for entry in entries key entry.title {
        <li><span class="rank">{entry.rank}</span> " {isolated(entry.title)}"</li>
      }
    </ul>
  </div>
}

view Megaphone(entries: [Entry], quiet_below: Int, width: Int, height: Int, has_labels: Bool) {
  live area = Area { left: 48, top: 14, right: width - 28, bottom: height - 46 }
  live plot = Plot.fitting(@area, entries)
  live marks = @plot.marks(entries)
  live quiet_corner = @plot.point(quiet_below, quiet_below)
  live quiet_name = Point { x: @area.left + 46, y: @quiet_corner.y - 28 }

  <svg
    viewBox="0 0 {width} {height}"
    role="group"
    aria-label="Each idea's net votes, against its votes in all"
  >
    <Zones plot={@plot} quiet_below={quiet_below}/>
    <Axes plot={@plot}/>
    <text class="zone-name ignored" x={@quiet_name.x} y={@quiet_name.y}>"Few votes"</text>
    if has_labels {
      for i, label in @plot.labels(@marks, chart_layout.around(@quiet_name, 48, 8)) key i {
        <DotLabel label={label}/>
      }
    }
    for mark in @marks key mark.entry.title { <Dot mark={mark}/> }
  </svg>
  if @marks.any(mark => not mark.others.is_empty()) {
    <p class="sharing muted">
      "“×2” means that two ideas are so close that they share a dot, “×3” three, and so on. The dot is a neutral color if their feelings differ."
    </p>
  }
}

// An idea is divisive if its net is within a third of its votes, so the three loud moods each have
// a third of the mouth.
view Zones(plot: Plot, quiet_below: Int) {
  live tip = plot.point(0, 0)
  live third = (plot.area.bottom - plot.area.top) / 3

  for i, mood in [Mood.wanted, Mood.divisive, Mood.unwanted] key i {
    (x, top) = (plot.area.right, plot.area.top + i * @third)
    <polygon class="zone {mood.name}" points="{@tip.x},{@tip.y} {x},{top} {x},{top + @third}"/>
    <text
      class="zone-name {mood.name}"
      transform="translate({x + 15} {top + @third / 2}) rotate(90)"
    >
      {mood.label}
    </text>
  }

  (high, low) = (plot.point(quiet_below, quiet_below), plot.point(quiet_below, -quiet_below))

  <polygon class="zone ignored" points="{@tip.x},{@tip.y} {high.x},{high.y} {low.x},{low.y}"/>
}

view Axes(plot: Plot) {
  live area = plot.area

  <g class="axes">
    for quarter in 0..=4 {
      volume = plot.scale * quarter / 4
      net = plot.scale * (2 - quarter) / 2
      at = plot.point(volume, net)
      <line x1={@area.left} y1={at.y} x2={@area.right} y2={at.y} class.zero={net == 0}/>
      <text class="net-tick" x={@area.left - 16} y={at.y}>{signed(net)}</text>
      <text class="volume-tick" x={at.x} y={@area.bottom + 16}>{volume}</text>
    }
    <text x={@area.left} y={@area.top + 14}>"↑ Net votes"</text>
    <text x={(@area.left + @area.right) / 2} y={@area.bottom + 36} text-anchor="middle">
      "Votes in all, for and against →"
    </text>
  </g>
}

view Dot(mark: Mark) {
  live details = ([mark.entry] + mark.others).map(describe).join("; ")

  <g
    class="dot {mark.mood()?.name else "mixed"}"
    tabindex="0"
    role="img"
    aria-label={@details}
    data-tip={@details}
  >
    <circle cx={mark.at.x} cy={mark.at.y} r={dot_radius}/>
    <text x={mark.at.x} y={mark.at.y}>
      if mark.others.is_empty() { "{mark.entry.rank}" } else { "×{mark.others.size + 1}" }
    </text>
  </g>
}

fn describe(entry: Entry) -> Text {
  "{isolated(entry.title)}: {entry.votes_for} for, {entry.votes_against} against"
}

view DotLabel(label: Label) {
  live x = match label.anchor {
    :start => label.area.left
    :middle => (label.area.left + label.area.right) / 2
    :end => label.area.right
  }

  <text
    class="dot-label"
    x={@x}
    y={(label.area.top + label.area.bottom) / 2}
    text-anchor={label.anchor.name}
  >
    {label.text}
  </text>
}
