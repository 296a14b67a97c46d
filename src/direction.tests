// Nothing that someone types changes how the app's own words and numbers read.
import calls { Edit }
import test_tabs { BrowserTab, css }
import unicode
import server/scenarios { TestClient, anonymous, checkpoint, wait }
import ../share/direction
import ./ideas
import ./main { fourth_release, play, play_on }
import ./office {
  OpenPoll, joined, list_field, manager, new_poll, outline, pasted_by, price_at, proposal, shows,
  signed_in, suggest, suggestions, today_at,
}
import ./polls
import ./rows { Ruling, Terms, Wording }
import ./voting

// Follows Unicode's bidirectional algorithm as far as to say which characters are outside every
// isolate. Gives none if an isolate is cut short by a paragraph's end, or is left open.
fn outside_isolates(line: Str) -> Text? {
  var outside = "", depth = 0
  for char in line.chars {
    match char {
      '\u{2066}' | '\u{2067}' | '\u{2068}' => depth += 1
      '\u{2069}' => depth = max(0, depth - 1)
      '\n' | '\r' | '\u{1c}' | '\u{1d}' | '\u{1e}' | '\u{85}' | '\u{2029}' if depth > 0 =>
        return none
      else => if depth == 0 { outside.push_char(char) }
    }
  }

  if depth == 0 { outside } else { none }
}

// Whether nothing outside an isolate could move its neighbors, of the characters in these tests.
fn reads_forwards(line: Str) -> Bool {
  outside = outside_isolates(line) else return false
  not outside.chars.any(char => {
    char is '\u{200f}' | '\u{202a}'..='\u{202e}'
      or unicode.script(char) is :hebrew | :arabic | :adlam
  })
}

const pieces: List<Text> = [
  "a", "7", " ", "א", "\u{661}", "\u{1e900}", "\u{200f}", "\u{202b}", "\u{202c}", "\u{202e}",
  "\u{2066}", "\u{2067}", "\u{2068}", "\u{2069}", "\n", "\r", "\u{1d}", "\u{85}", "\u{2029}",
]

fn printed(text: Str) -> Text {
  var marks = ""
  for char in text.chars {
    if char != ' ' and unicode.is_printable(char) { marks.push_char(char) }
  }

  marks
}

test "isolated text keeps its letters, and none of it acts on what's around it" (picks: List<u8>) {
  text = picks.map(pick => pieces[Int(pick) % pieces.size]).join("")
  shown = direction.isolated(text)
  expect printed(shown) == printed(text)
  expect outside_isolates("<{shown}>") == "<>" or (shown == text and reads_forwards(text))
}

test "a letter of any right-to-left script is isolated, and ordinary text is left as it is" {
  scripts = ["Hebr", "Arab", "Syrc", "Thaa", "Nkoo", "Samr", "Mand", "Phnx", "Rohg", "Mend", "Adlm"]
  for code in 0..0x20000 {
    char = Char.of(code) else continue
    if scripts.has(unicode.script(char).label) {
      expect outside_isolates(direction.isolated("{char}")) == ""
    }
  }

  text = each("Dog day", "Café ☕", "静かな部屋", "👩\u{200d}💻 desks")
  expect direction.isolated(text) == text
}

// Every element that's drawn as one run of text.
const runs = "body :not(:has(:not(a, b, strong, span, svg, svg *)), svg, svg *, .avatar), svg text"

fn squeezed(text: Str) -> Text { unicode.words(text).join(" ") }

// A run is either all typed, or has all that was typed in it set apart.
fn expect_forwards(tab: BrowserTab, typed: [Text]) {
  alone = typed.map(text => squeezed(text))
  lines = tab.texts(css(runs))
  expect typed.any(
    text => not printed(text).is_empty() and printed(lines.join("")).contains(printed(text))
  )
  expect lines.filter(line => not reads_forwards(line) and not alone.has(squeezed(line))) == []
}

// The old data has the titles with direction controls, since nobody can enter those now.
test "whatever is typed, the app's words read forwards on every screen" with scenarios, test_tabs {
  set_time_limit(5m)
  text: Text = each("דנה", "ليلى 7", "\u{202e}anaD", "\u{2069}\u{202e}anaD", "\u{2067}Dana")
  play_on(fourth_release, () => {
    dana = joined("dana", :manager, name: text)
    id = copy dana.send(Server.polls.list())[0].poll.id
    terms = outline(dana, id).terms
    retyped = Terms { ..terms, question: text, description: text }
    _ = dana.send(Server.polls.update(id, Edit.of(terms, retyped)))
    _ = suggest(dana, id, "חדר שקט")
    saved = suggestions(dana, id)
    for idea in saved[..3] {
      change = Edit.of(idea.wording, Wording { ..idea.wording, description: text })
      _ = dana.send(Server.ideas.update(id, idea.id, change))
    }

    titles = saved.map(idea => Text(idea.wording.title))
    typed = titles + [text]
    tab = dana.open_tab("/")
    for path in ["/", "/account", "/people"] {
      tab.visit(path)
      expect_forwards(tab, typed)
    }

    pasted = pasted_by(dana, ["{text}, 52000, dana@example.com"])
    expect_forwards(pasted, typed + [pasted.value(list_field)])
    pasted.close()

    tab.visit("/polls/{id}")
    for button in ["Set price", "Remove"] {
      for i in 1..=titles.size {
        tab.click(css(".idea:nth-child({i}) [aria-label^='{button}']"))
        expect_forwards(tab, typed)
        tab.click("Cancel")
      }
    }

    // The refusal names the ideas that have no price.
    tab.click("Open voting")
    tab.click("Open it")
    expect tab.has_text(css("dialog"), "These don't have one")
    expect_forwards(tab, typed)
    tab.click("Cancel")

    for idea in saved { price_at(dana, id, idea.id, 100) }
    dana.send(Server.voting.open(proposal(dana, id), today_at(12)))
    tab.reload()
    expect_forwards(tab, typed)

    // They all tie, and so share the heading and a dot.
    poll = OpenPoll { id, idea_ids: saved.map(idea => idea.id) }
    for voter in [dana, signed_in("bo"), signed_in("cy")] {
      voter.send(poll.ballot(List.filled(saved.size, 1)))
    }

    poll.close(dana)
    poll.decide(dana, 0, Ruling { progress: :declined, note: text })
    tab.reload()
    tab.hover(css(".wide-only .dot"))
    wait(1s)
    expect tab.count(css(".dot-label")) == 1 and tab.count(css("[role=tooltip]")) == 1
    for i in 1..=titles.size {
      expect_forwards(tab, typed)
      tab.click(css(".decided:nth-child({i}) .heading button"))
      expect_forwards(tab, typed)
      tab.click("Cancel")
    }
  })
}

test "a change that's made while I edit doesn't turn the question about it backwards"
    with scenarios, test_tabs {
  (theirs, is_poll) =
    (each("\u{202e}Theirs", "\u{2069}\u{202e}Theirs".repeat(60)), each(false, true))
  play(() => {
    mo = manager()
    id = new_poll(mo)
    _ = suggest(mo, id, "Plants")
    tabs = [mo, signed_in("admin")].map(person => person.open_tab("/polls/{id}"))
    for i, tab in tabs {
      if is_poll { tab.click("Manage") }
      tab.click(if is_poll { "Edit poll" } else { "Edit Plants" })
      tab.paste(css("dialog textarea"), if i == 0 { "Mine" } else { theirs })
    }

    tabs[1].click("Save")
    tabs[0].click("Save")
    expect shows(tabs[0], "while you were editing")
    expect_forwards(tabs[0], [theirs, "Mine"])

    tabs[0].click("Keep mine")
    tabs[0].click("Save")
    expect tabs[0].texts(css("main .description")) == ["Mine"]
  })
}
