// Text that a browser doesn't draw from left to right.

// Whether it has any of Unicode's embeddings, overrides or isolates, which are invisible, and set
// the direction of what follows them.
pub fn has_controls(text: Str) -> Bool {
  text.chars.any(char => char is '\u{202a}'..='\u{202e}' | '\u{2066}'..='\u{2069}')
}

const begin_isolate = "\u{2066}"
const end_isolate = "\u{2069}"

// Makes typed text safe to put in one of the app's sentences. It reads as it would by itself, and
// can't move or reverse what's around it. `<bdi>` won't do, since text can end that early.
pub fn isolated(text: Str) -> Text {
  if not has_controls(text) and not text.chars.any(runs_leftward) { return text }

  var inside = "", open = 0
  for char in text.chars {
    match char {
      '\u{2066}'..='\u{2068}' => open += 1
      '\u{2069}' if open == 0 => continue
      '\u{2069}' => open -= 1
      else => {}
    }

    if ends_paragraph(char) { inside.push(' ') } else { inside.push_char(char) }
  }

  "{begin_isolate}{inside}{end_isolate.repeat(open + 1)}"
}

// The right-to-left mark, and the ranges that Unicode keeps for right-to-left scripts.
fn runs_leftward(char: Char) -> Bool {
  char is '\u{200f}' | '\u{590}'..='\u{8ff}' | '\u{fb1d}'..='\u{fdff}' | '\u{fe70}'..='\u{fefc}'
    | '\u{10800}'..='\u{10fff}' | '\u{1e800}'..='\u{1efff}'
}

// The end of a paragraph ends every isolate too.
fn ends_paragraph(char: Char) -> Bool {
  char is '\n' | '\r' | '\u{1c}'..='\u{1e}' | '\u{85}' | '\u{2029}'
}
