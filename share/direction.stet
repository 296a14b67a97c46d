// Text that a browser doesn't draw from left to right.

// Whether it has any of Unicode's embeddings, overrides or isolates, which are invisible, and set
// the direction of what follows them.
pub fn has_controls(text: Str) -> Bool {
  text.chars.any(char => char is '\u{202a}'..='\u{202e}' | '\u{2066}'..='\u{2069}')
}
