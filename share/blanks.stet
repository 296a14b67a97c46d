import unicode

// Whether a reader would see nothing. Unlike `is_blank`, this knows the invisible characters.
pub fn looks_blank(text: Str) -> Bool {
  text.chars.all(char => char.is_space() or is_invisible(char))
}

// Unicode's list leaves out an annotation's marks and the placeholder for a picture, but a browser
// draws nothing for those either.
pub fn is_invisible(char: Char) -> Bool {
  unicode.is_default_ignorable(char) or char is '\u{fff9}'..='\u{fffc}'
}
