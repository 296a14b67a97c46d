import unicode

// Whether a reader would see nothing. Unlike `is_blank`, this knows all the invisible characters
// that are ignored when titles are compared.
pub fn looks_blank(text: Str) -> Bool {
  text.chars.all(char => char.is_space() or unicode.is_default_ignorable(char))
}
