// What people may type, and the checks that refuse the rest. A form shows the message that follows
// each `where`. Text that's already saved has to go on fitting its type, so the stricter rules are
// checks, which the mutations call.
import calls
import unicode
import ./blanks { is_invisible, looks_blank }
import ./direction

// An idea's title, or a poll's question.
pub type Title = Text
  where not it.is_blank() and it.char_count() <= 80, "Enter from 1 to 80 characters."

pub type UserName = Text
  where not it.is_blank() and it.char_count() <= 100, "Enter a name of up to 100 characters."

pub type Description = Text where it.char_count() <= 500, "Keep this to 500 characters."

pub type RequiredField = title | question | name

// Invisible text is refused in the words that its type has for blank text. A `where` can't take
// its message from a constant, so typed_text.tests keeps these the same as those above.
pub fn check_shows(text: Str, field: RequiredField) {
  message = match field {
    :title | :question => "Enter from 1 to 80 characters."
    :name => "Enter a name of up to 100 characters."
  }

  if looks_blank(text) { fail calls.invalid(message, field: field.name) }
}

// Written backwards after an override, one title would read the same as another.
pub fn check_title_direction(title: Str) {
  if direction.has_controls(title) {
    fail calls.invalid(
      "This title has a hidden character that can change its direction. Retype it, without pasting.",
      field: "title",
    )
  }
}

// The sign-in form respells a domain that isn't ASCII, and won't send any other such address.
pub fn check_address_is_ascii(address: Str) {
  if not address.bytes.all(byte => byte < 128) {
    fail calls.invalid(
      "An address can't have accents or other characters outside ASCII, since signing in wouldn't work.",
      field: "email",
    )
  }
}

// Titles have the same key if they differ only in case, in the kind or amount of space around their
// words, or in invisible characters.
pub fn title_key(title: Str) -> Text {
  var visible = ""
  for char in unicode.name_key(title).chars {
    if not is_invisible(char) { visible.push_char(char) }
  }

  // An invisible character may have kept an accent apart from its letter.
  unicode.nfc(unicode.words(visible).join(" "))
}

pub proof fn case_never_makes_a_title_new(one: Str, other: Str) {
  require unicode.name_key(one) == unicode.name_key(other)
  claim title_key(one) == title_key(other)
}
