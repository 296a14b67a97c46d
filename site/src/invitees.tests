// Rows are built from their columns, so the right answer is known without reading a line.

// `shown` is the name that it gives, or "" if it's empty.
table Cell      | typed: Str         | shown: Str {
  empty         | ""                 | ""
  spaces        | " \u{a0}"          | ""
  invisible     | "\u{200b}"         | ""
  empty_quotes  | `""`               | ""
  name          | "Eve  Lee"         | "Eve Lee"
  accented      | " Zoë O'Neil"      | "Zoë O'Neil"
  quoted        | `"Fox, Cy"`        | "Fox Cy"
  partly_quoted | "Al \"B;\tC\" Roy" | "Al B C Roy"
  phone         | "07700 900123"     | "07700 900123"
  salary        | `"52,000"`         | "52 000"
}

table Separator | mark: Str {
  tab           | "\t"
  comma         | ","
  semicolon     | "; "
}

table Spelling | address: Str {
  bare         | "a@b.c"
  in_brackets  | "<a@b.c>"
  in_quotes    | `"a@b.c"`
}

type Columns = List<(Cell, Separator)> where it.size <= 3

fn name_in(line: Str) -> Text? {
  invitee = parse(line) catch _ { return none }
  expect invitee.email == "a@b.c"
  invitee.name
}

test "a row has a name just when one other column is filled, and it's that column" (
  before: Columns,
  spelling: Spelling,
  after: Columns,
) {
  var left = before.map(((cell, separator)) => "{cell.typed}{separator.mark}").join("")
  var right = after.map(((cell, separator)) => "{separator.mark}{cell.typed}").join("")

  // Next to the address, a space will do.
  if before.last() is some((_, separator)) and each(false, true) {
    left = "{left[..left.size - separator.mark.size]} "
  }

  if after.first() is some((_, separator)) and each(false, true) {
    right = " {right[separator.mark.size..]}"
  }

  filled = (before + after).map(it => Text(it.0.shown)).filter(it => not it.is_empty())
  expect name_in("{left}{spelling.address}{right}")
    == if filled.size == 1 { some(filled[0]) } else { none }
}

test "a quote that's never closed doesn't join two columns" {
  expect name_in(each(`"Eve Lee, 52000, a@b.c`, `a@b.c, Eve Lee", 52000`)) is none
  expect name_in(`Eve "Lee, a@b.c`) == "Eve Lee"
}
