// Reading a list of people that's pasted from a spreadsheet or a mail program.
import unicode
import ../../share/blanks { looks_blank }

pub data Invitee { name: Text, email: Text }

// Reads a line that has a name and one address, in either order.
pub fn parse(line: Str) -> Invitee? {
  var spaced = Text(line)
  for mark in ["\t", ",", ";", "<", ">", "\""] { spaced = spaced.replace(mark, " ") }
  words = unicode.words(spaced)
  [email] = words.filter(word => word.has('@')) else return none
  name = words.filter(word => not word.has('@')).join(" ")
  if looks_blank(name) { none } else { Invitee { name, email } }
}

test "a line has a name and one address" {
  line = each(
    "Ann Lee, a@b.c",
    "Ann Lee\ta@b.c",
    " \"Ann Lee\" <a@b.c>;",
    "a@b.c,Ann,Lee",
    "Ann Lee\u{a0}a@b.c",
  )
  expect parse(line) == Invitee { name: "Ann Lee", email: "a@b.c" }
  expect parse(each("", "Ann Lee", "a@b.c", "Ann a@b.c, Bo b@b.c")) is none
}
