// Reading a list of people that's pasted from a spreadsheet or a mail program.
import calls
import unicode
import ../../share/blanks { looks_blank }

pub data Invitee { name: Text, email: Text }

// Reads a line that has a name and one address, in either order. Everyone will see the name, and
// another column may be private, so a line with any more is refused.
pub fn parse(line: Str) -> Invitee {
  columns = with_tabs_between_columns(line)
  [email] = addresses_in(line) else fail calls.invalid(incomplete)
  pieces = columns.replace(email, "\t").split('\t').list().filter(piece => not looks_blank(piece))
  match pieces {
    [] => fail calls.invalid(incomplete)
    [name] => Invitee { name: unicode.words(name).join(" "), email }
    else => fail calls.invalid("Give just the name, in one piece, before or after the address.")
  }
}

const incomplete = "Give a name and one address."

// Gives each address that's on more than one line, with its case folded. A line that's refused for
// another reason counts too, since it may be the one that has the address right.
pub fn shared_addresses(lines: [Text]) -> Set<Text> {
  var seen = Set<Text>(), shared = Set<Text>()
  for line in lines {
    for address in Set.of(addresses_in(unicode.fold_simple(line))) {
      if not seen.add(address) { shared.add(address) }
    }
  }

  shared
}

fn addresses_in(line: Str) -> List<Text> {
  unicode.words(with_tabs_between_columns(line)).filter(word => word.has('@')).map(it => Text(it))
}

// A tab, comma or semicolon ends a column, unless it's within a pair of double quotes. Quotes and
// angle brackets become spaces.
fn with_tabs_between_columns(line: Str) -> Text {
  var parts = line.split('"').list().map(part => Text(part))
  for i in 0..parts.size {
    is_quoted = i % 2 == 1 and i + 1 < parts.size
    for mark in ["\t", ",", ";"] {
      parts[i] = parts[i].replace(mark, if is_quoted { " " } else { "\t" })
    }
  }

  parts.join(" ").replace("<", " ").replace(">", " ")
}

test "a line has a name and one address" {
  line = each(
    "Ann Lee, a@b.c",
    "Ann Lee\ta@b.c",
    " \"Ann Lee\" <a@b.c>;",
    "a@b.c,Ann Lee",
    "Ann Lee\u{a0}a@b.c",
  )
  expect parse(line) == Invitee { name: "Ann Lee", email: "a@b.c" }
  expect parse(each("", "Ann Lee", "a@b.c", "Ann a@b.c, Bo b@b.c", "a@b.c,Ann,Lee")) fails _
}
