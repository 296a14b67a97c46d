// A closed poll's results and decisions, as a CSV file.
import csv
import unicode
import ../../src/decisions { Plan }
import ../../src/results { Standing }
import ./decision_history { history_of, latest_ruling }

const headings: List<Text> = [
  "Rank", "Idea", "Net votes", "Votes for", "Votes against", "People for", "People against",
  "Feeling", "Price", "Pick", "Decision", "Amount", "Note",
]

fn format_under(heading: Str) -> csv.ColumnFormat {
  if heading is "Idea" | "Note" { :words } else { :general }
}

pub fn csv_of(standings: [Standing], plan: Plan) -> Text {
  var sheet = csv.Writer.for_people(',', headings.map(it => format_under(it)))
  sheet.write_row(headings)

  for standing in standings {
    Standing { rank, wording, net, tally, mood, price, pick, id } = standing
    title = without_spaces_before_formulas(wording.title)
    ruling = latest_ruling(history_of(plan, id))
    sheet.write_row([
      "{rank}",
      title,
      "{net}",
      "{tally.votes_for}",
      "{tally.votes_against}",
      "{tally.people_for}",
      "{tally.people_against}",
      mood.label,
      money_cell(price),
      pick?.label else "",
      ruling.progress.label,
      money_cell(ruling.amount),
      without_spaces_before_formulas(ruling.note),
    ])
  }

  // Excel needs this mark to read the file as UTF-8.
  "\u{feff}{sheet.take_text()}"
}

fn money_cell(money: Int?) -> Text {
  if money is some(units) { "{units}" } else { "" }
}

// The writer marks a formula at a cell's start or after a separator, but not one behind a space,
// which a spreadsheet may trim and then run. So this takes out those spaces.
fn without_spaces_before_formulas(text: Str) -> Text {
  trimmed = unicode.trim(text)
  var cell = "", start = 0
  for (at, char) in unicode.char_indices(trimmed) {
    if char is '=' | '@' | '+' | '-' {
      (before, _) = unicode.split_suffix_where(trimmed[..at], is_padding)
      if before.chars.last() is some(last) and is_separator(last) {
        cell.add(trimmed[start..before.size])
        start = at
      }
    }
  }

  cell + trimmed[start..]
}

fn is_separator(char: Char) -> Bool { char is ',' | ';' | '\t' | '\r' | '\n' }

fn is_padding(char: Char) -> Bool { "{char}".is_blank() and not is_separator(char) }
