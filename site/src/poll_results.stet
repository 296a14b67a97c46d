// A closed poll.
import browser
import csv
import icons { Icon }
import locale
import unicode
import ../../share/credits { Votes }
import ../../share/direction { isolated }
import ../../src/decisions { Plan }
import ../../src/results { Results, Standing }
import ./decision_list { DecisionList, history_of, latest_ruling }
import ./mood_chart { MoodChart }
import ./vote_text { signed }
import ./ranking_table { RankingTable }

pub view PollResults(
  poll_id: Str,
  results: Results,
  plan: Plan,
  my_votes: Votes,
  may_manage: Bool,
) {
  // Results are often put on a big screen, so a person's own ballot is only shown if they ask.
  var shows_mine = false

  <div class="card verdict">
    <Icon name={icons.trophy}/>
    <h2>{verdict(results.standings)}</h2>
  </div>
  if results.budget is some(budget) and plan.left is some(left) {
    <dl class="stats">
      <div><dt>"Budget"</dt><dd>{budget.with_commas()}</dd></div>
      <div><dt>"The vote's picks"</dt><dd>{results.picked_total.with_commas()}</dd></div>
      <div><dt>"Committed"</dt><dd>{plan.committed.with_commas()}</dd></div>
      <div><dt>"Left"</dt><dd>{left.with_commas()}</dd></div>
    </dl>
  }
  <section>
    <hgroup>
      <h2>"A shrug or a fight?"</h2>
      <p>
        "Both come to a net of about zero. The further right an idea is, the stronger the feeling. Each dot shows its rank."
      </p>
    </hgroup>
    <MoodChart results={results}/>
  </section>
  <section>
    <header>
      <h2>"The ranking"</h2>
      <MyVotesSwitch is_on={edit @shows_mine}/>
      <button
        class="ghost"
        on.click={Files.download(File([spreadsheet(results.standings, plan)], "results.csv"))}
      >
        <Icon name={icons.download}/>"Download CSV"
      </button>
    </header>
    if results.budget is not none {
      <p class="muted">
        "From the top, an idea is picked if its net is above zero and its price fits what's left of the budget. In a tie, the cheaper goes first."
      </p>
    }
    <RankingTable
      standings={results.standings}
      my_votes={if @shows_mine { copy my_votes } else { none }}
    />
  </section>
  <section>
    <h2>"Decisions"</h2>
    <DecisionList
      poll_id={poll_id}
      standings={results.standings}
      plan={plan}
      may_manage={may_manage}
    />
  </section>
}

// This is off whenever someone arrives. So it's a button and not a checkbox, since the page enters
// a field's value again after a reload or Back.
view MyVotesSwitch(edit is_on: Bool) {
  // The screen outlasts the end of a session, and the browser may freeze it for Back.
  task end_with_session {
    run while Server.session_ended

    @is_on = false
  }

  <button
    class="ghost"
    role="switch"
    aria-checked={@is_on}
    on.click={@is_on = not @is_on}
    on.mount={window.on_pagehide(_ => @is_on = false)}
  >
    "Show my votes"
  </button>
}

// An idea can rank first without anyone wanting it, and then it isn't called a winner.
fn verdict(standings: [Standing]) -> Text {
  winners = standings.filter(standing => standing.rank == 1 and standing.net > 0)
  best = winners.first() else return "No idea had more votes for it than against it"
  titles = locale.list(winners.map(winner => "“{isolated(winner.wording.title)}”"))
  "{titles} {if winners.size == 1 { "comes" } else { "tie for" }} first, at {signed(best.net)}"
}

const headings: List<Text> = [
  "Rank", "Idea", "Net votes", "Votes for", "Votes against", "People for", "People against",
  "Feeling", "Price", "Pick", "Decision", "Amount", "Note",
]

fn format_under(heading: Str) -> csv.ColumnFormat {
  if heading is "Idea" | "Note" { :words } else { :general }
}

fn spreadsheet(standings: [Standing], plan: Plan) -> Text {
  var sheet = csv.Writer.for_people(',', headings.map(it => format_under(it)))
  sheet.write_row(headings)

  for standing in standings {
    Standing { rank, wording, net, tally, mood, price, pick, id } = standing
    title = with_formulas_exposed(wording.title)
    ruling = latest_ruling(history_of(plan, id))
    sheet.write_row([
      "{rank}", title, "{net}", "{tally.votes_for}", "{tally.votes_against}",
      "{tally.people_for}", "{tally.people_against}", mood.label,
      money_cell(price), pick?.label else "", ruling.progress.label, money_cell(ruling.amount),
      with_formulas_exposed(ruling.note),
    ])
  }

  // Excel needs this mark to read the file as UTF-8.
  "\u{feff}{sheet.take_text()}"
}

fn money_cell(money: Int?) -> Text {
  if money is some(units) { "{units}" } else { "" }
}

// The writer marks a formula at a cell's start or after a separator, but not one behind a space,
// which a spreadsheet may trim and then run. So this takes out those spaces.
fn with_formulas_exposed(text: Str) -> Text {
  trimmed = unicode.trim(text)
  var cell = "", start = 0
  for (at, char) in unicode.char_indices(trimmed) {
    if char is '=' | '@' | '+' | '-' {
      (before, _) = unicode.split_suffix_where(trimmed[..at], is_padding)
      if before.chars.last() is some(last) and is_separator(last) {
        cell.add(trimmed[start..before.size])
        start = at
      }
    }
  }

  cell + trimmed[start..]
}

fn is_separator(char: Char) -> Bool { char is ',' | ';' | '\t' | '\r' | '\n' }

fn is_padding(char: Char) -> Bool { "{char}".is_blank() and not is_separator(char) }
