// A closed poll's ideas, in the order of their net votes.
import fields
import extra/data_table { Query }
import ../../share/credits { Votes }
import ../../share/money { Price }
import ../../share/moods { Mood }
import ../../share/plan { Pick }
import ../../src/results { Standing }
import ./pricing { PickBadge }
import ./vote_text { describe_votes, signed }

data Side { votes: Int, people: Int }
Side is fields.Fields

data Row {
  id: Text,
  rank: Int,
  title: Text,
  description: Text,
  net: Int,
  against: Side,
  support: Side,
  mood: Mood,
  price: Price?,
  pick: Pick?,
  mine: Int,
}

Row is fields.Fields

fn Row.new(standing: Standing, my_votes: Votes?) -> Row {
  Standing { id, wording, rank, net, mood, tally, price, pick } = standing
  Row {
    id,
    rank,
    title: wording.title,
    description: wording.description,
    net,
    against: Side { votes: tally.votes_against, people: tally.people_against },
    support: Side { votes: tally.votes_for, people: tally.people_for },
    mood,
    price,
    pick,
    mine: my_votes?.get(id) else 0,
  }
}

// `my_votes` is none while they're hidden, since a hidden column would still order the rows.
pub view RankingTable(standings: [Standing], my_votes: Votes?) {
  var query = Query { page_size: max(1, standings.size) }
  live ranked = standings.map(standing => Row(standing, my_votes))
  live longest = @ranked.map(row => max(row.against.votes, row.support.votes)).max() else 0
  live has_prices = standings.any(standing => standing.price is not none)
  live columns = [
    data_table.column("title", "Idea", cell_class: "wrap"),
    data_table.column("net", "Net votes", cell_class: "card-top"),
    data_table.column("sides", "Against and for", has_data: false),
    data_table.column("mood", "Feeling"),
    data_table.column("price", "Price", hidden: not @has_prices),
    data_table.column("mine", "Your votes", hidden: my_votes is none),
  ]

  live table = data_table.table(
    @ranked,
    row => row.id,
    @columns,
    @query,
    default_sort: "-net",
    on.query: @query = value,
  )

  <data_table.Table table={@table} label="Ranking" class="ranking">
    view cell(row, field) {
      match field {
        "title" => <Placing row={row}/>
        "net" => <b class="net">{signed(row.net)}</b>
        "sides" => {
          <div class="sides">
            <SideBar side={row.against} longest={@longest} class="side against"/>
            <SideBar side={row.support} longest={@longest} class="side for"/>
          </div>
        }
        "mood" => <span class="badge mood {row.mood.name}">{row.mood.label}</span>
        "price" => {
          <div class="priced">
            <span class="money">{row.price?.with_commas() else ""}</span>
            if row.pick is some(pick) { <PickBadge pick={pick}/> }
          </div>
        }
        else => <span class="mine" class.muted={row.mine == 0}>{describe_votes(row.mine)}</span>
      }
    }
  </data_table.Table>
}

view Placing(row: Row) {
  <div class="placing">
    <span class="rank {row.mood.name}">{row.rank}</span>
    <div><b>{row.title}</b> <small>{row.description}</small></div>
  </div>
}

view SideBar(side: Side, longest: Int, ...div) {
  <div ...>
    <div class="bar" style.width="{side.votes * 100 / max(1, longest)}%"></div>
    <small>
      <b>{side.votes}</b>
      if side.people > 0 { " from {side.people.with_noun("person", "people")}" }
    </small>
  </div>
}
