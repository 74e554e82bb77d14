// The chart's figures, as a table that can be sorted.
import fields
import extra/data_table { column }
import ../game
import ../rules/review { Gamble, Verdict }
import ../words
import ./moment { VerdictBadge }

data Row {
  number: Int,
  name: Text,
  post: Int,
  stake: Int,
  doomed_rolls: Int,
  if_hopping: Int,
  if_resting: Int,
  deed: Text,
  verdict: Verdict,
}

Row is fields.Fields

fn row_of(gamble: Gamble) -> Row {
  mover = gamble.race.standing.mover
  Row {
    number: gamble.number,
    name: game.name_of(gamble.race.turn),
    post: mover.post,
    stake: mover.stake(),
    doomed_rolls: mover.doomed_rolls(gamble.race.fence),
    if_hopping: gamble.outlook.if_hopping,
    if_resting: gamble.outlook.if_resting,
    deed: words.deed(gamble.outcome),
    verdict: gamble.verdict(),
  }
}

pub view GambleTable(gambles: [Gamble]) {
  live columns = [
    column("number", "No."),
    column("name", "Kangaroo"),
    column("post", "Post"),
    column("stake", "At stake"),
    column("doomed_rolls", "Ditch risk"),
    column("if_hopping", "Hop wins"),
    column("if_resting", "Rest wins"),
    column("deed", "What happened"),
    column("verdict", "Verdict"),
  ]
  live table = data_table.table(gambles.map(row_of), row => "{row.number}", @columns)

  <data_table.Table table={@table} label="Every gamble" cards={false}>
    view cell(row, field) {
      match field {
        "doomed_rolls" => "{words.risk(row.doomed_rolls)}"
        "if_hopping" => "{words.percent(row.if_hopping)}"
        "if_resting" => "{words.percent(row.if_resting)}"
        "verdict" => <VerdictBadge verdict={row.verdict}/>
        else => "{@table.cell_text(row, field)}"
      }
    }
  </data_table.Table>
  <data_table.Footer table={@table}/>
}
