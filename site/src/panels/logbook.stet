// A row for each visit so far.
import fields
import extra/data_table
import ../game
import ../rules/summer { Entry }
import ../words

data Row { visit: Int, find: Text, spare: Text, moved: Int, comfy: Int, pearls: Int, best: Int }
pub Row is fields.Fields

fn row_for(visit: Int, entry: Entry) -> Row {
  Row {
    visit,
    find: words.sized(game.pool.shells[entry.find]),
    spare: entry.spare.map(id => words.sized(game.pool.shells[id])) else "None",
    moved: entry.score.moved,
    comfy: entry.score.comfy,
    pearls: entry.score.pearls(),
    best: entry.best,
  }
}

pub view Logbook() {
  live rows = List.filled_by(game.log.size, i => row_for(i + 1, game.log[i]))
  live columns = [
    data_table.column("visit", "Visit"),
    data_table.column("find", "Find"),
    data_table.column("spare", "Spare"),
    data_table.column("moved", "Moved", numeric: true),
    data_table.column("comfy", "With room", numeric: true),
    data_table.column("pearls", "Pearls", numeric: true),
    data_table.column("best", "Possible", numeric: true),
  ]
  live table = data_table.table(@rows, row => "{row.visit}", @columns)

  <div class="panel">
    <data_table.Table
      table={@table}
      label="Visits"
      empty="Bring a shell home, and the visit will be written up here."
    />
  </div>
}
