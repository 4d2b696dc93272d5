// A table of the whole day's doubtful tiles. It's also the way to select one from the keyboard.
import fields
import extra/data_table
import ../replay
import ../rules/clocks { Reading }
import ../rules/day { Day }
import ../rules/delay { Finding }
import ../rules/ledger { Seconds }
import ../rules/words
import ../spotlight

pub data Line {
  number: Size,
  tile: Text,
  laid_at: Seconds,
  tiler: Text,
  bucket_age: Seconds,
  patch_age: Seconds,
  cause: Text,
}

pub Line is fields.Fields

const columns = [
  data_table.column("tile", "Tile"),
  data_table.column("laid_at", "Laid at"),
  data_table.column("tiler", "Tiler"),
  data_table.column("cause", "Delay behind it"),
  data_table.column("bucket_age", "Bucket age", numeric: true),
  data_table.column("patch_age", "Patch uncovered", numeric: true),
]

fn line_for(today: Day, finding: Finding) -> Line {
  Line {
    number: finding.laid.tile,
    tile: today.floor.tiles[finding.laid.tile].name(),
    laid_at: finding.laid.laid_at,
    tiler: today.job.crew[finding.tiler].name,
    bucket_age: finding.bucket.age,
    patch_age: finding.patch.age,
    cause: delay_in_words(today, finding),
  }
}

fn delay_in_words(today: Day, finding: Finding) -> Text {
  task = finding.delay
  named = "{words.doing(task.activity, today.floor)}, at {words.time_of_day(task.from)}"
  match finding.blame {
    :hold_up | :size => named
    :hold_up_and_size(overrun) =>
      "{named}, and the {finding.culprit.name} was too big by {words.length(overrun)}"
    :laying(overrun) | :hold_up_and_laying(overrun) =>
      "{named}, and laying it alone took {words.length(overrun)} too long"
  }
}

fn lines_for(today: Day) -> List<Line> {
  findings = today.closing.flagged().filter_map(laid => delay.behind(today, laid.tile))
  findings.map(finding => line_for(today, finding))
}

pub view DoubtfulTiles() {
  var query = data_table.Query { page_size: 10 }
  live lines = lines_for(replay.today)
  live table = data_table.table(
    @lines,
    line => line.tile,
    columns,
    @query,
    default_sort: "laid_at",
    on.query: @query = value,
  )

  <div class="doubtful-tiles">
    <data_table.Table table={@table} label="Doubtful tiles" empty="No tile is at risk on this day.">
      view cell(line, field) {
        limits = replay.today.closing.limits
        match field {
          "tile" => {
            <button
              class="link row-link"
              aria-label="Explain tile {line.tile}"
              on.click={spotlight.select(line.number)}
            >
              {line.tile}
            </button>
          }
          "laid_at" => "{words.time_of_day(line.laid_at)}"
          "bucket_age" => <Age reading={Reading { age: line.bucket_age, limit: limits.bucket }}/>
          "patch_age" => <Age reading={Reading { age: line.patch_age, limit: limits.patch }}/>
          else => "{@table.cell_text(line, field)}"
        }
      }
    </data_table.Table>
    <data_table.Footer table={@table}/>
  </div>
}

view Age(reading: Reading) {
  age = words.length(reading.age)

  if reading.is_over() { <strong>{age}</strong> } else { {age} }
}
