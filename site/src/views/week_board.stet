// The five days with their bests, any of which can be started.
import fields
import extra/data_table
import widgets/dialog { Dialog }
import ../keeping
import ../play
import ../rules/bests { Bests }
import ../rules/stars { Star }
import ../rules/week { Weekday }
import ../status { clock_time }
import ./stars as star_views { StarIcon }

data Row { weekday: Weekday, forecast: Text, stars: Int, finish: Text }
Row is fields.Fields

const columns = [
  data_table.column("weekday", "Day", sortable: false),
  data_table.column("forecast", "Forecast", sortable: false),
  data_table.column("stars", "Best", sortable: false),
  data_table.column("finish", "Finished", sortable: false),
]

fn row_for(weekday: Weekday, bests: Bests) -> Row {
  finish = bests.of(weekday)?.finished_at.map(minute => clock_time(minute)) else "None"
  Row { weekday, forecast: weekday.forecast(), stars: bests.stars_on(weekday), finish }
}

pub view WeekBoard(on.close) {
  live rows = Weekday.all.map(weekday => row_for(weekday, keeping.known))
  live table = data_table.table(@rows, row => row.weekday.name, columns)

  <Dialog class="week" aria-label="The week" on.close={on.close()}>
    <header>
      <h2 tabindex="-1" autofocus>"The week"</h2>
      <p class="total">
        <StarIcon is_earned={true}/>
        "{@rows.sum(row => row.stars)} of {Weekday.all.size * Star.all.size}"
      </p>
      <button class="small" on.click={on.close()}>"Close"</button>
    </header>
    <data_table.Table table={@table} label="Days" cards={false}>
      view cell(row, field) {
        match field {
          "weekday" => <button
            class="plain row-link"
            on.click={
              play.send(:start(row.weekday))
              on.close()
            }
          >
            {row.weekday.label}
          </button>
          "stars" => <span
            class="best"
            role="img"
            aria-label={row.stars.with_noun("star", "stars")}
          >
            for k in 0..Star.all.size { <StarIcon is_earned={k < row.stars}/> }
          </span>
          else => "{@table.cell_text(row, field)}"
        }
      }
    </data_table.Table>
    <p class="muted">"Choose a day to start it at 9:00."</p>
    if keeping.is_refused {
      <p class="muted">
        "This browser won't save your bests, so they'll last until the page closes."
      </p>
    }
  </Dialog>
}
