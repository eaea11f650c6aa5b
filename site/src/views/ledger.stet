// What each maker is charged, as bars and as figures that add up.
import fields
import extra/data_table
import ../rules/schedule { Schedule }
import ../rules/week { Week }

data Line { position: Size, maker: Text, freezing: Int, cleaning: Int, charged: Int }
pub Line is fields.Fields

fn lines(week: Week, schedule: Schedule) -> List<Line> {
  List.filled_by(week.makers.size, position => {
    account = schedule.accounts[position]
    Line {
      position,
      maker: week.makers[position].name,
      freezing: account.freezing,
      cleaning: account.cleaning,
      charged: account.total(),
    }
  })
}

pub view Ledger(week: Week, schedule: Schedule) {
  live columns = [
    data_table.column("maker", "Maker"),
    data_table.column("freezing", "Freezing", numeric: true),
    data_table.column("cleaning", "Cleaning", numeric: true),
    data_table.column("charged", "Total", numeric: true),
  ]
  live rows = lines(week, schedule)
  live table = data_table.table(@rows, line => "{line.position}", @columns, is_paged: false)
  live longest = @rows.map(line => line.charged).max() else 0

  <section class="ledger" style.--longest={max(@longest, 1)}>
    <h2 class="rubric">"Minutes charged to each maker"</h2>
    <data_table.Table
      table={@table}
      label="Minutes charged"
      empty="There are no makers yet."
      cards={false}
    >
      view cell(line, field) {
        if field == "maker" {
          <Bar line={line} schedule={schedule}/>
        } else {
          "{@table.cell_text(line, field)}"
        }
      }
    </data_table.Table>
    <Balance schedule={schedule}/>
  </section>
}

view Bar(line: Line, schedule: Schedule) {
  live own_slots = schedule.slots().filter(slot => slot.request.maker == line.position)

  <div class="maker">
    <b>{line.maker}</b>
    <div class="bar" aria-hidden="true">
      for slot in @own_slots.sorted_by(it => it.request.rank) key slot.request.batch.id {
        <span
          style.--length={slot.request.batch.minutes}
          style.background-color={slot.flavor().color.fill}
          data-tip="{slot.flavor().name}, {slot.request.batch.minutes} min"
        ></span>
      }
      <span
        class="cleaning"
        style.--length={line.cleaning}
        data-tip="Cleaning, {line.cleaning} min"
      ></span>
    </div>
  </div>
}

// The two sides come from different places, the timetables and the makers' accounts.
view Balance(schedule: Schedule) {
  freezing = schedule.slots().sum(slot => slot.request.batch.minutes)
  cleaning = schedule.slots().sum(slot => slot.cleaning_minutes)
  charged = schedule.accounts.sum(account => account.total())
  available = schedule.days.sum(day => day.hours.minutes())

  <p class="balance">
    "{freezing.with_commas()} freezing + {cleaning.with_commas()} cleaning = "
    <b>"{charged.with_commas()} minutes charged"</b>
    ", of {available.with_commas()} open."
  </p>
}
