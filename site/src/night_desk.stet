// The order book's page for night shifts.
import fields
import locale
import extra/data_table
import ./night_shift
import ./office
import ./rules/jobs { last_shift_number, read_shift_number }
import ./rules/shift { Shift, opening_seconds }
import ./words

data Row { id: Text, crowns: Text, number: Text, date: Text }
Row is fields.Fields

pub view NightDesk(on.done) {
  <section class="night-desk" aria-label="The night shift">
    <div>
      <h3>"The night shift"</h3>
      if office.open_shift is some(shift) {
        <Resume shift={shift} on.done={on.done()}/>
      } else {
        <Start on.done={on.done()}/>
      }
    </div>
    <BestShifts/>
  </section>
}

view Start(on.done) {
  var typed = ""
  var is_refused = false

  fn start() {
    chosen = if @typed.is_blank() { night_shift.draw_number() } else { read_shift_number(@typed) }
    @is_refused = chosen is none
    if chosen is some(number) and night_shift.start(number) { on.done() }
  }

  <p>
    "Earn crowns on a run of jobs, before {opening_seconds} seconds of storm die away. "
    "The same number always gives the same jobs."
  </p>
  <form class="actions" on.submit={start()}>
    <label>
      "Shift number"
      <input
        inputmode="numeric"
        autocomplete="off"
        placeholder="Random"
        aria-invalid={@is_refused}
        value={edit @typed}
        on.input={@is_refused = false}
      />
    </label>
    <button class="primary">"Start a shift"</button>
  </form>
  if @is_refused {
    <p class="refusal" role="alert">
      "A shift's number is a whole number from 1 to {last_shift_number}."
    </p>
  }
}

view Resume(shift: Shift, on.done) {
  <p class="standing">
    "Shift {shift.number} has earned {shift.crowns().with_commas()} crowns, "
    "and has {words.storm(shift.ticks_left())} of storm left. Clock off to start another."
  </p>
  <div class="actions">
    <button
      class="primary"
      autofocus={night_shift.is_next}
      on.click={
        night_shift.resume()
        on.done()
      }
    >
      "Resume at job {shift.first_unsettled()}"
    </button>
    <button
      on.click={
        night_shift.clock_off(shift.id)
        on.done()
      }
    >
      "Clock off"
    </button>
  </div>
}

view BestShifts() {
  live rows = office.best_shifts.map(record => Row {
    id: record.id,
    crowns: record.crowns.with_commas(),
    number: "Shift {record.number}",
    date: locale.date(record.date),
  })

  live columns = [
    data_table.column("number", "Best shifts", sortable: false),
    data_table.column("date", "Date", sortable: false),
    data_table.column("crowns", "Crowns", sortable: false, numeric: true),
  ]
  live table = data_table.table(@rows, row => row.id, @columns)

  <div class="best-shifts">
    if @rows.is_empty() {
      <p>"Your five best shifts will be kept here."</p>
    } else {
      <data_table.Table table={@table} label="Best shifts" cards={false}/>
    }
  </div>
}
