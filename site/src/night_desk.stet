// The order book's page for night shifts.
import locale
import ./night_shift
import ./office
import ./plain_table { PlainTable }
import ./rules/jobs { last_shift_number, read_shift_number }
import ./rules/shift { Shift, opening_seconds }
import ./words

pub view NightDesk(on.done) {
  <section class="night-desk" aria-label="The night shift">
    <div>
      <h3>"The night shift"</h3>
      if office.open_shift is some(shift) {
        <Resume shift={shift} on.done={on.done()}/>
      } else {
        <Start on.done={on.done()}/>
      }
    </div>
    <BestShifts/>
  </section>
}

view Start(on.done) {
  var typed = ""
  var is_refused = false

  fn start() {
    chosen = if @typed.is_blank() { night_shift.draw_number() } else { read_shift_number(@typed) }
    @is_refused = chosen is none
    if chosen is some(number) and night_shift.start(number) { on.done() }
  }

  <p>
    "Earn crowns on a run of jobs, before {opening_seconds} seconds of storm die away. "
    "The same number always gives the same jobs."
  </p>
  <form class="actions" on.submit={start()}>
    <label>
      "Shift number"
      <input
        inputmode="numeric"
        autocomplete="off"
        placeholder="Random"
        aria-invalid={@is_refused}
        value={edit @typed}
        on.input={@is_refused = false}
      />
    </label>
    <button class="primary">"Start a shift"</button>
  </form>
  if @is_refused {
    <p class="refusal" role="alert">
      "A shift's number is a whole number from 1 to {last_shift_number}."
    </p>
  }
}

view Resume(shift: Shift, on.done) {
  <p class="standing">
    "Shift {shift.number} has earned {shift.crowns().with_commas()} crowns, "
    "and has {words.storm(shift.ticks_left())} of storm left. Clock off to start another."
  </p>
  <div class="actions">
    <button
      class="primary"
      autofocus={night_shift.is_next}
      on.click={
        night_shift.resume()
        on.done()
      }
    >
      "Resume at job {shift.first_unsettled()}"
    </button>
    <button
      on.click={
        night_shift.clock_off(shift.id)
        on.done()
      }
    >
      "Clock off"
    </button>
  </div>
}

view BestShifts() {
  <div class="best-shifts">
    if office.best_shifts.is_empty() {
      <p>"Your five best shifts will be kept here."</p>
    } else {
      <PlainTable
        label="Best shifts"
        headings={["Best shifts", "Date", "Crowns"]}
        rows={office.best_shifts}
      >
        view cell(record, heading) {
          match heading {
            "Best shifts" => "Shift {record.number}"
            "Date" => "{locale.date(record.date)}"
            else => "{record.crowns.with_commas()}"
          }
        }
      </PlainTable>
    }
  </div>
}
