// What a shift came to, once it has ended.
import icons { Icon }
import widgets/dialog
import ./more_below { MoreBelow }
import ./night_shift
import ./office
import ./plain_table { PlainTable }
import ./rules/jobs { ShiftNumber, is_repair }
import ./rules/marks
import ./rules/shift { Entry, Shift }
import ./slice { Slice }
import ./stars { Stars }
import ./tapping

pub view Ledger(shift: Shift, on.browse) {
  // Until the player has stopped tapping, a tap may be meant for what was here before.
  var is_ready = false

  task get_ready {
    run while not @is_ready and not tapping.is_under_way
    restart on tapping.event_count

    await sleep(1s)
    @is_ready = true
  }

  // If another tab has begun a shift meanwhile, the order book says so.
  fn start(number: ShiftNumber) {
    if not @is_ready { return }
    night_shift.close_ledger()
    if not night_shift.start(number) { on.browse() }
  }

  <dialog.AlertDialog class="ledger" aria-label="The ledger" on.close={night_shift.close_ledger()}>
    <div class="dialog-title">
      <div>
        <h2>"The ledger of shift {shift.number}"</h2>
        <p class="ending">
          if shift.is_spent() { "The storm has died." } else { "You clocked off." }
        </p>
      </div>
      <button
        class="ghost icon"
        aria-label="Close"
        aria-disabled={not @is_ready}
        on.click={if @is_ready { night_shift.close_ledger() }}
      >
        <Icon name={icons.x}/>
      </button>
    </div>
    // The focus starts here, where a stray tap of Space presses nothing.
    <div class="entries" tabindex="0" autofocus><Entries entries={shift.ledger}/></div>
    <div class="foot">
      <MoreBelow end=".ledger table" footer=".ledger .foot"/>
      <p class="total">"Total " <strong>"{shift.crowns().with_commas()} crowns"</strong></p>
      if not shift.is_spent() and office.open_shift is not none {
        <p class="refusal" role="alert">
          "Another tab has begun a shift. You can go back to work once that has ended."
        </p>
      }
      <button aria-disabled={not @is_ready} on.click={start(shift.number)}>
        "Same shift again"
      </button>
      <button
        class="primary"
        aria-disabled={not @is_ready}
        on.click={start(night_shift.draw_number())}
      >
        "New shift"
      </button>
      // This comes last, since that's where a second tap on the verdict's "Clock off" would land.
      if not shift.is_spent() {
        <button class="back" on.click={night_shift.go_back_to_work()}>"Back to work"</button>
      }
    </div>
  </dialog.AlertDialog>
}

view Entries(entries: List<Entry>) {
  <PlainTable
    label="Settled jobs"
    headings={["Stone", "Job", "Score", "Pay"]}
    rows={entries}
    empty="No job was settled."
  >
    view cell(entry, heading) {
      match heading {
        "Stone" => <Slice rings={entry.rings}/>
        "Job" => if is_repair(entry.job) { "{entry.job}, repair" } else { "{entry.job}" }
        "Score" => <span class="scored">
          <Stars count={marks.stars(entry.score)}/>"{entry.score}"
        </span>
        else => "{entry.crowns().with_commas()}"
      }
    }
  </PlainTable>
}
