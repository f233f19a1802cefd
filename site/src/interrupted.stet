// The news that another tab has the shift.
import widgets/dialog
import ./night_shift { Interruption }

pub view Interrupted(cause: Interruption) {
  <dialog.AlertDialog
    class="notice"
    aria-label="This tab has left the shift"
    on.close={night_shift.dismiss_interruption()}
  >
    <h2>"This tab has left the shift"</h2>
    <p tabindex="-1" autofocus>
      match cause {
        :taken_up => "Another tab has taken it up. You can take it back from the order book."
        :ended => "It has ended in another tab."
      }
    </p>
    <button class="primary" on.click={night_shift.dismiss_interruption()}>"OK"</button>
  </dialog.AlertDialog>
}
