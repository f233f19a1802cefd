// The buttons along the top, their shortcuts, and the dialogs that they open.
import icons { Icon }
import widgets/dialog
import widgets/shortcuts { Command }
import ./game
import ./help { Help }
import ./night_desk { NightDesk }
import ./shelves { Shelves }
import ./sound

type Errand = pause | start_over | mute | browse | explain
type Panel = order_book | help

const commands: List<Command<Errand>> = [
  Command { id: Errand.pause, label: "Pause", keys: "p" },
  Command { id: Errand.start_over, label: "Start over", keys: "r" },
  Command { id: Errand.mute, label: "Mute", keys: "m" },
  Command { id: Errand.browse, label: "Order book", keys: "o" },
  Command { id: Errand.explain, label: "How to play", keys: "h" },
]

var open_panel: Panel? = none
var listener = shortcuts.Listener()

pub live is_panel_open = @open_panel is not none

pub fn browse() { open(:order_book) }

fn open(panel: Panel) {
  game.pause()
  @open_panel = panel
}

fn run(errand: Errand) {
  match errand {
    :pause => game.toggle_pause()
    :start_over => game.start_over()
    :mute => sound.toggle()
    :browse => browse()
    :explain => open(:help)
  }
}

fn icon_for(errand: Errand) -> icons.Drawing {
  match errand {
    :pause => if game.round.phase == :paused { icons.play } else { icons.pause }
    :start_over => icons.rotate_ccw
    :mute => if sound.is_muted { icons.volume_x } else { icons.volume_2 }
    :browse => icons.book_open
    :explain => icons.circle_question_mark
  }
}

// This is none for a button that isn't a switch.
fn is_switched_on(errand: Errand) -> Bool? {
  match errand {
    :pause => game.round.phase == :paused
    :mute => sound.is_muted
    else => none
  }
}

pub fn press_key(event: KeyEvent) {
  if @listener.press(event, commands) is some(errand) { run(errand) }
}

pub view Toolbar() {
  <nav class="tools" aria-label="Game">
    for command in commands key command.id {
      <button
        class="ghost"
        aria-label={command.label}
        aria-pressed={is_switched_on(command.id)}
        aria-disabled={command.id == :start_over and not game.work.can_start_over()}
        data-tip={command.label}
        data-tip-keys={command.keys.upper_ascii()}
        on.click={run(command.id)}
      >
        <Icon name={icon_for(command.id)}/>
        if command.id == :browse { <span>{command.label}</span> }
      </button>
    }
  </nav>
  if @open_panel == :order_book {
    <Titled title="The order book">
      <NightDesk on.done={@open_panel = none}/>
      <Shelves
        on.choose={
          game.choose(value)
          @open_panel = none
        }
      />
    </Titled>
  }
  if @open_panel == :help {
    <Titled title="How to play"><Help><shortcuts.Sheet commands={commands}/></Help></Titled>
  }
}

view Titled(title: Str, children: view()) {
  <dialog.Dialog aria-label={title} on.close={@open_panel = none}>
    <div class="dialog-title">
      <h2>{title}</h2>
      <button class="ghost icon" aria-label="Close" on.click={@open_panel = none}>
        <Icon name={icons.x}/>
      </button>
    </div>
    <div>children()</div>
  </dialog.Dialog>
}
