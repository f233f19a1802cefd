// The sound follows the game, which knows nothing of it.
import browser
import storage
import ./game
import ./grips
import ./rules/marks
import ./rules/round { Round, seconds_to_landing, seconds_to_slice }
import ./rules/weather { Air }
import ./synth { Synth }

type Cue = silence | in_air(Air) | thunder | landing | slice | fanfare(stars: Int)

live muting = storage.slot("is_muted", false)
pub live is_muted = @muting.value

var instrument: Synth? = none

live cue = cue_for(game.round)

pub fn toggle() { @muting.set(not @is_muted) }

// A browser allows sound only after a press, so each press calls this.
pub action wake() {
  restart if running

  if @instrument is none and window.supports("AudioContext") { @instrument = Synth() }
  if @instrument is some(instrument) { await instrument.resume() }
}

fn cue_for(round: Round) -> Cue {
  match round.phase {
    :waiting | :paused | :melted => :silence
    :flying => :in_air(round.flight.air())
    :dropped if round.seconds_since_drop < seconds_to_landing => :thunder
    :dropped if round.seconds_since_drop < seconds_to_slice => :landing
    :dropped => :slice
    :lost => :thunder
    :judged => :fanfare(marks.stars(marks.score(round.verdict)))
  }
}

task blow_wind {
  restart on @cue, grips.is_held, @is_muted

  player = @instrument else return
  match @cue {
    :in_air(_) if not @is_muted and grips.is_held => player.blow(760.0, 0.5)
    :in_air(_) if not @is_muted => player.blow(300.0, 0.2)
    else => player.blow(200.0, 0.0)
  }
}

task play_cue {
  restart on @cue

  player = @instrument else return
  if @is_muted { return }
  match @cue {
    :silence => return
    :in_air(:cold) => player.chime(1046.5)
    :in_air(:wet) => player.chime(659.3)
    :in_air(:warm) => player.chime(233.1)
    :thunder => player.crash(90.0, 3.0, 1.9)
    :landing => player.crash(220.0, 2.0, 0.4)
    :slice => player.crash(5200.0, 0.4, 0.6)
    :fanfare(stars) => {
      for note in 0..=stars {
        player.chime([392.0, 523.3, 659.3, 1046.5][note], delay: F64(note) * 0.14)
      }
    }
  }
}
