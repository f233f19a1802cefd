// How a shift stands, which is in view for as long as it's being worked.
import ./game
import ./rules/weather { ticks_per_second }
import ./words

const urgent_ticks = 10 * ticks_per_second

pub view Meters(job: Int, crowns: Int, ticks_left: Int) {
  live is_urgent = ticks_left <= urgent_ticks

  if @is_urgent and game.round.can_fly() {
    <div class="alarm"><div class="glow"></div><div class="glow lower"></div></div>
  }
  <dl
    class="meters number"
    class.under-docket={not game.round.has_dropped()}
    aria-label="The shift"
  >
    <div><dt>"Job"</dt><dd>"{job}"</dd></div>
    <div><dt>"Crowns"</dt><dd>{crowns.with_commas()}</dd></div>
    <div class="storm" class.urgent={@is_urgent}>
      <dt>"Storm"</dt>
      <dd><span role="timer">{words.storm(ticks_left)}</span></dd>
    </div>
  </dl>
}
