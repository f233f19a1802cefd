import ./rules/marks { extra_ring_fine, flaw_fine, star_scores }
import ./rules/shift { opening_seconds, seconds_for_stars }

pub view Help(children: view()) {
  <div class="help">
    <section>
      <h3>"Grow a stone"</h3>
      <p>
        "Hold Space, the up arrow, or anywhere on the storm to feed the updraft. Let go to sink, and tap to hover. "
        "The stone drifts right as it grows, and the lit lanes show where it should be."
      </p>
      <ul class="airs">
        <li class="cold"><strong>"Cold air"</strong> " adds cloudy ice."</li>
        <li class="wet"><strong>"Wet air"</strong> " adds clear ice."</li>
        <li class="warm">
          <strong>"Warm air"</strong> " melts the newest ring first. Dip into it to undo a mistake."
        </li>
      </ul>
      <p>"A bigger stone is harder to lift. At the order's size it's too heavy, and it falls."</p>
    </section>
    <section>
      <h3>"Face the judge"</h3>
      <p>
        "The judge lines up your rings with the order's by best match, so one extra ring doesn't make the later ones wrong."
      </p>
      <p>
        "A ring within 0.1 mm of its order is marked 100, and loses 2 for each further percent that it's out. "
        "A missing ring gets nothing, and an extra one costs {extra_ring_fine}. "
        "Your score is the total, divided by the number of rings ordered."
      </p>
      <p>
        "If a slip splits a ring, the judge can add up its pieces and mark them as one, where that beats any piece alone. "
        "Each ring between them is then a flaw, which costs {flaw_fine} however thin it is, and isn't part of the sum."
      </p>
      <p>
        "Stars come at {star_scores[0]}, {star_scores[1]} and {star_scores[2]}. "
        "One star fills an order, and each of the twelve lights a beacon on the citadel."
      </p>
    </section>
    <section>
      <h3>"Other keys"</h3>
      children()
    </section>
    <section class="shifts">
      <h3>"Work a night shift"</h3>
      <p>
        "Start a shift from the order book. Its number decides its jobs, which grow from three rings to eight. "
        "You have {opening_seconds} seconds of storm, which run down only while a stone is in flight. Starting over gives none back."
      </p>
      <p>
        "A job is settled as its stone drops, and there's no trying again. "
        "With a star, it pays its score times its ordered rings in crowns. "
        "One, two or three stars also add {seconds_for_stars[1]}, {seconds_for_stars[2]} or {seconds_for_stars[3]} seconds of storm."
      </p>
      <p>
        "Every third job is a repair, and pays double. Its stone has a crust of thin rings. "
        "Dive into the warm air to melt it back to the mark, and climb when you're told to, since a stone is slow to turn."
      </p>
      <p>
        "The shift ends when you clock off, or when the storm runs out and the stone in flight is lost. "
        "If you clock off by mistake, choose “Back to work” in the ledger, and the shift goes on with all that it had. "
        "The order book keeps your five best totals. If you leave a shift, you can resume it there with the storm that was left."
      </p>
    </section>
  </div>
}
