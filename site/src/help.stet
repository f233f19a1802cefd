import ./rules/marks { extra_ring_fine, flaw_fine, star_scores }

pub view Help(children: view()) {
  <div class="help">
    <section>
      <h3>"Grow a stone"</h3>
      <p>
        "Hold Space, the up arrow, or anywhere on the storm to feed the updraft. Let go to sink, and tap to hover. "
        "The stone drifts right as it grows, and the lit lanes show where it should be."
      </p>
      <ul class="airs">
        <li class="cold"><strong>"Cold air"</strong> " adds cloudy ice."</li>
        <li class="wet"><strong>"Wet air"</strong> " adds clear ice."</li>
        <li class="warm">
          <strong>"Warm air"</strong> " melts the newest ring first. Dip into it to undo a mistake."
        </li>
      </ul>
      <p>"A bigger stone is harder to lift. At the order's size it's too heavy, and it falls."</p>
    </section>
    <section>
      <h3>"Face the judge"</h3>
      <p>
        "The judge lines up your rings with the order's by best match, so one extra ring doesn't make the later ones wrong."
      </p>
      <p>
        "A ring within 0.1 mm of its order is marked 100, and loses 2 for each further percent that it's out. "
        "A missing ring gets nothing, and an extra one costs {extra_ring_fine}. "
        "Your score is the total, divided by the number of rings ordered."
      </p>
      <p>
        "If a slip splits a ring, the judge can add up its pieces and mark them as one, where that beats any piece alone. "
        "Each ring between them is then a flaw, which costs {flaw_fine} however thin it is, and isn't part of the sum."
      </p>
      <p>
        "Stars come at {star_scores[0]}, {star_scores[1]} and {star_scores[2]}. "
        "One star fills an order, and each of the twelve lights a beacon on the citadel."
      </p>
    </section>
    <section>
      <h3>"Other keys"</h3>
      children()
    </section>
  </div>
}
