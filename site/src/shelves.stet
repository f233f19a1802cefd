// The order book, which shows the best stone made for each order.
import ./best_stones
import ./game
import ./night_shift
import ./office
import ./rules/daily
import ./rules/order { Order }
import ./rules/order_book { orders }
import ./slice { Slice }
import ./stars { Stars }
import ./words

pub view Shelves(on.choose: Order) {
  var today = office.today()
  live filled = orders.count(order => best_stones.kept.stars_for(order.id) > 0)
  live star_count = orders.sum(order => best_stones.kept.stars_for(order.id))

  <p class="tally">
    "{@filled} of {orders.size} beacons lit · {@star_count} of {orders.size * 3} stars"
  </p>
  <ul class="shelves">
    for order in orders + [daily.order_for(@today)] {
      <Shelf order={order} on.choose={on.choose(order)}/>
    }
  </ul>
}

view Shelf(order: Order, on.choose) {
  live best = best_stones.kept.best_for(order.id)
  live is_current = order.id == game.round.order.id

  <li>
    <button
      class="plain shelf"
      class.untried={@best is none}
      aria-current={@is_current}
      autofocus={@is_current and not night_shift.is_next}
      on.click={on.choose()}
    >
      <Slice rings={@best?.rings else order.rings}/>
      <span class="about">
        <small>{words.docket(order)}</small>
        <strong>{order.title}</strong>
        <span class="best-stone">
          <Stars count={best_stones.kept.stars_for(order.id)}/>
          if @best is some(best) { "Best {best.score}" } else { "Not yet made" }
        </span>
      </span>
    </button>
  </li>
}
