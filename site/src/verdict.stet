// The judge's report, beside the sliced stone.
import ./best_stones
import ./game
import ./more_below { MoreBelow }
import ./night_shift
import ./plain_table { PlainTable }
import ./rules/marks { Line, Pair, flaw_fine }
import ./rules/rings { Ring }
import ./rules/shift { Shift }
import ./stars { Stars }
import ./words

data Row { ordered: Text, made: Text, mark: Text }

fn describe(ring: Ring) -> Text { "{words.thickness(ring, places: 2)} {ring.ice.name}" }

fn rows_for(lines: [Line]) -> List<Row> {
  var rows = List<Row>()
  for line in lines {
    mark = "{line.points()}"
    match line {
      :matched(pair) => rows.append(rows_for_match(pair))
      :extra(ring) => rows.push(Row { ordered: "extra", made: describe(ring), mark })
      :missing(ring) => rows.push(Row { ordered: describe(ring), made: "missing", mark })
    }
  }

  rows
}

fn rows_for_match(pair: Pair) -> List<Row> {
  var made = describe(pair.made)
  if pair.run.size > 1 { made.add(" in {pair.pieces().size} pieces") }
  [Row { ordered: describe(pair.ordered), made, mark: "{pair.mark()}" }]
    + pair.flaws().map(row_for_flaw)
}

fn row_for_flaw(flaw: Ring) -> Row {
  Row { ordered: "flaw", made: describe(flaw), mark: "{-flaw_fine}" }
}

pub view Verdict(lines: List<Line>, on.browse) {
  live score = marks.score(lines)

  <section class="verdict" aria-label="The verdict">
    <p class="subject">
      <span>{game.round.order.title}</span>
      if best_stones.kept.best_for(game.round.order.id) is some(best) {
        <span>"Your best: {best.score}"</span>
      }
    </p>
    <div class="summary" role="status">
      <p class="score"><strong>"{@score}"</strong> <small>" of 100"</small></p>
      <div>
        <Stars count={marks.stars(@score)}/>
        <h2>{words.judgment(@score)}</h2>
        if game.work.settlement() is some(entry) {
          <p class="gains">{words.gains(entry)}</p>
        } else {
          <p class="goal">{words.next_goal(@score)}</p>
        }
      </div>
    </div>
    <Marks lines={lines}/>
    <div class="foot">
      <MoreBelow end=".verdict .sum" footer=".verdict .foot"/>
      if game.work.shift is some(shift) {
        <JobChoices shift={shift}/>
      } else {
        <Choices is_filled={marks.stars(@score) > 0} on.browse={on.browse()}/>
      }
    </div>
  </section>
}

view Marks(lines: List<Line>) {
  live total = lines.sum(line => line.points())
  live ordered_count = lines.count(line => line is not :extra(_))
  live rows = rows_for(lines)

  <div class="marks">
    <PlainTable
      label="Rings, from the seed outward"
      headings={["Ordered, mm", "Made, mm", "Mark"]}
      rows={@rows}
      is_roomy
    >
      view cell(row, heading) {
        text = match heading {
          "Ordered, mm" => row.ordered
          "Made, mm" => row.made
          else => row.mark
        }

        <span class.fault={text is "extra" | "flaw" | "missing" or text.starts_with("-")}>
          {text}
        </span>
      }
    </PlainTable>
    <p class="sum">"{@total} in marks, over {@ordered_count} ordered rings"</p>
  </div>
}

view Choices(is_filled: Bool, on.browse) {
  <div class="choices">
    <button class.primary={not is_filled} autofocus={not is_filled} on.click={game.start_over()}>
      "Try again"
    </button>
    if game.next_order is some(next) {
      <button class.primary={is_filled} autofocus={is_filled} on.click={game.choose(next)}>
        "Next order"
      </button>
    } else {
      <button class.primary={is_filled} autofocus={is_filled} on.click={on.browse()}>
        "See all orders"
      </button>
    }
  </div>
}

view JobChoices(shift: Shift) {
  <div class="choices">
    if shift.is_spent() {
      <button class="primary" autofocus on.click={night_shift.see_ledger()}>
        "See the ledger"
      </button>
    } else {
      <button on.click={night_shift.clock_off(shift.id)}>"Clock off"</button>
      <button class="primary" autofocus on.click={night_shift.next_job()}>"Next job"</button>
    }
  </div>
}
