// The judge's report, beside the sliced stone.
import fields
import extra/data_table
import ./game
import ./rules/marks { Line }
import ./rules/rings { Ring }
import ./stars { Stars }
import ./words

data Row { position: Int, ordered: Text, made: Text, mark: Text }
Row is fields.Fields

fn describe(ring: Ring) -> Text {
  "{words.millimeters(ring.thickness, places: 2)} {ring.ice.name}"
}

fn rows_for(lines: [Line]) -> List<Row> {
  List.filled_by(lines.size, position => Row {
    position,
    ordered: lines[position].ordered().map(describe) else "extra",
    made: lines[position].made().map(describe) else "missing",
    mark: "{lines[position].points()}",
  })
}

pub view Verdict(lines: List<Line>, on.browse) {
  live score = marks.score(lines)

  <section class="verdict" aria-label="The verdict">
    <p class="subject">
      <span>{game.round.order.title}</span>
      if game.kept.best_for(game.round.order.id) is some(best) {
        <span>"Your best: {best.score}"</span>
      }
    </p>
    <div class="summary" role="status">
      <p class="score"><strong>"{@score}"</strong> <small>" of 100"</small></p>
      <div>
        <Stars count={marks.stars(@score)}/>
        <h2>{words.judgment(@score)}</h2>
        <p class="goal">{words.next_goal(@score)}</p>
      </div>
    </div>
    <Marks lines={lines}/>
    <Choices is_filled={marks.stars(@score) > 0} on.browse={on.browse()}/>
  </section>
}

view Marks(lines: List<Line>) {
  live total = lines.sum(line => line.points())
  live ordered_count = lines.count(line => line is not :extra(_))
  live columns = [
    data_table.column("ordered", "Ordered, mm", sortable: false),
    data_table.column("made", "Made, mm", sortable: false),
    data_table.column("mark", "Mark", sortable: false, numeric: true),
  ]
  live table = data_table.table(
    rows_for(lines),
    row => "{row.position}",
    @columns,
    query: data_table.Query { page_size: max(lines.size, 1) },
  )

  <div class="marks">
    <data_table.Table table={@table} label="Rings, from the seed outward" cards={false}>
      view cell(row, field) {
        text = @table.cell_text(row, field)
        <span class.fault={text is "extra" | "missing" or text.starts_with("-")}>{text}</span>
      }
    </data_table.Table>
    <p class="sum">"{@total} in marks, over {@ordered_count} ordered rings"</p>
  </div>
}

view Choices(is_filled: Bool, on.browse) {
  <div class="choices">
    <button class.primary={not is_filled} autofocus={not is_filled} on.click={game.start_over()}>
      "Try again"
    </button>
    if game.next_order is some(next) {
      <button class.primary={is_filled} autofocus={is_filled} on.click={game.choose(next)}>
        "Next order"
      </button>
    } else {
      <button class.primary={is_filled} autofocus={is_filled} on.click={on.browse()}>
        "See all orders"
      </button>
    }
  </div>
}
