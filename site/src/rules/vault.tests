import ./judge { line_up }
import ./order_book { orders }
import ./rings { alternating, clear }

test "only a better stone replaces the one that's kept" {
  var vault = Vault()
  for thickness, score in [40, 80, 80, 60] {
    vault.offer("moon", Keepsake { score, rings: [clear(thickness + 1)] })
  }

  expect vault.best_for("moon") == Keepsake { score: 80, rings: [clear(2)] }
  expect vault.stars_for("moon") == 2 and vault.stars_for("orb") == 0
}

test "growing the very same stone replaces one that was judged without joining its pieces" {
  made = alternating(:clear, [2000, 40, 1960, 5000])
  var vault = Vault()
  vault.offer("eye", Keepsake { score: 32, rings: made })
  vault.offer("eye", Keepsake { score: marks.score(line_up(made, orders[0].rings)), rings: made })
  expect vault.best_for("eye") == Keepsake { score: 80, rings: made }
  expect vault.stars_for("eye") == 2
}

test "a stone with no stars leaves its order unfilled" {
  var vault = Vault()
  vault.offer(orders[0].id, Keepsake { score: 50, rings: [] })
  vault.offer(orders[1].id, Keepsake { score: 49, rings: [] })
  expect vault.first_unfilled(orders) == orders[1]
}

test "the stones on either side of a damaged one are read whole" {
  damaged = each(
    `{"score": 500, "rings": []}`,
    `{"score": -1, "rings": []}`,
    `{"score": 1e999, "rings": []}`,
    `{"score": 70}`,
    `{"score": 70, "rings": [{"ice": "blue", "thickness": 9}]}`,
    `{"score": 70, "rings": [{"ice": "clear", "thickness": 0}]}`,
    `"seventy"`,
    `null`,
  )
  sound = `{"score": 90, "rings": [{"ice": "clear", "thickness": 9000}]}`
  text = "\{\"best\": \{\"eye\": {sound}, \"marble\": {damaged}, \"orb\": {sound}}}"
  stone = Keepsake { score: 90, rings: [clear(9000)] }
  expect read_vault(text) == Vault { best: Map.of(["eye", "orb"], id => (Text(id), stone)) }
}

expect read_vault(`{}`) == Vault()
expect ["", "[]", `{"best": 7}`, `{"best": {"eye"`].all(text => read_vault(text) is none)
