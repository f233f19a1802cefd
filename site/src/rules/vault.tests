import ./order_book { orders }
import ./rings { clear }

test "only a better stone replaces the one that's kept" {
  var vault = Vault()
  for thickness, score in [40, 80, 80, 60] {
    vault.offer("moon", Keepsake { score, rings: [clear(thickness + 1)] })
  }

  expect vault.best_for("moon") == Keepsake { score: 80, rings: [clear(2)] }
  expect vault.stars_for("moon") == 2 and vault.stars_for("orb") == 0
}

test "a stone with no stars leaves its order unfilled" {
  var vault = Vault()
  vault.offer(orders[0].id, Keepsake { score: 50, rings: [] })
  vault.offer(orders[1].id, Keepsake { score: 49, rings: [] })
  expect vault.first_unfilled(orders) == orders[1]
}
