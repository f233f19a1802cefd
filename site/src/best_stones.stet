// The vault of best stones, as the browser keeps it.
import storage
import ./rules/marks
import ./rules/order_book { orders }
import ./rules/vault { Keepsake, Vault, read_vault }
import ./rules/work { Work }

live saved = storage.slot("vault", Vault(), from_text: read_vault)

pub live kept = @saved.value
pub live first_unfilled = @kept.first_unfilled(orders) else orders[0]

pub fn keep(work: Work) {
  // A job's stone never goes in the vault.
  proved require work.shift is none

  round = work.round
  stone = Keepsake { score: marks.score(round.verdict), rings: round.flight.stone.rings }
  @saved.change(it => it.offer(round.order.id, stone))
}
