// The vault keeps the best stone that has been made for each order.
import json { Json }
import ./marks { Score }
import ./order { Order }
import ./rings { Ring }

pub data Keepsake { score: Score, rings: List<Ring> }
pub Keepsake is Json

pub type Vault { best: Map<Text, Keepsake> = Map() }
  // Nothing that's done to a vault loses a stone, unless a better one takes its place.
  claim every method {
    every id, kept in old @best {
      @best.get(id) is some(now) and (now == kept or now.score > kept.score)
    }
  }

pub Vault is Json

// A saved vault whose stones haven't been read yet.
data Crate is Json { best: Map<Text, json.RawJson> }

pub fn Vault.new() -> Vault { Vault {} }

// A damaged stone is left out, and costs none of the others. This is none if the text isn't a vault
// at all.
pub fn read_vault(text: Str) -> Vault? {
  claim every saved: Vault {
    if json.spells(text, saved) { result == saved }
  }

  claim if json.try_decode<Vault>(text) is none and json.try_decode<Crate>(text) is some(crate) {
    result is some(vault) and every id, packed in crate.best {
      vault.best_for(id) == json.try_decode<Keepsake>(packed.text())
    }
  }

  if json.try_decode<Vault>(text) is some(intact) { return intact }
  crate = try json.try_decode<Crate>(text)
  var vault = Vault()
  for id, packed in crate.best {
    if json.try_decode<Keepsake>(packed.text()) is some(stone) { vault.offer(id, stone) }
  }

  vault
}

pub fn Vault.best_for(self, id: Str) -> Keepsake? { @best.get(id) }

pub fn Vault.stars_for(self, id: Str) -> Int { marks.stars(@best.get(id)?.score else 0) }

pub fn Vault.first_unfilled(self, orders: [Order]) -> Order? {
  orders.first_where(order => @stars_for(order.id) == 0)
}

pub fn Vault.offer(edit self, id: Str, stone: Keepsake) {
  claim @best.get(id) == stone or ((old @best).get(id) is some(kept) and kept.score >= stone.score)
  claim every other: Text { other == id or @best.get(other) == (old @best).get(other) }

  // Playing again never costs a player anything that they've earned.
  claim every other, kept in old @best { @best.get(other) is some(now) and now.score >= kept.score }

  if @best.get(id) is some(kept) and kept.score >= stone.score { return }
  @best[id] = stone
}
