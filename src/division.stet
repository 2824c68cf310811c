// Dividing an expedition's loot, and the levels that adventurers gain by their shares.
import error
import json { Json }
import ./heroes { Hero }
import ./state { State }
import ./treasure

pub data Share is Json { treasure: Int, to: Hero }

// Gives out all of an expedition's loot. `wishes` may leave some of it out.
pub fn divide(edit state: State, player: Str, id: Str, wishes: [Share]) {
  expedition = error.found(state.expeditions.get((player, id)))
  if expedition.status is :exploring {
    fail error.conflict("the party is still out", code: "still_out")
  }

  loot = treasure.carried_by(state.dungeon.treasures, id)
  if expedition.status is :beaten or loot.is_empty() {
    fail error.conflict("there's no loot left to divide", code: "no_loot")
  }

  went = expedition.bags.map(bag => bag.adventurer)
  for wish in wishes {
    if not went.has(wish.to) {
      fail error.bad_request("a share is for someone who didn't go", code: "did_not_go")
    }

    if not loot.any(((each, _)) => each == wish.treasure) {
      fail error.bad_request("a share isn't part of this loot", code: "not_in_loot")
    }

    if wishes.count(other => other.treasure == wish.treasure) > 1 {
      fail error.bad_request("a treasure is given twice", code: "given_twice")
    }
  }

  for share in share_out(loot.map(((each, found)) => (each, found.gold)), went, wishes) {
    treasure.move(edit state.dungeon.treasures, share.treasure, :kept_by(player, share.to, id))
  }
}

// Returns the wishes, and a share for each treasure that they leave out. Those go, dearest first,
// to whoever has the least of this loot so far. `loot` has each treasure's id and gold.
fn share_out(loot: [(Int, Size)], went: [Hero], wishes: [Share]) -> List<Share> {
  claim every wish in wishes { result.has(wish) }
  claim every share in result { wishes.has(share) or went.has(share.to) }
  claim every share in result {
    wishes.has(share) or loot.any(item => item.0 == share.treasure)
  }

  claim every item in loot { result.any(share => share.treasure == item.0) }

  var shares = copy wishes, purses = went.map(hero => gold_for(hero, wishes, loot))
  for (id, gold) in loot.sorted_by(((_, worth)) => -worth) {
    if shares.any(share => share.treasure == id) { continue }
    poorest = purses.find_min_by(purse => purse) else panic("a party has members")
    purses[poorest] += gold
    shares.push(Share { treasure: id, to: went[poorest] })
  }

  shares
}

fn gold_for(hero: Hero, shares: [Share], loot: [(Int, Size)]) -> Int {
  loot.sum(((id, gold)) => if shares.has(Share { treasure: id, to: hero }) { gold } else { 0 })
}

// Level 2 takes 50 gold, level 3 takes 200, level 4 takes 450, and so on by squares.
pub fn level_for(gold: Int) -> Int { 1 + (gold / 50).isqrt() }

pub fn level_of(state: State, player: Str, hero: Hero) -> Int {
  level_for(treasure.worth(treasure.kept_by(state.dungeon.treasures, player, hero)))
}
