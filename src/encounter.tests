import random
import ./chart { Sketch }
import ./fixtures { dawn, new_party }
import ./heroes { Bag, Hero }

const rat = Monster { kind: :rat, floor: 1 }
const giant = Monster { kind: :ogre, floor: 10 }

fn party_with(orders: Str) -> Party {
  heroes: List<Hero> = [:brakka, :osric, :pike, :maud]
  bags = heroes.map(adventurer => Bag { adventurer, torches: 5 })
  new_party("ann", bags, orders, Sketch { name: "camp", open: [] })
}

fn outcome(take party: Party, take monster: Monster, seed: Int) -> Outcome {
  var scene = Scene(random.new(seed), dawn)
  meet(edit party, edit monster, edit scene, 0)
}

test "with no orders, a party fights to the end" (seed: Int) {
  expect outcome(party_with("[]"), rat, seed) == :slain
  expect outcome(party_with("[]"), giant, seed) == :beaten
}

test "the ranking decides whether to flee" (seed: Int) {
  (flee, fight) = (`{"do":"flee","outmatched":true}`, `{"do":"fight"}`)
  expect outcome(party_with("[{flee},{fight}]"), giant, seed) == :backed_out
  expect outcome(party_with("[{flee},{fight}]"), rat, seed) == :slain
  expect outcome(party_with("[{fight},{flee}]"), giant, seed) == :beaten
}

test "orders are consulted again in each round" (seed: Int) {
  expect outcome(party_with(`[{"do":"flee","health_below":100}]`), giant, seed) == :routed
}

test "a party that's going home flees forward" (seed: Int) {
  expect outcome(Party { ..party_with(`[{"do":"flee"}]`), is_homeward: true }, giant, seed)
    == :ran_past
}

test "a party gets one try at sneaking, which the poacher usually brings off" {
  outcomes =
    List.filled_by(200, seed => outcome(party_with(`[{"do":"sneak"},{"do":"flee"}]`), rat, seed))
  expect outcomes.all(each => each is :slipped_past | :routed)
  expect 130 < outcomes.count(each => each is :slipped_past) < 170
}

test "a monster keeps its wounds, and its lair is empty for 20 hours once it dies" {
  var monster = copy rat
  expect not monster.wound(9, "ann", dawn) and monster.health() == 1
  expect monster.wound(1, "bo", dawn)
  expect not monster.is_alive(dawn + 20h - 1ms)
  expect monster.is_alive(dawn + 20h) and monster.health() == 10
}
