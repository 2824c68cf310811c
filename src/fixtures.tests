// Helpers for tests that call the game's functions directly, with no server.
import json
import server/saved_state
import ./chart { Chart, Sketch }
import ./dungeon { Dungeon }
import ./expeditions { Pace }
import ./heroes { Bag, Hero }
import ./orders { Order, Orders }
import ./party { Outset, Party }
import ./state { State }

pub const dawn = Moment.epoch()

// A new dungeon, with this many floors open since dawn.
pub fn new_state(seed: Int = 7, floors: Int = 1) -> State {
  var state = State {}
  state.found(seed, dawn)
  for floor in 2..=floors { state.dungeon.open_floor(floor, dawn) }
  state
}

// A map of every room, as it is now.
pub fn whole_map(dungeon: Dungeon) -> Chart {
  var chart = Chart()
  for room in dungeon.rooms.all().keys() { chart.record(room, dungeon.sketch(room)) }
  chart
}

// A party of level 1 adventurers in the camp, with one floor open. Its orders are in JSON.
pub fn new_party(
  player: Str,
  bags: [Bag],
  orders: Str,
  camp_sketch: Sketch,
  chart: Chart = Chart(),
) -> Party {
  levels = Map.of(bags, bag => (bag.adventurer, 1))
  outset = Outset { levels, chart, camp_sketch, open_floors: 1 }
  Party("{player}-1", player, bags, json.decode<Orders>(orders), outset)
}

const usual_bags: List<Bag> = [Hero.brakka, :osric, :gorm, :wren].map(adventurer => Bag {
  adventurer,
  torches: 10,
  rations: 1,
  lockpicks: 1,
})

// Returns the expedition's id.
pub fn send_down(
  edit state: State,
  player: Str,
  orders: [Order] = [],
  bags: [Bag] = usual_bags,
  at: Moment = dawn,
  turn_length: Duration = 10m,
) -> ignorable Text {
  var tx = saved_state.fake_tx(player, at)

  // Fakes that are made at the same moment give the same ids, which real changes never do.
  for _ in 0..state.expeditions.size() { _ = tx.new_id() }
  expeditions.depart(edit state, edit tx, player, bags, copy orders, Pace { turn_length }) catch e {
    panic("{e}")
  }
}

// Whether `State.rules` allows this change, as one that the server makes by itself at this time.
pub fn keeps_the_rules(before: State, after: State, at: Moment) -> Bool {
  var tx = saved_state.fake_tx("", at)
  saved_state.run_rules(before, after, edit tx)
  tx.broken_rule is none
}
