// These tests break each rule in `State.rules` on purpose. The routes never do, so nothing else
// would notice if a rule were weakened or removed.
import json
import ./heroes { Bag, Hero }
import ./orders { Orders }

const dawn = Moment.epoch()

fn new_state() -> State {
  var state = State {}
  state.found(7, dawn)
  state
}

// Returns whether the rules let this user make this edit. The user is "" for a party's turn.
fn is_allowed(before: State, user: Str, role: Int = 0, make_edit: fn(edit State)) -> Bool {
  var after = copy before, tx = saved_state.fake_tx(user, dawn, role)
  make_edit(edit after)
  saved_state.run_rules(before, after, edit tx)
  tx.broken_rule is none
}

test "only the warden opens a deeper floor, and it stays open" {
  expect is_allowed(new_state(), "wanda", warden_role, state => state.open_floor(2, dawn))
  expect not is_allowed(new_state(), "ann", state => state.open_floor(2, dawn))
  expect not is_allowed(new_state(), "wanda", warden_role, state => state.dungeon = Dungeon {})
}

fn send_down(edit state: State, player: Str, orders: Str = "[]", at: Moment = dawn) -> Text {
  var tx = saved_state.fake_tx(player, at)
  four: List<Hero> = [:brakka, :osric, :gorm, :wren]
  bags = four.map(adventurer => Bag { adventurer, torches: 10, rations: 1, lockpicks: 1 })
  expeditions.depart(edit state, edit tx, player, bags, json.decode<Orders>(orders)) catch e {
    panic("{e}")
  }
}

test "only its player sends a party down" {
  expect is_allowed(new_state(), "ann", state => { _ = send_down(edit state, "ann") })
  expect not is_allowed(new_state(), "bo", state => { _ = send_down(edit state, "ann") })
}
