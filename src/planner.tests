import ./chart { Chart, Sketch }
import ./fixtures { new_party }
import ./heroes { Bag }

// The camp leads to 100, and then to 101 and 102. Nobody has been beyond those.
//
//     camp - 100 - 101 - 102 - 103?
//             #     |
//           110?   200? (stairs)
fn sketch_of(room: RoomId) -> Sketch {
  match room {
    0 => Sketch { name: "camp", open: [100] }
    100 => Sketch { name: "hall", open: [camp, 101], locked: [110] }
    101 => Sketch { name: "stairs", open: [100, 102, 200] }
    else => Sketch { name: "end", open: [101, 103] }
  }
}

// Returns a party that's in room 100, with this many torches left.
fn party_with(orders: Str, torches: Int = 20) -> Party {
  var chart = Chart()
  for room in 100..=102 { chart.record(room, sketch_of(room)) }
  bags = [Bag { adventurer: :tam, torches: torches + 1, rations: 1, lockpicks: 1 }]
  var party = new_party("ann", bags, orders, sketch_of(camp), chart)
  party.trek.walk(100, sketch_of(100))
  party.visited.push(100)
  party
}

const two_floors = Outlook { open_floors: 2 }

test "with no orders, a party heads for an open doorway" {
  expect plan(party_with("[]"), two_floors) == Plan { route: [100, 101, 102], goal: :enter(103) }
}

test "the ranking decides between a lock, the stairs and a doorway" {
  (pick, descend, explore) = (`{"do":"pick_lock"}`, `{"do":"descend"}`, `{"do":"explore"}`)
  expect plan(party_with("[{pick},{descend}]"), two_floors).goal == :pick_lock(110)
  expect plan(party_with("[{descend},{pick}]"), two_floors).goal == :enter(200)
  expect plan(party_with("[{explore},{pick}]"), two_floors).goal == :enter(103)
}

test "an order that can't be carried out gives way to the next" {
  var party = party_with(`[{"do":"rest"},{"do":"descend"},{"do":"pick_lock"},{"do":"force_lock"}]`)
  party.lockpicks = 0
  expect plan(party, Outlook { open_floors: 1 })
    == Plan { route: [100], goal: :force_lock(110), order: 3 }

  party.members[0].hurt(1)
  expect plan(party, two_floors).goal == :rest
}

test "a party doesn't set off for a place that it couldn't get home from" {
  expect plan(party_with("[]", torches: 7), two_floors).goal == :enter(103)
  expect plan(party_with("[]", torches: 6), two_floors) == Plan { route: [100, 101], goal: :search }
}

test "no order keeps a party out once its torches barely cover the way home" {
  orders = `[{"do":"force_lock"}]`
  expect plan(party_with(orders, torches: 3), two_floors).goal == :force_lock(110)
  expect plan(party_with(orders, torches: 2), two_floors)
    == Plan { route: [100, camp], goal: :go_home(:low_on_torches) }
}

test "a party doesn't rest beside a monster, or plan a way through one that it fled from" {
  var party = party_with(`[{"do":"rest"}]`)
  party.members[0].hurt(1)
  party.shunned.push(101)
  expect plan(party, Outlook { ..two_floors, is_monster_here: true }).goal
    == :go_home(:nothing_in_reach)
}

test "a party can be sent for loot that an earlier one left behind" {
  var party = party_with(`[{"do":"salvage"}]`)
  expect plan(party, two_floors).order is none

  party.trek.look_at(102, Sketch { ..sketch_of(102), has_loot: true })
  expect plan(party, two_floors) == Plan { route: [100, 101, 102], goal: :search, order: 0 }
}

// The party's map has hiding places in 101 and 102, and in 200, below the stairs.
fn hunters(orders: Str, torches: Int = 20) -> Party {
  var party = party_with(orders, torches)
  for room in 101..=102 {
    party.trek.look_at(room, Sketch { ..sketch_of(room), is_hiding_place: true })
  }

  party.trek.look_at(200, Sketch { name: "cellar", open: [101], is_hiding_place: true })
  party
}

test "a hunt heads for the nearest hiding place that's left, on the deepest floor reached" {
  var party = hunters(`[{"do":"hunt"}]`)
  expect plan(party, two_floors) == Plan { route: [100, 101], goal: :search, order: 0 }
  party.visited.push(101)
  expect plan(party, two_floors).route == [100, 101, 102]
  party.visited.push(201)
  expect plan(party, two_floors).route == [100, 101, 200]
  party.visited += [102, 200]
  expect plan(party, two_floors).order is none
}

test "a hunt for one room goes past other hiding places" {
  party = hunters(`[{"do":"hunt","room":102},{"do":"hunt"}]`, torches: 5)
  expect plan(party, two_floors) == Plan { route: [100, 101, 102], goal: :search, order: 0 }
}

test "a hunt for one room is passed over if the party shouldn't go there, or can't" {
  orders = `[{"do":"hunt","room":102},{"do":"hunt"}]`
  nearest = Plan { route: [100, 101], goal: :search, order: 1 }
  expect plan(hunters(orders, torches: 4), two_floors) == nearest
  for room in ["103", "200"] {
    expect plan(hunters(orders.replace("102", room)), two_floors) == nearest
  }

  var party = hunters(orders)
  match each("been in", "fled from", "no hiding place") {
    "been in" => party.visited.push(102)
    "fled from" => party.shunned.push(102)
    else => party.trek.look_at(102, sketch_of(102))
  }

  expect plan(party, two_floors) == nearest
}

test "an order to leave torches heads for any known room, even one that the party has been in" {
  var party = party_with(`[{"do":"leave_torches","room":102,"torches":9}]`, torches: 7)
  party.visited.push(102)
  expect plan(party, two_floors) == Plan { route: [100, 101, 102], goal: :leave_torches, order: 0 }
}

test "an order to leave torches is passed over if the party shouldn't go there, or can't" {
  orders = `[{"do":"leave_torches","room":102,"torches":1},{"do":"go_home"}]`
  var party = hunters(orders)
  match each("too few", "unknown", "too deep", "fled from", "cut off", "done") {
    "too few" => party = hunters(orders, torches: 6)
    "unknown" => party = hunters(orders.replace("102", "103"))
    "too deep" => party = hunters(orders.replace("102", "200"))
    "fled from" => party.shunned.push(102)
    "cut off" => party.shunned.push(101)
    else => party.spent_orders.push(0)
  }

  expect plan(party, two_floors) == Plan { route: [100, camp], goal: :go_home(:ordered), order: 1 }
}

test "a room to leave torches in isn't one to hunt in" {
  party = party_with(`[{"do":"hunt","room":102},{"do":"leave_torches","room":102,"torches":1}]`)
  expect plan(party, two_floors).order == 1
}
