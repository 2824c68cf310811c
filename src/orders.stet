// A player's standing orders. Whenever a party has a choice, it follows the highest-ranked order
// whose conditions all hold and that it can carry out.
import json { Json }
import ./grid { Floor, is_room_on_a_floor, RoomId }

pub type Action =
  | rest
  | go_home
  | explore
  | descend
  | salvage
  | hunt
  | pick_lock
  | force_lock
  | fight
  | flee
  | sneak

pub type Percent = Int where 1 <= it <= 100

pub type RoomNumber = Int where is_room_on_a_floor(it), "no room on floors 1 to 10 has that number"

pub data Order {
  action: Action,
  health_below: Percent? = none,  // of the whole party's full health
  loot_at_least: Size? = none,    // in gold
  above_floor: Floor? = none,     // The party hasn't been this deep yet on this expedition.
  outmatched: Bool? = none,       // by the monster that it's facing
  room: RoomNumber? = none,       // the only hiding place that counts for a hunt
}
  where outmatched is none or action is :fight | :flee | :sneak,
    "outmatched only goes with fight, flee or sneak",
    room is none or action is :hunt, "room only goes with hunt"

pub Order is Json { action as "do" }

pub type Orders = List<Order> where it.size <= 30, "can't have more than 30 orders"

// What an order's conditions are about.
pub data Situation {
  health_percent: Int,
  loot: Int,
  deepest_floor: Int,
  is_outmatched: Bool = false,
}

pub fn Order.applies(self, now: Situation) -> Bool {
  (@health_below is not some(percent) or now.health_percent < percent)
    and (@loot_at_least is not some(gold) or now.loot >= gold)
    and (@above_floor is not some(floor) or now.deepest_floor < floor)
    and (@outmatched is not some(wanted) or now.is_outmatched == wanted)
}

fn Order.can_be_done(self, possible: [Action], huntable: [RoomId]) -> Bool {
  possible.has(@action) and (@room is not some(wanted) or huntable.any(room => room == wanted))
}

// Returns the position of the order to follow. `huntable` are the rooms that a hunt could head for.
pub fn first_to_follow(
  orders: [Order],
  now: Situation,
  possible: [Action],
  huntable: [RoomId] = [],
) -> Size? {
  claim if result is some(at) {
    at < orders.size and orders[at].can_be_done(possible, huntable) and orders[at].applies(now)
  }

  claim every at in 0..(result else orders.size) {
    not (orders[at].can_be_done(possible, huntable) and orders[at].applies(now))
  }

  orders.find_where(order => order.can_be_done(possible, huntable) and order.applies(now))
}
