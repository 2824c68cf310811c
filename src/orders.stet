// A player's standing orders. Whenever a party has a choice, it follows the highest-ranked order
// whose conditions all hold and that it can carry out.
import json { Json }
import ./grid { Floor, is_room_on_a_floor }

pub type Action =
  | rest
  | go_home
  | explore
  | descend
  | salvage
  | hunt
  | pick_lock
  | force_lock
  | fight
  | flee
  | sneak
  | leave_torches

pub type Percent = Int where 1 <= it <= 100

pub type RoomNumber = Int where is_room_on_a_floor(it), "no room on floors 1 to 10 has that number"

// The largest four bags hold 72 between them.
pub type Torches = Int where 1 <= it <= 72

pub data Order {
  action: Action,
  health_below: Percent? = none,  // of the whole party's full health
  loot_at_least: Size? = none,    // in gold
  above_floor: Floor? = none,     // The party hasn't been this deep yet on this expedition.
  outmatched: Bool? = none,       // by the monster that it's facing
  room: RoomNumber? = none,       // the only one that counts for a hunt, or where to leave torches
  torches: Torches? = none,       // how many to leave
}
  where outmatched is none or action is :fight | :flee | :sneak,
    "outmatched only goes with fight, flee or sneak",
    room is none or action is :hunt | :leave_torches, "room only goes with hunt or leave_torches",
    torches is none or action is :leave_torches, "torches only goes with leave_torches",
    action is not :leave_torches or (room is not none and torches is not none),
    "leave_torches needs room and torches"

pub Order is Json { action as "do" }

pub type Orders = List<Order> where it.size <= 30, "can't have more than 30 orders"

// What an order's conditions are about.
pub data Situation {
  health_percent: Int,
  loot: Int,
  deepest_floor: Int,
  is_outmatched: Bool = false,
}

pub fn Order.applies(self, now: Situation) -> Bool {
  (@health_below is not some(percent) or now.health_percent < percent)
    and (@loot_at_least is not some(gold) or now.loot >= gold)
    and (@above_floor is not some(floor) or now.deepest_floor < floor)
    and (@outmatched is not some(wanted) or now.is_outmatched == wanted)
}

// Returns the position of the order to follow, and the way to carry it out. `way_for` returns none
// if there's no way, and the orders whose positions are in `spent` are passed over.
pub fn first_to_follow<Way: Equal>(
  orders: [Order],
  now: Situation,
  spent: [Size],
  way_for: fn(Order) -> Way?,
) -> (Size, Way)? {
  claim if result is some((at, way)) {
    at < orders.size
      and not spent.has(at)
      and orders[at].applies(now)
      and way_for(orders[at]) == some(way)
  }

  claim every at in 0..(result?.0 else orders.size) {
    spent.has(at) or not orders[at].applies(now) or way_for(orders[at]) is none
  }

  for at, order in orders {
    if not spent.has(at) and order.applies(now) and way_for(order) is some(way) { return (at, way) }
  }

  none
}
