// Decides where a party goes next. It's given the party and its chart, and never the dungeon.
import ./chart { Route }
import ./grid { camp, floor_of, RoomId }
import ./orders { Action, first_to_follow, Order }
import ./party { Party }

// What the party will do at the end of its route. The rooms here lie beyond a door or stairs.
pub type Goal =
  | enter(RoomId)
  | pick_lock(RoomId)
  | force_lock(RoomId)
  | search
  | rest
  | leave_torches
  | go_home(Reason)

pub type Reason = low_on_torches | ordered | nothing_in_reach | already_homeward

// `order` is the position of the order that the plan follows, if it follows one.
pub data Plan { route: Route, goal: Goal, order: Size? = none }

// What a party knows besides its chart.
pub data Outlook { open_floors: Int, loot: Int = 0, is_monster_here: Bool = false }

// A party plans afresh on every turn, and takes the plan's first step.
pub fn plan(party: Party, outlook: Outlook) -> Plan {
  claim is_charted(party, result)
  claim if party.trek.torches < (party.trek.way_home.size - 1) + 2 { result.goal is :go_home(_) }
  claim if result.goal is :go_home(_) { party.trek.gets_home_by(result.route) }
  claim if result.goal is :go_home(_) {
    result.route == party.trek.way_home or party.shunned.any(room => party.trek.way_home.has(room))
  }

  claim (result.goal is :go_home(:already_homeward)) == party.is_homeward
  claim if result.goal is :go_home(:low_on_torches) {
    party.trek.torches < (party.trek.way_home.size - 1) + 2
  }

  claim if result.goal is :go_home(:ordered)
      | :rest
      | :leave_torches
      | :pick_lock(_)
      | :force_lock(_) {
    result.order is not none
  }

  claim if result.order is some(at) {
    at < party.orders.size and carries_out(result.goal, party.orders[at].action)
  }

  claim if result.order is some(at) and party.orders[at].action is :hunt {
    result.route.last() is some(end)
      and is_worth_hunting(party, end)
      and (party.orders[at].room is not some(room) or end == room)
  }

  claim if result.goal is :leave_torches {
    result.order is some(at)
      and not party.spent_orders.has(at)
      and result.route.last() is some(end)
      and party.orders[at].room is some(room)
      and end == room
      and floor_of(end) <= party.deepest_floor()
  }

  if party.is_homeward { return home_plan(party, :already_homeward) }
  if party.trek.must_turn_back() { return home_plan(party, :low_on_torches) }

  routes = party.trek.chart.routes_from(party.trek.here, party.shunned)
  options = find_options(party, routes, outlook)
  now = party.situation(outlook.loot)
  followed = first_to_follow(party.orders, now, party.spent_orders, wanted => {
    options.first_where(option => option.fulfills(wanted))
  })

  // With no order to follow, it looks for new rooms, and then for what's new in old ones.
  order = followed?.0
  chosen = followed?.1
    else options.first_where(option => option.action == :explore)
    else options.first_where(option => option.goal is :search)
    else return home_plan(party, :nothing_in_reach)

  if chosen.goal is :go_home(reason) { return Plan { ..home_plan(party, reason), order } }
  Plan { route: routes[chosen.room], goal: chosen.goal, order }
}

// The plan's route starts where the party is, and has only known rooms and known passages.
pub spec fn is_charted(party: Party, planned: Plan) -> Bool {
  planned.route.last() is some(end)
    and party.trek.chart.is_route(planned.route, party.trek.here, end)
}

// The party's own map has the room as a hiding place, and it's new on this trip and not too deep.
spec fn is_worth_hunting(party: Party, room: RoomId) -> Bool {
  party.trek.chart.rooms.get(room) is some(sketch)
    and sketch.is_hiding_place
    and not party.visited.has(room)
    and floor_of(room) <= party.deepest_floor()
}

// Whether this is the kind of goal that an order asks for.
spec fn carries_out(goal: Goal, action: Action) -> Bool {
  match goal {
    :enter(_) => action is :explore | :descend
    :pick_lock(_) => action is :pick_lock
    :force_lock(_) => action is :force_lock
    :search => action is :salvage | :hunt
    :rest => action is :rest
    :leave_torches => action is :leave_torches
    :go_home(reason) => action is :go_home and reason is :ordered
  }
}

fn home_plan(party: Party, reason: Reason) -> Plan {
  Plan { route: party.trek.way_home_around(party.shunned), goal: :go_home(reason) }
}

// Something that the party could do, where, and the order that would ask for it.
data Option { action: Action?, room: RoomId, goal: Goal }

fn Option.fulfills(self, order: Order) -> Bool {
  @action == order.action and (order.room is not some(room) or @room == room)
}

// Returns all that the party could do and still get home. Of those for one action, the best is
// first.
fn find_options(party: Party, routes: Map<RoomId, Route>, outlook: Outlook) -> List<Option> {
  claim every option in result {
    option.action is not some(action) or carries_out(option.goal, action)
  }

  claim every option in result {
    option.action != :hunt or is_worth_hunting(party, option.room)
  }

  claim every option in result {
    option.goal is not :leave_torches
      or (option.action == :leave_torches and floor_of(option.room) <= party.deepest_floor())
  }

  trek = party.trek
  var options = List<Option>()
  if trek.here != camp {
    options.push(Option { action: :go_home, room: camp, goal: :go_home(:ordered) })
  }

  if party.rations > 0 and party.health_percent() < 100 and not outlook.is_monster_here {
    options.push(Option { action: :rest, room: trek.here, goal: :rest })
  }

  from_camp = trek.chart.routes_from(camp, [])
  deepest = party.deepest_floor()
  for room, route in routes {
    spare_torches = trek.torches - (route.size - 1) - (from_camp[room].size - 1)
    if spare_torches < 0 or floor_of(room) > deepest { continue }
    if not party.visited.has(room) {
      sketch = trek.chart.rooms[room]
      action: Action? = if sketch.has_loot { :salvage } else { none }
      options.push(Option { action, room, goal: :search })
      if sketch.is_hiding_place { options.push(Option { action: :hunt, room, goal: :search }) }
    }

    // Going through a door takes a torch, and so does coming back.
    if spare_torches >= 2 { options += ways_on(party, room, deepest, outlook) }
  }

  options += places_to_leave_torches(party, routes, from_camp)

  // The routes came nearest first, and that order is kept within each floor.
  options.sort_by(option => -floor_of(option.room))
  options
}

// Returns an option for each room that an order names, if the party could get there with a torch to
// leave beyond those that `Trek.put_down_torches` will keep.
//
// That function searches from one room to the camp, as its proof needs. This one searches from the
// camp, so that one search serves any number of orders. They agree because a chart's passages go
// both ways, which schedule.tests checks. If this one kept fewer, the turn there could panic.
fn places_to_leave_torches(
  party: Party,
  routes: Map<RoomId, Route>,
  from_camp: Map<RoomId, Route>,
) -> List<Option> {
  claim every option in result {
    option.action == :leave_torches
      and option.goal is :leave_torches
      and floor_of(option.room) <= party.deepest_floor()
  }

  var options = List<Option>()
  named =
    party.orders.filter(order => order.action is :leave_torches).filter_map(order => order.room)
  if named.is_empty() { return options }

  detours = if party.shunned.is_empty() {
    Map<RoomId, Route>()
  } else {
    party.trek.chart.routes_from(camp, party.shunned)
  }

  deepest = party.deepest_floor()
  for room in named {
    route = routes.get(room) else continue
    way_back = detours.get(room) else from_camp[room]

    // Leaving torches burns one, and there has to be another to put down.
    spare_torches = party.trek.torches - (route.size - 1) - (way_back.size - 1)
    if spare_torches >= 2 and floor_of(room) <= deepest {
      options.push(Option { action: :leave_torches, room, goal: :leave_torches })
    }
  }

  options
}

// Returns the ways from this room into an unknown one, or down to a deeper floor.
fn ways_on(party: Party, room: RoomId, deepest: Int, outlook: Outlook) -> List<Option> {
  claim every option in result {
    option.action is not some(action) or carries_out(option.goal, action)
  }

  claim every option in result { option.action != :hunt and option.goal is not :leave_torches }

  chart = party.trek.chart
  var options = List<Option>()
  for exit in chart.rooms[room].open {
    if floor_of(exit) <= deepest {
      if not chart.knows(exit) {
        options.push(Option { action: :explore, room, goal: :enter(exit) })
      }
    } else if floor_of(exit) <= outlook.open_floors {
      options.push(Option { action: :descend, room, goal: :enter(exit) })
    }
  }

  for door in chart.rooms[room].locked.filter(door => not chart.knows(door)) {
    if party.lockpicks > 0 {
      options.push(Option { action: :pick_lock, room, goal: :pick_lock(door) })
    }

    options.push(Option { action: :force_lock, room, goal: :force_lock(door) })
  }

  options
}
