// What a turn may and may not do, in the terms that turn.stet's claims and `State.rules` use. The
// code that plays a turn calls none of this, so that one slip can't change both.
import ./chart { Chart }
import ./dungeon { Dungeon }
import ./grid { camp, RoomId }
import ./loot { is_intact, packs_only_grow }
import ./party { Party }
import ./planner { Plan }
import ./treasure { is_at, none_at, only_moves }
import ./trek { Trek }

// ## Following the plan

// The party has taken the next step of its route, or if it was at the end, has tried its goal.
pub spec fn follows(
  plan: Plan,
  earlier: Party,
  party: Party,
  before: Dungeon,
  now: Moment,
) -> Bool {
  if party.is_homeward != (plan.goal is :go_home(_)) { return false }
  is_leaving = plan.goal is :leave_torches and plan.route.size == 1
  if not is_leaving and party.spent_orders != earlier.spent_orders { return false }
  if plan.route.get(1) is some(next) { return went_for(next, earlier, party, before, now) }
  stayed = party.trek.here == earlier.trek.here
  match plan.goal {
    :enter(room) => went_for(room, earlier, party, before, now)
    :pick_lock(room) | :force_lock(room) => stayed or party.trek.here == room
    :rest => stayed and party.rations == earlier.rations - 1
    :leave_torches => stayed and plan.order is some(at) and has_left_torches(at, earlier, party)
    :search | :go_home(_) => false
  }
}

// The party is in this room, unless it was outward bound and a monster there drove it off.
pub spec fn went_for(
  room: RoomId,
  earlier: Party,
  party: Party,
  before: Dungeon,
  now: Moment,
) -> Bool {
  party.trek.here == room
    or (party.trek.here == earlier.trek.here
      and not party.is_homeward
      and before.live_monster(room, now) is not none)
}

// ## Maps and doors

pub spec fn learns_only_next_door(earlier: Trek, chart: Chart, dungeon: Dungeon) -> Bool {
  every room, _ in chart.rooms {
    earlier.chart.knows(room) or dungeon.adjoins(earlier.here, room)
  }
}

pub spec fn only_unlocks(before: Dungeon, after: Dungeon) -> Bool {
  every door: (Int, Int) {
    after.locks.row(door) == before.locks.row(door) or before.locks.row(door) is some(:locked)
  }
}

// ## Taking loot

// Whether a turn brought the party into a room on its feet, and not running past a monster. Only a
// homeward party does that, and it always takes a blow, which one that sneaks past never does.
pub fn has_reached(earlier: Party, party: Party, dungeon: Dungeon, now: Moment) -> Bool {
  room = party.trek.here
  ran_past = party.is_homeward
    and party.members != earlier.members
    and dungeon.live_monster(room, now) is not none
  room != earlier.trek.here and room != camp and not party.is_beaten() and not ran_past
}

// A party takes all the treasure in a room that it reaches, and otherwise takes nothing.
pub spec fn loots_fairly(
  earlier: Party,
  party: Party,
  before: Dungeon,
  after: Dungeon,
  now: Moment,
) -> Bool {
  if has_reached(earlier, party, after, now) {
    takes_all(earlier.expedition_id, party.trek.here, before, after)
  } else {
    takes_nothing(earlier.expedition_id, earlier.trek.here, before, after)
  }
}

// All of the room's treasure has gone to this expedition, and nothing elsewhere has been touched.
spec fn takes_all(expedition_id: Text, here: RoomId, before: Dungeon, after: Dungeon) -> Bool {
  none_at(after.treasures, :lying_in(here))
    and only_moves(before.treasures, after.treasures, :lying_in(here), :carried_by(expedition_id))
    and every room: Int {
      room == here or after.packs.row(room) == before.packs.row(room)
    }
}

// Nothing has been picked up, though this expedition may have dropped its things in the next room.
pub spec fn takes_nothing(
  expedition_id: Text,
  from: RoomId,
  before: Dungeon,
  after: Dungeon,
) -> Bool {
  packs_only_grow(before, after) and every id: Int {
    after.treasures.row(id) == before.treasures.row(id)
      or (is_at(before.treasures, id, :carried_by(expedition_id))
        and after.treasures.row(id)?.place is some(:lying_in(room))
        and before.rooms.row(from) is some(beside)
        and beside.exits.has(room))
  }
}

// ## Leaving torches

// The party has spent this order, for the first time and in the room that it names. After burning a
// torch, it has put down as many as were asked for, or else kept no more than it needed.
spec fn has_left_torches(order: Size, earlier: Party, party: Party) -> Bool {
  party.spent_orders == earlier.spent_orders + [order]
    and not earlier.spent_orders.has(order)
    and earlier.orders.get(order)?.room is some(room)
    and room == party.trek.here
    and earlier.orders.get(order)?.torches is some(asked)
    and (party.trek.torches == earlier.trek.torches - 1 - asked
      or (party.trek.torches > earlier.trek.torches - 1 - asked
        and has_kept_no_more(earlier, party)))
}

// It has no more torches than its way home needed, or if it knows a way around the rooms that it
// fled from, than the shortest of those did.
spec fn has_kept_no_more(earlier: Party, party: Party) -> Bool {
  party.trek.torches <= earlier.trek.way_home.size - 1
    or (party.trek.knows_a_way_around(earlier.shunned)
      and earlier.trek.needs_all_to_go_around(earlier.shunned, party.trek.torches))
}

// If a turn spent an order to leave torches, the party stayed where it was, and the pack there
// gained all the torches that it lost, apart from the one that it burned. That room is then one of
// its depots, and no room ever stops being one.
pub fn leaves_fairly(earlier: Party, party: Party, before: Dungeon, after: Dungeon) -> Bool {
  if party.spent_orders == earlier.spent_orders { return party.depots == earlier.depots }
  room = earlier.trek.here
  gained = (after.packs.get(room)?.torches else 0) - (before.packs.get(room)?.torches else 0)
  party.trek.here == room
    and gained > 0
    and gained == earlier.trek.torches - 1 - party.trek.torches
    and party.depots.has(room)
    and earlier.depots.all(depot => party.depots.has(depot))
}

// Nothing has gone from the pack in any room where the party had left torches.
pub spec fn spares_its_depots(earlier: Party, before: Dungeon, after: Dungeon) -> Bool {
  every room in earlier.depots { is_intact(before.packs.row(room), after.packs.row(room)) }
}
