// Plays one turn of a party in the dungeon. A turn burns one torch, and is a step into the next
// room, a try at a lock, a rest, or a stop to leave torches.
import ./chart { Chart }
import ./dungeon { Dungeon }
import ./encounter { Outcome }
import ./grid { camp, floor_of, RoomId }
import ./loot { is_intact, packs_only_grow }
import ./party { Party }
import ./planner { Outlook, Plan, Reason }
import ./scene { by_order, Scene }
import ./treasure { is_at, none_at, none_is_altered, only_moves }
import ./trek { Trek, ways_around_are_kept }

pub fn play(edit party: Party, edit dungeon: Dungeon, edit scene: Scene) {
  require not party.is_beaten()
  claim terminates  // Nothing would stop a turn that didn't, and every other change would wait.
  claim loots_fairly(old party, party, old dungeon, dungeon, scene.now)
  claim learns_only_next_door(old party.trek, party.trek.chart, old dungeon)
  claim party.trek.chart.has_rooms_of(old party.trek.chart)
  claim leaves_fairly(old party, party, old dungeon, dungeon)
  claim spares_its_depots(old party, old dungeon, dungeon)
  claim none_is_altered(old dungeon.treasures, dungeon.treasures)
  claim only_unlocks(old dungeon, dungeon)
  claim if old party.is_homeward { party.is_homeward }
  claim if party.is_homeward { packs_only_grow(old dungeon, dungeon) }
  claim any planner.plan(_, _) returned planned {
    follows(planned, old party, party, old dungeon, scene.now)
  }

  claim planner.plan.calls.size == 1

  // Leaving torches never costs it a way around the rooms that it has fled from.
  claim if party.spent_orders != old party.spent_orders
      and (old party).trek.knows_a_way_around((old party).shunned) {
    party.trek.can_go_around((old party).shunned)
  }

  // Another party may have been through since the last turn.
  party.trek.look_at(party.trek.here, dungeon.sketch(party.trek.here))

  plan = planner.plan(party, Outlook {
    open_floors: dungeon.floors_open_to(party, scene.now),
    loot: loot.carried_gold(party, dungeon),
    is_monster_here: dungeon.live_monster(party.trek.here, scene.now) is not none,
  })

  if plan.goal is :go_home(reason) {
    announce_return(party, edit scene, reason, plan)
    party.is_homeward = true
    return enter(edit party, edit dungeon, edit scene, plan.route[1])
  }

  if plan.route.get(1) is some(next) { return enter(edit party, edit dungeon, edit scene, next) }
  match plan.goal {
    :enter(room) => enter(edit party, edit dungeon, edit scene, room)
    :pick_lock(room) | :force_lock(room) => {
      is_open = if plan.goal is :pick_lock(_) {
        pick_lock(edit party, edit scene, plan)
      } else {
        force_lock(edit party, edit scene, plan)
      }

      if not is_open { return party.trek.linger() }

      // allow(slow-guard): It looks up one row.
      dungeon.unlock(party.trek.here, room, party.player_name)
      enter(edit party, edit dungeon, edit scene, room)
    }
    :rest => {
      party.trek.linger()
      rest(edit party, edit scene, plan)
    }
    :leave_torches => {
      order = plan.order else panic("a party only leaves torches by an order")
      party.trek.linger()
      loot.leave_torches(edit party, edit dungeon, edit scene, order)
      spec unlooked = party.trek
      party.trek.look_at(party.trek.here, dungeon.sketch(party.trek.here))
      proof ways_around_are_kept((old party).trek, unlooked, party.shunned)
      proof ways_around_are_kept(unlooked, party.trek, party.shunned)
    }
    :search | :go_home(_) => panic("these goals are in other rooms")
  }
}

// The party has taken the next step of its route, or if it was at the end, has tried its goal.
spec fn follows(plan: Plan, earlier: Party, party: Party, before: Dungeon, now: Moment) -> Bool {
  if party.is_homeward != (plan.goal is :go_home(_)) { return false }
  is_leaving = plan.goal is :leave_torches and plan.route.size == 1
  if not is_leaving and party.spent_orders != earlier.spent_orders { return false }
  if plan.route.get(1) is some(next) { return went_for(next, earlier, party, before, now) }
  stayed = party.trek.here == earlier.trek.here
  match plan.goal {
    :enter(room) => went_for(room, earlier, party, before, now)
    :pick_lock(room) | :force_lock(room) => stayed or party.trek.here == room
    :rest => stayed and party.rations == earlier.rations - 1
    :leave_torches => stayed and plan.order is some(at) and has_left_torches(at, earlier, party)
    :search | :go_home(_) => false
  }
}

// The party has spent this order, for the first time and in the room that it names. After burning a
// torch, it has put down as many as were asked for, or else kept no more than it needed.
spec fn has_left_torches(order: Size, earlier: Party, party: Party) -> Bool {
  party.spent_orders == earlier.spent_orders + [order]
    and not earlier.spent_orders.has(order)
    and earlier.orders.get(order)?.room is some(room)
    and room == party.trek.here
    and earlier.orders.get(order)?.torches is some(asked)
    and (party.trek.torches == earlier.trek.torches - 1 - asked
      or (party.trek.torches > earlier.trek.torches - 1 - asked
        and has_kept_no_more(earlier, party)))
}

// It has no more torches than its way home needed, or if it knows a way around the rooms that it
// fled from, than the shortest of those did.
spec fn has_kept_no_more(earlier: Party, party: Party) -> Bool {
  party.trek.torches <= earlier.trek.way_home.size - 1
    or (party.trek.knows_a_way_around(earlier.shunned)
      and earlier.trek.needs_all_to_go_around(earlier.shunned, party.trek.torches))
}

// The party is in this room, unless it was outward bound and a monster there drove it off.
spec fn went_for(room: RoomId, earlier: Party, party: Party, before: Dungeon, now: Moment) -> Bool {
  party.trek.here == room
    or (party.trek.here == earlier.trek.here
      and not party.is_homeward
      and before.live_monster(room, now) is not none)
}

pub spec fn learns_only_next_door(earlier: Trek, chart: Chart, dungeon: Dungeon) -> Bool {
  every room, _ in chart.rooms {
    earlier.chart.knows(room) or dungeon.adjoins(earlier.here, room)
  }
}

pub spec fn only_unlocks(before: Dungeon, after: Dungeon) -> Bool {
  every door: (Int, Int) {
    after.locks.row(door) == before.locks.row(door) or before.locks.row(door) is some(:locked)
  }
}

// Whether a turn brought the party into a room on its feet, and not running past a monster. Only a
// homeward party does that, and it always takes a blow, which one that sneaks past never does.
pub fn has_reached(earlier: Party, party: Party, dungeon: Dungeon, now: Moment) -> Bool {
  room = party.trek.here
  ran_past = party.is_homeward
    and party.members != earlier.members
    and dungeon.live_monster(room, now) is not none
  room != earlier.trek.here and room != camp and not party.is_beaten() and not ran_past
}

// A party takes all the treasure in a room that it reaches, and otherwise takes nothing.
pub spec fn loots_fairly(
  earlier: Party,
  party: Party,
  before: Dungeon,
  after: Dungeon,
  now: Moment,
) -> Bool {
  if has_reached(earlier, party, after, now) {
    takes_all(earlier.expedition_id, party.trek.here, before, after)
  } else {
    takes_nothing(earlier.expedition_id, earlier.trek.here, before, after)
  }
}

// All of the room's treasure has gone to this expedition, and nothing elsewhere has been touched.
spec fn takes_all(expedition_id: Text, here: RoomId, before: Dungeon, after: Dungeon) -> Bool {
  none_at(after.treasures, :lying_in(here))
    and only_moves(before.treasures, after.treasures, :lying_in(here), :carried_by(expedition_id))
    and every room: Int {
      room == here or after.packs.row(room) == before.packs.row(room)
    }
}

// Nothing has been picked up, though this expedition may have dropped its things in the next room.
pub spec fn takes_nothing(
  expedition_id: Text,
  from: RoomId,
  before: Dungeon,
  after: Dungeon,
) -> Bool {
  packs_only_grow(before, after) and every id: Int {
    after.treasures.row(id) == before.treasures.row(id)
      or (is_at(before.treasures, id, :carried_by(expedition_id))
        and after.treasures.row(id)?.place is some(:lying_in(room))
        and before.rooms.row(from) is some(beside)
        and beside.exits.has(room))
  }
}

// If a turn spent an order to leave torches, the party stayed where it was, and the pack there
// gained all the torches that it lost, apart from the one that it burned. That room is then one of
// its depots, and no room ever stops being one.
pub fn leaves_fairly(earlier: Party, party: Party, before: Dungeon, after: Dungeon) -> Bool {
  if party.spent_orders == earlier.spent_orders { return party.depots == earlier.depots }
  room = earlier.trek.here
  gained = (after.packs.get(room)?.torches else 0) - (before.packs.get(room)?.torches else 0)
  party.trek.here == room
    and gained > 0
    and gained == earlier.trek.torches - 1 - party.trek.torches
    and party.depots.has(room)
    and earlier.depots.all(depot => party.depots.has(depot))
}

// Nothing has gone from the pack in any room where the party had left torches.
pub spec fn spares_its_depots(earlier: Party, before: Dungeon, after: Dungeon) -> Bool {
  every room in earlier.depots { is_intact(before.packs.row(room), after.packs.row(room)) }
}

fn announce_return(party: Party, edit scene: Scene, reason: Reason, plan: Plan) {
  torches = party.trek.torches.with_noun("torch", "torches")
  steps = (plan.route.size - 1).with_noun("step", "steps")
  match reason {
    :low_on_torches => scene.tell("We have {torches} and camp is {steps} away, so we turn back.")
    :ordered => scene.tell("We turn for home{by_order(plan.order)}.")
    :nothing_in_reach => scene.tell("There's nothing more that we can reach, so we turn back.")
    :already_homeward => {}
  }
}

fn enter(edit party: Party, edit dungeon: Dungeon, edit scene: Scene, room: RoomId) {
  proved require not party.trek.must_turn_back()
    or (party.is_homeward and party.trek.is_next_on_a_way_home(room))
  proved require not party.is_beaten()
  claim loots_fairly(old party, party, old dungeon, dungeon, scene.now)
  claim learns_only_next_door(old party.trek, party.trek.chart, old dungeon)
  claim party.trek.chart.has_rooms_of(old party.trek.chart)
  claim spares_its_depots(old party, old dungeon, dungeon)
  claim if party.is_homeward { packs_only_grow(old dungeon, dungeon) }
  claim none_is_altered(old dungeon.treasures, dungeon.treasures)
  claim went_for(room, old party, party, old dungeon, scene.now)

  // A beaten party's loot can't be divided, so any that it kept would be lost for good.
  claim if party.is_beaten() { none_at(dungeon.treasures, :carried_by(party.expedition_id)) }

  if not dungeon.is_passable(party.trek.here, room) { panic("a chart only has real passages") }
  announce_arrival(party, dungeon, edit scene, room)
  outcome = face_monster(edit party, edit dungeon, edit scene, room)
  if outcome is some(:backed_out | :routed) {
    party.trek.linger()
    if outcome is some(:routed) {
      loot.drop_in_flight(edit party, edit dungeon, edit scene, room)
    }

    party.trek.look_at(room, dungeon.sketch(room))
    party.shunned.push(room)
    return
  }

  // allow(slow-guard): A room has five exits at most.
  party.trek.walk(room, dungeon.sketch(room))
  party.visited.push_unique(room)
  if outcome is some(:beaten) {
    scene.tell("Everything goes dark. The warden's porters carry us out, with nothing but our map.")
    loot.abandon(party, edit dungeon)
  } else if outcome is not some(:ran_past) and room != camp {
    loot.gather(edit party, edit dungeon, edit scene)
  }

  party.trek.look_at(room, dungeon.sketch(room))
}

// Returns none if the room has no live monster.
fn face_monster(
  edit party: Party,
  edit dungeon: Dungeon,
  edit scene: Scene,
  room: RoomId,
) -> Outcome? {
  claim (result is none or result is some(:slain))
    == (dungeon.live_monster(room, scene.now) is none)
  claim if result is some(:slipped_past) { party.members == old party.members }
  claim if result is some(:ran_past) { party.is_homeward and party.members != old party.members }
  claim (old party).is_beaten() or party.is_beaten() == (result is some(:beaten))

  var monster = try dungeon.monsters.get(room)
  if monster.is_alive(scene.now) {
    outcome =
      encounter.meet(edit party, edit monster, edit scene, loot.carried_gold(party, dungeon))
    dungeon.monsters.put(room, monster)
    return outcome
  }

  if not party.visited.has(room) and monster.last_kill is some(kill) {
    scene.tell(
      "We step over {monster.kind.remains}, the work of {party.name_for(kill.player_name)}."
    )
  }

  none
}

fn announce_arrival(party: Party, dungeon: Dungeon, edit scene: Scene, room: RoomId) {
  (from, name) = (party.trek.here, dungeon.room(room).name)
  is_new = not party.trek.chart.knows(room)
  if not party.visited.has(room)
      and dungeon.opener(from, room) is some(player)
      and player != party.player_name {
    scene.tell("A door hangs open, chalked with the mark of {player}'s party.")
  }

  scene.tell(
    if room == camp {
      "We climb out into daylight, and the camp."
    } else if floor_of(room) != floor_of(from) {
      "We take the stairs {if room > from { "down" } else { "up" }} to {name}, on floor {floor_of(room)}."
    } else if is_new {
      "We find {name}. {dungeon.room(room).detail}"
    } else if party.is_homeward {
      "We make for home through {name}."
    } else if party.visited.has(room) {
      "We go back through {name}."
    } else {
      "We follow the map to {name}."
    }
  )

  if is_new and dungeon.room(room).exits.any(exit => floor_of(exit) > floor_of(room)) {
    is_sealed = floor_of(room) == dungeon.floors_open_to(party, scene.now)
    scene.tell(
      if is_sealed {
        "The stairs down bear the warden's seal."
      } else {
        "Stairs lead down from here."
      }
    )
  }
}

// Returns whether the door opened.
fn pick_lock(edit party: Party, edit scene: Scene, plan: Plan) -> Bool {
  expert = party.expert(:locks)
  picker = (expert else party.fittest()).hero.title
  if scene.succeeds(if expert is none { 40 } else { 85 }) {
    scene.tell("{picker} picks a lock{by_order(plan.order)}.")
    return true
  }

  party.lockpicks -= 1
  scene.tell("{picker} snaps a lockpick in a door{by_order(plan.order)}.")
  false
}

// Returns whether the door opened. It hurts either way, but never knocks anyone down.
fn force_lock(edit party: Party, edit scene: Scene, plan: Plan) -> Bool {
  claim not party.is_beaten()

  expert = party.expert(:brawn)
  hero = (expert else party.fittest()).hero
  bruise = scene.dice.between(1, 2 + floor_of(party.trek.here))
  edit member = party.member(hero)
  member.hurt(min(bruise, member.health - 1))

  is_open = scene.succeeds(if expert is none { 35 } else { 70 })
  deed = if is_open { "shoulders a locked door open" } else { "bounces off a locked door" }
  scene.tell("{hero.title} {deed}{by_order(plan.order)}.")
  is_open
}

fn rest(edit party: Party, edit scene: Scene, plan: Plan) {
  healer = party.expert(:healing)
  party.rations -= 1
  for edit member in party.members {
    member.heal(member.full_health().ceil_div(if healer is none { 4 } else { 2 }))
  }

  scene.tell("We rest and share a ration{by_order(plan.order)}.")
  if healer is some(member) { scene.tell("{member.hero.title} dresses our wounds.") }
}
