// A plain model of what a party should do on its turn, from README.md and NOTES.md. It reads the
// stored rows, and calls none of the game's planning, route finding or reading of orders.
import ./chart { Sketch }
import ./dungeon { Dungeon }
import ./grid { camp, RoomId }
import ./monsters { Monster }
import ./orders { Action, Order }
import ./party { Party }

// `action` is none for a visit to a known room. `steps` are the rooms that the party may make for
// on this turn, of which there are several if the rules leave a tie. `leaves` is the position of an
// order to leave torches on this turn, and how many.
pub data Intent { action: Action?, steps: List<RoomId>, leaves: (Size, Int)? = none }

// A room to go to, and perhaps a doorway to go through from there.
data Target { action: Action?, room: RoomId, beyond: RoomId? = none }

data Known { open: List<RoomId>, locked: List<RoomId>, has_loot: Bool, is_hiding_place: Bool }

pub fn intent(party: Party, dungeon: Dungeon, now: Moment) -> Intent {
  (here, known) = (party.trek.here, look_around(party, dungeon))
  to_camp = distances(known, camp, [])
  going_home = Intent { action: :go_home, steps: steps_home(party, known) }
  if party.is_homeward or party.trek.torches - to_camp[here] < 2 { return going_home }

  // Where it leaves torches, it keeps enough to go around all that it fled from, if it knows a way.
  var to_keep = copy to_camp
  for room, steps in distances(known, camp, party.shunned) { to_keep[room] = steps }

  from_here = distances(known, here, party.shunned)
  targets = all_targets(party, known, dungeon.floors.size()).filter(target => {
    steps = from_here.get(target.room) else return false

    // Leaving torches burns one, and takes at least one more. A doorway takes a torch each way.
    afterward = if target.action == :leave_torches {
      2 + to_keep[target.room]
    } else {
      to_camp[target.room] + if target.beyond is none { 0 } else { 2 }
    }

    steps + afterward <= party.trek.torches
  })

  var possible = targets.filter_map(target => target.action)
  if here != camp { possible.push(:go_home) }
  is_hurt = party.members.any(member => member.health < member.full_health())
  if is_hurt and party.rations > 0 and dungeon.live_monster(here, now) is none {
    possible.push(:rest)
  }

  position = ordered(party, dungeon, possible, targets, none)
  order = position.map(at => party.orders[at])
  var action = order?.action
  if action is none and possible.has(:explore) { action = :explore }
  if action == :rest { return Intent { action, steps: [] } }
  if action == :leave_torches
      and order?.room == Int(here)
      and order?.torches is some(asked)
      and position is some(at) {
    count = min(asked, party.trek.torches - 1 - to_keep[here])
    return Intent { action, steps: [], leaves: (at, count) }
  }

  wanted = targets.filter(target => if action is none {
    target.beyond is none and target.action != :leave_torches
  } else {
    target.action == action and (order?.room is none or order?.room == Int(target.room))
  })

  best = wanted.map(target => rank(target, from_here)).min() else return going_home
  var steps = List<RoomId>()
  for target in wanted.filter(target => rank(target, from_here) == best) {
    if target.room == here and target.beyond is some(room) {
      steps.push(room)
    } else {
      steps += steps_toward(known, here, target.room, party.shunned)
    }
  }

  Intent { action, steps }
}

// What the party should do in its first round against this monster.
pub fn first_round(party: Party, dungeon: Dungeon, monster: Monster) -> Action {
  at = ordered(party, dungeon, [:fight, :flee, :sneak], [], monster) else return :fight
  party.orders[at].action
}

// It keeps out of each room that it fled from, oldest first, if it can still get home.
fn steps_home(party: Party, known: Map<RoomId, Known>) -> List<RoomId> {
  here = party.trek.here
  var avoided = List<RoomId>()
  for room in party.shunned.filter(room => room != here) {
    if distances(known, camp, avoided + [room]).get(here) is some(steps)
        and steps <= party.trek.torches {
      avoided.push(room)
    }
  }

  steps_toward(known, here, camp, avoided)
}

// The deepest floor comes first, and then the nearest room.
fn rank(target: Target, from_here: Map<RoomId, Int>) -> (Int, Int) {
  (-(target.room / 100), from_here[target.room])
}

// The party's map, with its own room as that really is.
fn look_around(party: Party, dungeon: Dungeon) -> Map<RoomId, Known> {
  var known = Map<RoomId, Known>()
  for room, sketch in party.trek.chart.rooms {
    Sketch { open, locked, has_loot, is_hiding_place, .. } = sketch
    known[room] = Known { open, locked, has_loot, is_hiding_place }
  }

  here = party.trek.here
  for exit in dungeon.room(here).exits.filter(exit => not dungeon.is_locked(here, exit)) {
    for (from, to) in [(here, exit), (exit, here)] {
      edit side = known.get(from) else continue
      side.open.push_unique(to)
      side.locked.retain(door => door != to)
    }
  }

  known
}

fn all_targets(party: Party, known: Map<RoomId, Known>, open_floors: Int) -> List<Target> {
  var targets = List<Target>()
  depth = deepest(party)
  for room, seen in known {
    if room / 100 > depth { continue }
    targets.push(Target { action: :leave_torches, room })
    if not party.visited.has(room) {
      targets.push(Target { action: if seen.has_loot { :salvage } else { none }, room })
      if seen.is_hiding_place { targets.push(Target { action: :hunt, room }) }
    }

    for beyond in seen.open {
      if depth < beyond / 100 <= open_floors {
        targets.push(Target { action: :descend, room, beyond })
      }

      if beyond / 100 <= depth and not known.has(beyond) {
        targets.push(Target { action: :explore, room, beyond })
      }
    }

    for beyond in seen.locked.filter(door => not known.has(door)) {
      targets.push(Target { action: :force_lock, room, beyond })
      if party.lockpicks > 0 { targets.push(Target { action: :pick_lock, room, beyond }) }
    }
  }

  targets
}

fn deepest(party: Party) -> Int { max(party.visited.map(room => room / 100).max() else 0, 1) }

fn distances(known: Map<RoomId, Known>, from: RoomId, shunned: [RoomId]) -> Map<RoomId, Int> {
  var steps = Map<RoomId, Int>(), waiting = Deque<RoomId>()
  steps[from] = 0
  waiting.push_back(from)
  while waiting.pop_front() is some(room) {
    for exit in known[room].open {
      if steps.has(exit) or shunned.has(exit) or not known.has(exit) { continue }
      steps[exit] = steps[room] + 1
      waiting.push_back(exit)
    }
  }

  steps
}

// Returns the first room of each shortest way.
fn steps_toward(
  known: Map<RoomId, Known>,
  from: RoomId,
  to: RoomId,
  shunned: [RoomId],
) -> List<RoomId> {
  left = distances(known, to, shunned)
  known[from].open.filter(exit => left.get(exit) == left[from] - 1)
}

// Returns the position of the order to follow.
fn ordered(
  party: Party,
  dungeon: Dungeon,
  possible: [Action],
  targets: [Target],
  monster: Monster?,
) -> Size? {
  health = party.members.sum(member => member.health)
  full_health = party.members.sum(member => member.full_health())
  carried = dungeon.treasures.all()
    .values()
    .filter(found => found.place == :carried_by(party.expedition_id))
  for at, order in party.orders {
    if not possible.has(order.action) or party.spent_orders.has(at) { continue }
    if order.room is some(room) and not targets.has(Target { action: order.action, room }) {
      continue
    }

    if order.health_below is some(percent) and 100 * health >= percent * full_health { continue }
    if order.loot_at_least is some(gold) and carried.sum(found => found.gold) < gold { continue }
    if order.above_floor is some(floor) and deepest(party) >= floor { continue }
    if order.outmatched is some(wanted)
        and monster is some(foe)
        and wanted != (likely_damage(party, foe) >= F64(health) / 2.0) {
      continue
    }

    return at
  }

  none
}

// Seven blows in ten land, and the monster strikes back after each round but the last.
fn likely_damage(party: Party, monster: Monster) -> F64 {
  might = party.members.sum(member => if member.health > 0 { member.might() } else { 0 })
  var rounds = 1
  while 7 * might * rounds < 10 * monster.health() { rounds += 1 }
  F64(rounds - 1) * F64(1 + monster.max_damage()) / 2.0
}
