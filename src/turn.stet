// Plays one turn of a party in the dungeon. A turn burns one torch, and is a step into the next
// room, a try at a lock, a rest, or a stop to leave torches. fair_play.stet defines the terms in
// the claims.
import ./dungeon { Dungeon }
import ./encounter { Outcome }
import ./fair_play {
  follows, learns_only_next_door, leaves_fairly, loots_fairly, only_unlocks, spares_its_depots,
  went_for,
}
import ./grid { camp, floor_of, RoomId }
import ./loot { packs_only_grow }
import ./party { Party }
import ./planner { Outlook, Plan, Reason }
import ./scene { by_order, Scene }
import ./treasure { none_at, none_is_altered }
import ./trek { ways_around_are_kept }

pub fn play(edit party: Party, edit dungeon: Dungeon, edit scene: Scene) {
  require not party.is_beaten()
  claim terminates  // Nothing would stop a turn that didn't, and every other change would wait.
  claim loots_fairly(old party, party, old dungeon, dungeon, scene.now)
  claim learns_only_next_door(old party.trek, party.trek.chart, old dungeon)
  claim party.trek.chart.has_rooms_of(old party.trek.chart)
  claim leaves_fairly(old party, party, old dungeon, dungeon)
  claim spares_its_depots(old party, old dungeon, dungeon)
  claim none_is_altered(old dungeon.treasures, dungeon.treasures)
  claim only_unlocks(old dungeon, dungeon)
  claim if old party.is_homeward { party.is_homeward }
  claim if party.is_homeward { packs_only_grow(old dungeon, dungeon) }
  claim any planner.plan(_, _) returned planned {
    follows(planned, old party, party, old dungeon, scene.now)
  }

  claim planner.plan.calls.size == 1

  // Leaving torches never costs it a way around the rooms that it has fled from.
  claim if party.spent_orders != old party.spent_orders
      and (old party).trek.knows_a_way_around((old party).shunned) {
    party.trek.can_go_around((old party).shunned)
  }

  // Another party may have been through since the last turn.
  party.trek.look_at(party.trek.here, dungeon.sketch(party.trek.here))

  plan = planner.plan(party, Outlook {
    open_floors: dungeon.floors_open_to(party, scene.now),
    loot: loot.carried_gold(party, dungeon),
    is_monster_here: dungeon.live_monster(party.trek.here, scene.now) is not none,
  })

  if plan.goal is :go_home(reason) {
    announce_return(party, edit scene, reason, plan)
    party.is_homeward = true
    return enter(edit party, edit dungeon, edit scene, plan.route[1])
  }

  if plan.route.get(1) is some(next) { return enter(edit party, edit dungeon, edit scene, next) }
  match plan.goal {
    :enter(room) => enter(edit party, edit dungeon, edit scene, room)
    :pick_lock(room) | :force_lock(room) => {
      is_open = if plan.goal is :pick_lock(_) {
        pick_lock(edit party, edit scene, plan)
      } else {
        force_lock(edit party, edit scene, plan)
      }

      if not is_open { return party.trek.linger() }

      // allow(slow-guard): It looks up one row.
      dungeon.unlock(party.trek.here, room, party.player_name)
      enter(edit party, edit dungeon, edit scene, room)
    }
    :rest => {
      party.trek.linger()
      rest(edit party, edit scene, plan)
    }
    :leave_torches => {
      order = plan.order else panic("a party only leaves torches by an order")
      party.trek.linger()
      loot.leave_torches(edit party, edit dungeon, edit scene, order)
      spec unlooked = party.trek
      party.trek.look_at(party.trek.here, dungeon.sketch(party.trek.here))
      proof ways_around_are_kept((old party).trek, unlooked, party.shunned)
      proof ways_around_are_kept(unlooked, party.trek, party.shunned)
    }
    :search | :go_home(_) => panic("these goals are in other rooms")
  }
}

fn announce_return(party: Party, edit scene: Scene, reason: Reason, plan: Plan) {
  torches = party.trek.torches.with_noun("torch", "torches")
  steps = (plan.route.size - 1).with_noun("step", "steps")
  match reason {
    :low_on_torches => scene.tell("We have {torches} and camp is {steps} away, so we turn back.")
    :ordered => scene.tell("We turn for home{by_order(plan.order)}.")
    :nothing_in_reach => scene.tell("There's nothing more that we can reach, so we turn back.")
    :already_homeward => {}
  }
}

fn enter(edit party: Party, edit dungeon: Dungeon, edit scene: Scene, room: RoomId) {
  proved require not party.trek.must_turn_back()
    or (party.is_homeward and party.trek.is_next_on_a_way_home(room))
  proved require not party.is_beaten()
  claim loots_fairly(old party, party, old dungeon, dungeon, scene.now)
  claim learns_only_next_door(old party.trek, party.trek.chart, old dungeon)
  claim party.trek.chart.has_rooms_of(old party.trek.chart)
  claim spares_its_depots(old party, old dungeon, dungeon)
  claim if party.is_homeward { packs_only_grow(old dungeon, dungeon) }
  claim none_is_altered(old dungeon.treasures, dungeon.treasures)
  claim went_for(room, old party, party, old dungeon, scene.now)

  // A beaten party's loot can't be divided, so any that it kept would be lost for good.
  claim if party.is_beaten() { none_at(dungeon.treasures, :carried_by(party.expedition_id)) }

  if not dungeon.is_passable(party.trek.here, room) { panic("a chart only has real passages") }
  announce_arrival(party, dungeon, edit scene, room)
  outcome = face_monster(edit party, edit dungeon, edit scene, room)
  if outcome is some(:backed_out | :routed) {
    party.trek.linger()
    if outcome is some(:routed) {
      loot.drop_in_flight(edit party, edit dungeon, edit scene, room)
    }

    party.trek.look_at(room, dungeon.sketch(room))
    party.shunned.push(room)
    return
  }

  // allow(slow-guard): A room has five exits at most.
  party.trek.walk(room, dungeon.sketch(room))
  party.visited.push_unique(room)
  if outcome is some(:beaten) {
    scene.tell("Everything goes dark. The warden's porters carry us out, with nothing but our map.")
    loot.abandon(party, edit dungeon)
  } else if outcome is not some(:ran_past) and room != camp {
    loot.gather(edit party, edit dungeon, edit scene)
  }

  party.trek.look_at(room, dungeon.sketch(room))
}

// Returns none if the room has no live monster.
fn face_monster(
  edit party: Party,
  edit dungeon: Dungeon,
  edit scene: Scene,
  room: RoomId,
) -> Outcome? {
  claim (result is none or result is some(:slain))
    == (dungeon.live_monster(room, scene.now) is none)
  claim if result is some(:slipped_past) { party.members == old party.members }
  claim if result is some(:ran_past) { party.is_homeward and party.members != old party.members }
  claim (old party).is_beaten() or party.is_beaten() == (result is some(:beaten))

  var monster = try dungeon.monsters.get(room)
  if monster.is_alive(scene.now) {
    outcome =
      encounter.meet(edit party, edit monster, edit scene, loot.carried_gold(party, dungeon))
    dungeon.monsters.put(room, monster)
    return outcome
  }

  if not party.visited.has(room) and monster.last_kill is some(kill) {
    scene.tell(
      "We step over {monster.kind.remains}, the work of {party.name_for(kill.player_name)}."
    )
  }

  none
}

fn announce_arrival(party: Party, dungeon: Dungeon, edit scene: Scene, room: RoomId) {
  (from, name) = (party.trek.here, dungeon.room(room).name)
  is_new = not party.trek.chart.knows(room)
  if not party.visited.has(room)
      and dungeon.opener(from, room) is some(player)
      and player != party.player_name {
    scene.tell("A door hangs open, chalked with the mark of {player}'s party.")
  }

  scene.tell(
    if room == camp {
      "We climb out into daylight, and the camp."
    } else if floor_of(room) != floor_of(from) {
      "We take the stairs {if room > from { "down" } else { "up" }} to {name}, on floor {floor_of(room)}."
    } else if is_new {
      "We find {name}. {dungeon.room(room).detail}"
    } else if party.is_homeward {
      "We make for home through {name}."
    } else if party.visited.has(room) {
      "We go back through {name}."
    } else {
      "We follow the map to {name}."
    }
  )

  if is_new and dungeon.room(room).exits.any(exit => floor_of(exit) > floor_of(room)) {
    is_sealed = floor_of(room) == dungeon.floors_open_to(party, scene.now)
    scene.tell(
      if is_sealed {
        "The stairs down bear the warden's seal."
      } else {
        "Stairs lead down from here."
      }
    )
  }
}

// Returns whether the door opened.
fn pick_lock(edit party: Party, edit scene: Scene, plan: Plan) -> Bool {
  expert = party.expert(:locks)
  picker = (expert else party.fittest()).hero.title
  if scene.succeeds(if expert is none { 40 } else { 85 }) {
    scene.tell("{picker} picks a lock{by_order(plan.order)}.")
    return true
  }

  party.lockpicks -= 1
  scene.tell("{picker} snaps a lockpick in a door{by_order(plan.order)}.")
  false
}

// Returns whether the door opened. It hurts either way, but never knocks anyone down.
fn force_lock(edit party: Party, edit scene: Scene, plan: Plan) -> Bool {
  claim not party.is_beaten()

  expert = party.expert(:brawn)
  hero = (expert else party.fittest()).hero
  bruise = scene.dice.between(1, 2 + floor_of(party.trek.here))
  edit member = party.member(hero)
  member.hurt(min(bruise, member.health - 1))

  is_open = scene.succeeds(if expert is none { 35 } else { 70 })
  deed = if is_open { "shoulders a locked door open" } else { "bounces off a locked door" }
  scene.tell("{hero.title} {deed}{by_order(plan.order)}.")
  is_open
}

fn rest(edit party: Party, edit scene: Scene, plan: Plan) {
  healer = party.expert(:healing)
  party.rations -= 1
  for edit member in party.members {
    member.heal(member.full_health().ceil_div(if healer is none { 4 } else { 2 }))
  }

  scene.tell("We rest and share a ration{by_order(plan.order)}.")
  if healer is some(member) { scene.tell("{member.hero.title} dresses our wounds.") }
}
