// These tests break each rule in `State.rules` on purpose. The routes never do, so nothing else
// would notice if a rule were weakened or removed. They have the same headings as the rules.
import ./fixtures { dawn, new_state, send_down }
import ./heroes { Bag }
import ./loot { Pack }
import ./monsters { Monster }
import ./orders { Order }
import ./restock { Restock }
import ./treasure

const noon = dawn + 6h

// Returns whether the rules let this user make this edit. The user is "" for a party's turn.
fn is_allowed(before: State, user: Str, role: Int = 0, make_edit: fn(edit State)) -> Bool {
  var after = copy before, tx = saved_state.fake_tx(user, noon, role)
  make_edit(edit after)
  saved_state.run_rules(before, after, edit tx)
  tx.broken_rule is none
}

// ## Floors and doors

test "only the warden opens a deeper floor, and it stays open" {
  expect is_allowed(new_state(), "wanda", warden_role, state => state.dungeon.open_floor(2, dawn))
  expect not is_allowed(new_state(), "ann", state => state.dungeon.open_floor(2, dawn))
  expect not is_allowed(new_state(), "wanda", warden_role, state => state.dungeon = Dungeon {})
}

test "a party keeps the floors that were open as it set out" {
  var before = new_state()
  before.dungeon.open_floor(2, noon + 1h)
  for floors in 1..=3 {
    expect (floors == 2) == is_allowed(before, "ann", state => {
      send_down(edit state, "ann", at: noon)
      _ = state.outings.update("ann", outing => { outing.party.floors_at_start = floors })
    })
  }

  send_down(edit before, "ann")
  before.dungeon.open_floor(3, dawn)
  for floors in 1..=3 {
    expect (floors == 2) == is_allowed(before, "", state => {
      schedule.play_turn(edit state, "ann")
      _ = state.outings.update("ann", outing => { outing.party.floors_at_start = floors })
    })
  }
}

test "a door that's been opened stays open" {
  var before = new_state()
  door = before.dungeon.locks.all().keys()[0]
  expect is_allowed(before, "", state => state.dungeon.locks.put(door, :opened_by("ann")))
  before.dungeon.locks.put(door, :opened_by("ann"))
  expect not is_allowed(before, "", state => state.dungeon.locks.put(door, :locked))
}

test "an open floor gains no lock, and the seed stays as it is" {
  stairs = (camp, layout.landing(1))
  expect not is_allowed(new_state(), "", state => state.dungeon.locks.insert(stairs, :locked))
  expect not is_allowed(new_state(), "wanda", warden_role, state => {
    state.dungeon.open_floor(2, dawn)
    state.dungeon.locks.insert(stairs, :locked)
  })

  expect not is_allowed(new_state(), "", state => { state.dungeon.seed += 1 })
}

// ## Expeditions and journals

test "only its player sends a party down" {
  expect is_allowed(new_state(), "ann", state => send_down(edit state, "ann", at: noon))
  expect not is_allowed(new_state(), "bo", state => send_down(edit state, "ann", at: noon))
}

test "an expedition's record only changes as its party comes back" {
  var before = new_state()
  key = ("ann", send_down(edit before, "ann", [Order { action: :go_home }]))
  schedule.play_turn(edit before, "ann")
  record = before.expeditions.get(key) else panic("it was just added")
  ended = Expedition { ..record, status: :home }
  expect not is_allowed(before, "ann", state => state.expeditions.put(key, ended))
  expect not is_allowed(before, "ann", state => state.expeditions.insert(("ann", "bo's"), ended))
  expect not is_allowed(before, "ann", state => state.expeditions.remove(key))

  expect is_allowed(before, "", state => schedule.play_turn(edit state, "ann"))
  for wrong in [record, Expedition { ..ended, bags: [Bag { adventurer: :tam }] }] {
    expect not is_allowed(before, "", state => {
      schedule.play_turn(edit state, "ann")
      state.expeditions.put(key, wrong)
    })
  }
}

test "the next turn is cued, and a journal is only added to" {
  var before = new_state()
  id = send_down(edit before, "ann")
  schedule.play_turn(edit before, "ann")
  expect not is_allowed(before, "", state => state.cue.remove(id))
  expect not is_allowed(before, "", state => state.cue.insert("spare", noon))
  expect not is_allowed(before, "", state => state.journals.remove(("ann", id, 1)))
}

// ## The order of turns

test "a party only acts when its turn is due, and all earlier turns are over" {
  var before = new_state()
  send_down(edit before, "bo")
  send_down(edit before, "ann", at: dawn + 1m)
  expect is_allowed(before, "", state => schedule.play_turn(edit state, "bo"))
  expect not is_allowed(before, "", state => schedule.play_turn(edit state, "ann"))

  before = new_state()
  send_down(edit before, "ann", at: noon)
  expect not is_allowed(before, "", state => schedule.play_turn(edit state, "ann"))
}

test "no party can jump the queue" {
  expect not is_allowed(new_state(), "ann", state => {
    send_down(edit state, "ann", at: noon - 1m)
  })

  var before = new_state()
  send_down(edit before, "ann")
  (head_start, shortening) = each((1m, 0m), (0m, 1m), (1m, 1m))
  expect not is_allowed(before, "", state => {
    schedule.play_turn(edit state, "ann")
    _ = state.outings.update("ann", outing => {
      outing.next_turn_at -= head_start
      outing.turn_length -= shortening
    })

    schedule.cue_next(edit state)
  })
}

test "in a tie, the party that set out first goes first" {
  (first, second) = each(("ann", "bo"), ("bo", "ann"))
  var before = new_state()
  send_down(edit before, first)
  schedule.play_turn(edit before, first)
  send_down(edit before, second, at: dawn + 10m)
  expect before.outings.get(first)?.next_turn_at == before.outings.get(second)?.next_turn_at
  expect is_allowed(before, "", state => schedule.play_turn(edit state, first))
  expect not is_allowed(before, "", state => schedule.play_turn(edit state, second))
}

// ## Restocks

fn schedule_restock(edit state: State, floor: Floor, next_at: Moment) {
  state.restocks.put(floor, Restock { every_seconds: 60, next_at })
  schedule.cue_next(edit state)
}

test "only the warden schedules an open floor's restocks, and only ahead" {
  var before = new_state()
  soon = noon + 1ms
  expect is_allowed(before, "wanda", warden_role, state => schedule_restock(edit state, 1, soon))
  expect not is_allowed(before, "ann", state => schedule_restock(edit state, 1, soon))
  expect not is_allowed(
    before,
    "wanda",
    warden_role,
    state => schedule_restock(edit state, 2, soon),
  )
  expect not is_allowed(
    before,
    "wanda",
    warden_role,
    state => schedule_restock(edit state, 1, noon),
  )

  schedule_restock(edit before, 1, soon)
  for role in [0, warden_role] {
    expect (role == warden_role) == is_allowed(before, "wanda", role, state => {
      state.restocks.remove(1)
      schedule.cue_next(edit state)
    })
  }
}

// Room 126's treasure has been taken, and floor 1 is to be restocked each minute from `next_at`.
fn awaiting_restock(next_at: Moment) -> State {
  var state = new_state()
  treasure.move(edit state.dungeon.treasures, 126, :kept_by("bo", :wren, "e1"))
  schedule_restock(edit state, 1, next_at)
  state
}

test "a restock that's due is made in full, and never cancelled" {
  before = awaiting_restock(noon)
  expect is_allowed(before, "", state => restock.make_due(edit state, noon))
  expect not is_allowed(before, "wanda", warden_role, state => {
    schedule_restock(edit state, 1, noon + 1m)
  })

  expect not is_allowed(before, "wanda", warden_role, state => {
    state.restocks.remove(1)
    schedule.cue_next(edit state)
  })
}

test "a restock goes before a turn that isn't earlier, and after one that is" {
  lead = each(-1ms, 0ms, 1ms)
  var before = awaiting_restock(dawn + 10m - lead)
  send_down(edit before, "ann")
  expect is_allowed(before, "", state => schedule.play_turn(edit state, "ann")) == (lead < 0ms)
  expect (lead >= 0ms) == is_allowed(before, "", state => {
    (id, found) = restock.next_treasure(state, 126)
    state.dungeon.treasures.insert(id, found)
  })

  // The restocks that come after the turn may have something to add, so they can't be skipped.
  expect not is_allowed(before, "", state => {
    restock.make_due(edit state, noon)
    schedule_restock(edit state, 1, noon + 1m)
  })
}

test "a restock only adds the seed's next treasure to an empty hiding place, once it's due" {
  before = awaiting_restock(noon)
  (id, found) = restock.next_treasure(before, 126)
  expect is_allowed(before, "", state => state.dungeon.treasures.insert(id, found))
  expect not is_allowed(awaiting_restock(noon + 1ms), "", state => {
    state.dungeon.treasures.insert(id, found)
  })

  for (wrong_id, wrong) in [
    (id, Treasure { ..found, gold: found.gold + 1 }),
    (id, Treasure { ..found, place: :kept_by("bo", :wren, "e1") }),
    (20_126, layout.refill(7, 126, 20_126)),
    (10_115, layout.refill(7, 115, 10_115)),  // Its first treasure is still there.
    (10_104, layout.refill(7, 104, 10_104)),  // It isn't a hiding place.
  ] {
    expect not is_allowed(before, "", state => state.dungeon.treasures.insert(wrong_id, wrong))
  }
}

// ## Treasure

// Ann's party is about to step into the first room, where a treasure has been left. Returns the
// treasure's id, and the expedition's.
fn approach_treasure(edit state: State) -> (Int, Text) {
  id = state.dungeon.treasures.all().keys()[0]
  treasure.move(edit state.dungeon.treasures, id, :lying_in(layout.landing(1)))
  (id, send_down(edit state, "ann"))
}

test "no treasure is lost or altered" {
  var before = new_state()
  (id, _) = approach_treasure(edit before)
  expect not is_allowed(before, "", state => state.dungeon.treasures.remove(id))
  expect not is_allowed(before, "", state => {
    schedule.play_turn(edit state, "ann")
    _ = state.dungeon.treasures.update(id, found => { found.gold += 1 })
  })
}

// Returns a room on this floor whose number no treasure has as its id.
fn unused_id(state: State, floor: Floor) -> RoomId {
  state.dungeon.rooms.all()
      .keys()
      .first_where(room => floor_of(room) == floor and not state.dungeon.treasures.has(room))
    else panic("some rooms are empty")
}

test "no treasure is copied" {
  var before = new_state()
  (id, expedition) = approach_treasure(edit before)
  original = before.dungeon.treasures.get(id) else panic("it's there")
  new_id = unused_id(before, 1)
  place: Place =
    each(:lying_in(new_id), :carried_by(expedition), :kept_by("ann", :wren, expedition))
  expect not is_allowed(before, "ann", state => {
    state.dungeon.treasures.insert(new_id, Treasure { ..original, place })
  })
}

test "opening a floor adds only the treasures that the seed puts there" {
  original = new_state().dungeon.treasures.all().values()[0]
  floor: Floor = each(1, 2)
  expect not is_allowed(new_state(), "wanda", warden_role, state => {
    state.dungeon.open_floor(2, dawn)
    new_id = unused_id(state, floor)
    state.dungeon.treasures.insert(new_id, Treasure { ..original, place: :lying_in(new_id) })
  })
}

test "a party takes the treasure that it reaches, and no other" {
  var before = new_state()
  (near, expedition) = approach_treasure(edit before)
  far = before.dungeon.treasures.all().keys()[1]
  expect is_allowed(before, "", state => schedule.play_turn(edit state, "ann"))

  (id, place): (Int, Place) = each(
    (near, :lying_in(layout.landing(1))),
    (near, :carried_by("another")),
    (far, :carried_by(expedition)),
  )
  expect not is_allowed(before, "", state => {
    schedule.play_turn(edit state, "ann")
    treasure.move(edit state.dungeon.treasures, id, place)
  })
}

// Ann's party is on its way home, and is about to step into the first room, where a rat has come to
// sit on a treasure and a pack. Returns the treasure's id, and the expedition's.
fn approach_lair(edit state: State, orders: [Order]) -> (Int, Text) {
  state.dungeon.monsters.clear()
  expedition = send_down(edit state, "ann", orders)
  for _ in 0..2 { schedule.play_turn(edit state, "ann") }
  _ = state.outings.update("ann", outing => { outing.party.is_homeward = true })

  (id, lair) = (state.dungeon.treasures.all().keys()[0], layout.landing(1))
  treasure.move(edit state.dungeon.treasures, id, :lying_in(lair))
  state.dungeon.packs.insert(lair, Pack { player_name: "bo", torches: 1, rations: 0, lockpicks: 0 })
  state.dungeon.monsters.insert(lair, Monster { kind: :rat, floor: 1 })
  (id, expedition)
}

test "a party that sneaks past a monster takes its treasure, and one that runs past doesn't" {
  var before = new_state(), sneaks = 0
  (id, expedition) = approach_lair(edit before, [Order { action: :sneak }, Order { action: :flee }])
  lair = layout.landing(1)
  for _ in 0..12 {
    before.turns_played += 1  // for other dice
    var after = copy before
    schedule.play_turn(edit after, "ann")
    is_unseen = after.journals.all().values()[2].text.contains("We sneak by it")
    if is_unseen { sneaks += 1 }

    (taken, left) = (Place.carried_by(expedition), Place.lying_in(lair))
    expect after.dungeon.treasures.get(id)?.place == if is_unseen { taken } else { left }
    expect after.dungeon.packs.has(lair)
    for place in [taken, left] {
      expect ((place == taken) == is_unseen) == is_allowed(before, "", state => {
        schedule.play_turn(edit state, "ann")
        treasure.move(edit state.dungeon.treasures, id, place)
      })
    }

    expect not is_allowed(before, "", state => {
      schedule.play_turn(edit state, "ann")
      state.dungeon.packs.remove(lair)
    })
  }

  expect 0 < sneaks < 12
}

test "a party that's bruised by forcing a door can still sneak past, and take what's there" {
  var before = new_state(), sneaks = 0
  expedition =
    send_down(edit before, "ann", [Order { action: :force_lock }, Order { action: :sneak }])
  (id, hall) = (before.dungeon.treasures.all().keys()[0], layout.landing(1))
  lair = before.dungeon.room(hall).exits[0]
  before.dungeon.locks.put((min(hall, lair), max(hall, lair)), :locked)
  before.dungeon.monsters.put(lair, Monster { kind: :rat, floor: 1 })
  treasure.move(edit before.dungeon.treasures, id, :lying_in(lair))
  before.dungeon.packs.insert(lair, Pack {
    player_name: "bo",
    torches: 1,
    rations: 0,
    lockpicks: 0,
  })

  schedule.play_turn(edit before, "ann")
  for _ in 0..12 {
    before.turns_played += 1  // for other dice
    expect is_allowed(before, "", state => {
      schedule.play_turn(edit state, "ann")
      if state.journals.all().values()[1].text.contains("We sneak by it") {
        sneaks += 1
        expect state.dungeon.treasures.get(id)?.place == :carried_by(expedition)
        expect not state.dungeon.packs.has(lair)
      }
    })
  }

  expect sneaks > 0
}

test "loot is divided once, by its player, among those who came home with it" {
  var before = new_state()
  (id, expedition) = approach_treasure(edit before)
  give = Place.kept_by("ann", :wren, expedition)
  schedule.play_turn(edit before, "ann")
  expect not is_allowed(
    before,
    "ann",
    state => treasure.move(edit state.dungeon.treasures, id, give),
  )

  _ = before.expeditions.update(("ann", expedition), record => { record.status = :home })
  expect is_allowed(before, "ann", state => treasure.move(edit state.dungeon.treasures, id, give))
  expect not is_allowed(
    before,
    "bo",
    state => treasure.move(edit state.dungeon.treasures, id, give),
  )
  expect not is_allowed(before, "ann", state => {
    treasure.move(edit state.dungeon.treasures, id, :kept_by("ann", :tam, expedition))
  })

  treasure.move(edit before.dungeon.treasures, id, give)
  expect not is_allowed(before, "ann", state => {
    treasure.move(edit state.dungeon.treasures, id, :kept_by("ann", :gorm, expedition))
  })
}

// ## Packs

test "a pack stays until a party that's there picks it up" {
  var before = new_state()
  pack = Pack { player_name: "bo", torches: 1, rations: 0, lockpicks: 0 }
  for room in [layout.landing(1), 100] { before.dungeon.packs.insert(room, pack) }
  send_down(edit before, "ann")
  expect is_allowed(before, "", state => schedule.play_turn(edit state, "ann"))
  expect not is_allowed(before, "", state => {
    schedule.play_turn(edit state, "ann")
    state.dungeon.packs.remove(100)
  })
}

const leave_five = Order { action: :leave_torches, room: 122, torches: 5 }

test "a pack gains just the torches that a party leaves" {
  var before = new_state()
  send_down(edit before, "ann", [leave_five])
  schedule.play_turn(edit before, "ann")
  for torches in 4..=6 {
    expect (torches == 5) == is_allowed(before, "", state => {
      schedule.play_turn(edit state, "ann")
      _ = state.dungeon.packs.update(122, pack => { pack.torches = torches })
    })
  }

  expect not is_allowed(before, "", state => {
    schedule.play_turn(edit state, "ann")
    _ = state.outings.update("ann", outing => outing.party.trek.gain_torches(5))
  })
}

// Each has less of one thing, though the first has more in all.
fn lesser_packs(pack: Pack) -> [Pack; 3] {
  [
    Pack { ..pack, torches: pack.torches - 1, rations: pack.rations + 8 },
    Pack { ..pack, rations: 0 },
    Pack { ..pack, lockpicks: 0 },
  ]
}

test "a party takes nothing from a pack that it left torches in, and can't forget where that is" {
  var before = new_state()
  before.dungeon.monsters.clear()
  send_down(edit before, "ann", [leave_five])
  schedule.play_turn(edit before, "ann")
  for _ in 0..2 {
    expect not is_allowed(before, "", state => {
      schedule.play_turn(edit state, "ann")
      _ = state.outings.update("ann", outing => outing.party.depots.clear())
    })

    schedule.play_turn(edit before, "ann")
  }

  // Its next step is back into room 122, to leave more, so it hasn't turned back.
  _ = before.outings.update("ann", outing => outing.party.orders.push(outing.party.orders[0]))
  pack = Pack { player_name: "bo", torches: 5, rations: 1, lockpicks: 1 }
  before.dungeon.packs.put(122, pack)
  expect is_allowed(before, "", state => schedule.play_turn(edit state, "ann"))
  for less in lesser_packs(pack) {
    expect not is_allowed(before, "", state => {
      schedule.play_turn(edit state, "ann")
      state.dungeon.packs.put(122, less)
    })
  }

  expect not is_allowed(before, "", state => {
    schedule.play_turn(edit state, "ann")
    state.dungeon.packs.remove(122)
  })
}

test "a party takes nothing from a pack, from the step on which it turns back" {
  var before = new_state(), chart = Chart()
  before.dungeon.monsters.clear()
  for room in 122..=124 { chart.record(room, before.dungeon.sketch(room)) }
  before.charts.put("ann", chart)
  leave_one = Order { action: :leave_torches, room: 124, torches: 1 }
  send_down(edit before, "ann", [leave_one, Order { action: :go_home }])
  for _ in 0..4 { schedule.play_turn(edit before, "ann") }

  // It turns back as it steps into room 123, and 122 is next.
  pack = Pack { player_name: each("ann", "bo"), torches: 5, rations: 1, lockpicks: 1 }
  for room in [123, 122] {
    before.dungeon.packs.put(room, pack)
    expect is_allowed(before, "", state => schedule.play_turn(edit state, "ann"))
    for less in lesser_packs(pack) {
      expect not is_allowed(before, "", state => {
        schedule.play_turn(edit state, "ann")
        state.dungeon.packs.put(room, less)
      })
    }

    schedule.play_turn(edit before, "ann")
    expect before.outings.get("ann")?.party.trek.here == RoomId(room)
  }
}

// ## Maps

test "a map only gains a room that its party has come to" {
  var before = new_state()
  send_down(edit before, "ann")
  while before.outings.has("ann") { schedule.play_turn(edit before, "ann") }
  secret = before.chart_of("ann")
  expect is_allowed(before, "ann", state => send_down(edit state, "ann", at: noon))
  expect not is_allowed(before, "bo", state => state.charts.put("bo", secret))
  expect not is_allowed(before, "bo", state => {
    state.charts.put("bo", secret)
    send_down(edit state, "bo", at: noon)
    state.charts.remove("bo")
  })

  send_down(edit before, "bo", at: dawn + 1h)
  far = secret.rooms.keys()[2]
  expect not is_allowed(before, "", state => {
    schedule.play_turn(edit state, "bo")
    _ = state.outings.update("bo", outing => outing.party.trek.look_at(far, secret.rooms[far]))
  })
}

test "a map never loses a room" {
  var home = new_state()
  send_down(edit home, "ann")
  while home.outings.has("ann") { schedule.play_turn(edit home, "ann") }
  expect not is_allowed(home, "ann", state => state.charts.remove("ann"))
  expect not is_allowed(home, "ann", state => state.charts.put("ann", Chart()))
  expect not is_allowed(home, "ann", state => {
    state.charts.remove("ann")
    send_down(edit state, "ann", at: noon)
    state.charts.put("ann", home.chart_of("ann"))
  })

  var out = new_state()
  send_down(edit out, "ann")
  schedule.play_turn(edit out, "ann")
  at_first = out.outings.get("ann") else panic("it's out")
  schedule.play_turn(edit out, "ann")
  outing = out.outings.get("ann") else panic("it's still out")
  expect not is_allowed(out, "", state => {
    schedule.play_turn(edit state, "ann")
    _ = state.outings.update("ann", later => { later.party.trek = at_first.party.trek })
  })

  status: expeditions.Status = each(:home, :beaten)
  for chart in [outing.party.trek.chart, at_first.party.trek.chart, Chart()] {
    expect (chart == outing.party.trek.chart) == is_allowed(out, "", state => {
      expeditions.finish(edit state, "ann", outing, status, noon)
      state.charts.put("ann", chart)
      schedule.cue_next(edit state)
    })
  }
}
