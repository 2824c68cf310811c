// Plays whole days with generated parties, and checks every turn against the spec's words. The
// checks read the stored rows, and use none of the game's own route finding.
import ./fixtures { dawn, keeps_the_rules, new_state, send_down, whole_map }
import ./grid { floor_of, RoomId }
import ./heroes { Bag, Hero }
import ./layout
import ./model
import ./orders { Action, Order }
import ./party { Party }

type Seed = Int where 0 <= it <= 1_000
type Few = Int where 0 <= it <= 3
type Bulk = Int where 1 <= it <= 8

data Player { first_hero: Bulk, spare_slots: Few, minutes_late: Few, orders: [Order; 4] }

fn Player.bags(self) -> List<Bag> {
  [0, 1, 2, 3].map(at => {
    adventurer = Hero.all[(@first_hero + at) % 8]
    Bag { adventurer, torches: adventurer.bag - 2 - 2 * @spare_slots, rations: 1, lockpicks: 1 }
  })
}

fn Player.set_out(self, edit state: State, number: Int, morning: Moment = dawn) {
  send_down(edit state, "player {number}", @orders, @bags(), morning + 1m * @minutes_late)
}

// Plays turns until every party is back, and returns the kinds of thing that they did.
fn play_day(edit state: State) -> ignorable Set<Action> {
  var clock = dawn, actions = Set<Action>(), left_in = Map<Text, List<RoomId>>()
  while next_turn(state) is some((player, at)) {
    expect at >= clock
    clock = at

    before = copy state
    play_turn(edit state, player)
    expect keeps_the_rules(before, state, at)

    was = (before.outings.get(player) else panic("it was out")).party
    intent = model.intent(was, before.dungeon, at)
    entry = state.journals.all().under((player, was.expedition_id)).reversed().limit(1).values()[0]
    for room in left_in.get_or_insert(player, []) {
      expect torches_in(state, room) >= torches_in(before, room)
    }

    if intent.leaves is not none { left_in[player].push(was.trek.here) }
    if state.outings.get(player) is some(outing) {
      check_step(state, was, outing.party)
      actions.extend(check_obedience(before, state, was, outing.party, intent, entry))
      check_way_home(state, outing.party)
      check_ways_reverse(outing.party)
      expect torches_below(state) == torches_below(before) - 1
    } else if state.expeditions.get((player, was.expedition_id))?.status == :home {
      expect state.dungeon.room(was.trek.here).exits.has(camp) and was.trek.torches >= 1
      expect intent == model.Intent { action: :go_home, steps: [camp] }
    } else {
      expect intent.steps.has(entry.room) and entry.health_percent == 0
    }
  }

  actions
}

// The party did what the model says, and nothing else. Returns what that was.
fn check_obedience(
  before: State,
  after: State,
  was: Party,
  party: Party,
  intent: model.Intent,
  entry: Entry,
) -> List<Action> {
  var actions = List<Action>()
  if intent.action is some(action) { actions.push(action) }
  expect party.is_homeward == (intent.action == :go_home)

  has_moved = party.trek.here != was.trek.here
  if intent.leaves is some((order, count)) {
    expect not has_moved and party.spent_orders == was.spent_orders + [order]
    expect count >= 1 and party.trek.torches == was.trek.torches - 1 - count
    expect torches_in(after, was.trek.here) == torches_in(before, was.trek.here) + count
    expect party.trek.chart.rooms[was.trek.here].has_loot
    expect entry.text.contains(" {count} torch") and entry.text.contains("(order {order + 1})")
    return actions
  }

  expect party.spent_orders == was.spent_orders
  if not has_moved and party.shunned == was.shunned {
    is_at_lock = intent.steps.any(room => not is_passable(after, was.trek.here, room))
    expect intent.action == :rest or is_at_lock
    expect was.rations - party.rations == if intent.action == :rest { 1 } else { 0 }
    expect was.lockpicks - party.lockpicks == if intent.action == :pick_lock { 1 } else { 0 }
    return actions
  }

  room = if has_moved { party.trek.here } else { party.shunned[was.shunned.size] }
  expect intent.steps.has(room)
  monster = before.dungeon.live_monster(room, entry.at) else {
    expect has_moved
    return actions
  }

  // The model doesn't know how much a forced door hurt, which can change the order that applies.
  if intent.action == :force_lock and not is_passable(before, was.trek.here, room) {
    return actions
  }

  first_round = model.first_round(was, before.dungeon, monster)
  expect (first_round == :sneak)
    == (entry.text.contains("sneak by") or entry.text.contains("on tiptoe"))
  expect (first_round == :flee and not party.is_homeward)
    == (not has_moved and party.members == was.members)
  if first_round == :flee { expect after.dungeon.monsters.get(room) == monster }
  actions + [first_round]
}

fn torches_in(state: State, room: RoomId) -> Int { state.dungeon.packs.get(room)?.torches else 0 }

fn is_passable(state: State, from: RoomId, to: RoomId) -> Bool {
  state.dungeon.room(from).exits.has(to)
    and state.dungeon.locks.get((min(from, to), max(from, to))) != some(:locked)
}

// A party moves through one real, open passage at most, and only learns of a room next to it.
fn check_step(state: State, was: Party, party: Party) {
  (from, to) = (was.trek.here, party.trek.here)
  expect from == to or is_passable(state, from, to)
  expect floor_of(to) <= state.dungeon.floors.size()
  for room, _ in party.trek.chart.rooms {
    expect was.trek.chart.rooms.has(room) or is_passable(state, from, room)
  }
}

// Floods out from the camp, through passages that the party knows and that are really open.
fn check_way_home(state: State, party: Party) {
  known = party.trek.chart.rooms
  var flooded = Set.of([camp]), edge: List<RoomId> = [camp], steps = 0
  while not flooded.has(party.trek.here) {
    edge = edge.flat_map(room => {
      expect known[room].open.all(exit => is_passable(state, room, exit))
      known[room].open.filter(exit => known.has(exit) and not flooded.has(exit))
    })

    edge = Set.of(edge).keys()
    expect not edge.is_empty()
    flooded.extend(edge)
    steps += 1
  }

  expect party.trek.torches >= steps and party.trek.way_home.size - 1 == steps
}

// The planner counts the torches to keep by a way from the camp, and the turn by a way to it. Those
// are as long as each other if passages go both ways, and the party isn't in a room that it shuns.
fn check_ways_reverse(party: Party) {
  known = party.trek.chart.rooms
  for room, sketch in known {
    expect sketch.open.all(exit => known.get(exit) is not some(beyond) or beyond.open.has(room))
  }

  expect party.is_homeward or not party.shunned.has(party.trek.here)
}

fn torches_below(state: State) -> Int {
  state.outings.all().values().sum(outing => outing.party.trek.torches)
    + state.dungeon.packs.all().values().sum(pack => pack.torches)
}

test "whatever their orders, parties that share the dungeon keep every rule" (
  seed: Seed,
  players: [Player; 3],
) {
  set_time_limit(120s)
  var state = new_state(seed, floors: 2)
  hoard = state.dungeon.treasures.all().to_list().map(((id, found)) => (id, found.gold))

  for day in 0..2 {
    for at, player in players { player.set_out(edit state, at, dawn + 48h * day) }

    play_day(edit state)
  }

  expect state.dungeon.treasures.all().to_list().map(((id, found)) => (id, found.gold)) == hoard
  for found in state.dungeon.treasures.all().values() {
    if found.place is :carried_by(id) {
      expect state.expeditions.all()
        .to_list()
        .any((((_, each), record)) => each == id and record.status is :home)
    }
  }
}

type Minutes = Int where 0 <= it <= 240

// Something that a person does during the day, while parties are out.
type Deed = opens_a_floor | sends_down(Player)

// Returns the day's journals. If the server is behind, every deed is saved before any turn is
// played.
fn journals_after(seed: Seed, deeds: [(Minutes, Deed)], is_behind: Bool) -> List<Entry> {
  var state = new_state(seed), now = dawn
  delving: [Order; 4] = [
    Order { action: :sneak },
    Order { action: :flee, health_below: 50 },
    Order { action: :rest, health_below: 70 },
    Order { action: :descend },
  ]

  delver = Player { first_hero: 5, spare_slots: 0, minutes_late: 0, orders: delving }
  delver.set_out(edit state, 0, now)
  for number, (pause, deed) in deeds {
    now += 1m * pause
    while not is_behind and next_turn(state) is some((player, at)) and at < now {
      play_turn(edit state, player)
    }

    match deed {
      :opens_a_floor => state.dungeon.open_floor(state.dungeon.open_floors() + 1, now)
      :sends_down(player) => player.set_out(edit state, 1 + number, now)
    }
  }

  while next_turn(state) is some((player, _)) { play_turn(edit state, player) }
  state.journals.all().values()
}

test "nothing that's done later in the day changes a turn that was due before it" (
  seed: Seed,
  deeds: [(Minutes, Deed); 2],
) {
  set_time_limit(120s)
  expect journals_after(seed, deeds, is_behind: true)
    == journals_after(seed, deeds, is_behind: false)
}

// The clock may have been set to anything between one of these and the next. The warden opens some
// floors before the party sets out, and two more before any of its turns is played.
test "a party finds open each floor that was as it set out, and a later one from its opening" (
  seed: Seed,
  clock_at_openings: [Minutes; 5],
  opened_first: Few,
  clock_at_departure: Minutes,
  is_mapped: Bool,
) {
  set_time_limit(120s)
  var state = new_state(seed)
  opened_at = clock_at_openings.map(minutes => dawn + 1m * minutes)  // from floor 2
  (open_at_first, left_at) = (1 + opened_first, dawn + 1m * clock_at_departure)
  var later = copy state
  for floor in 2..=open_at_first + 2 { later.dungeon.open_floor(floor, opened_at[floor - 2]) }
  if is_mapped { state.charts.put("player 0", whole_map(later.dungeon)) }

  for floor in 2..=open_at_first { state.dungeon.open_floor(floor, opened_at[floor - 2]) }
  orders = [Order { action: :descend }; 4]
  delver = Player { first_hero: 4, spare_slots: 0, minutes_late: 0, orders }
  delver.set_out(edit state, 0, left_at)
  for floor in open_at_first + 1..=open_at_first + 2 {
    state.dungeon.open_floor(floor, opened_at[floor - 2])
  }

  state.dungeon.monsters.clear()
  while next_turn(state) is some((player, _)) { play_turn(edit state, player) }

  entries = state.journals.all().values()
  for entry in entries {
    floor = floor_of(entry.room)
    expect floor <= open_at_first or opened_at[floor - 2] <= entry.at
    expect floor >= open_at_first or not entry.text.contains("the warden's seal")
  }

  // A party that knows the way goes down a floor in three turns, if it's open from the first.
  for floor in 2..=open_at_first + 2 {
    if not is_mapped
        or (floor > open_at_first and opened_at[floor - 2] > entries[3 * floor - 5].at) {
      break
    }

    expect entries[3 * floor - 3].room == layout.landing(floor)
  }
}

// Generated orders often send a party straight home, or never apply. These keep it busy.
test "parties with sensible orders carry out every kind" {
  set_time_limit(120s)
  rest = Order { action: :rest, health_below: 70 }
  rankings: [[Order; 4]; 5] = [
    [
      Order { action: :flee, outmatched: true },
      rest,
      Order { action: :salvage },
      Order { action: :pick_lock },
    ],
    [
      Order { action: :sneak },
      Order { action: :flee, health_below: 60 },
      Order { action: :descend, above_floor: 3 },
      rest,
    ],
    [
      Order { action: :go_home, loot_at_least: 150 },
      Order { action: :go_home, health_below: 40 },
      Order { action: :descend, above_floor: 2 },
      Order { action: :force_lock },
    ],
    [
      Order { action: :flee, outmatched: true },
      Order { action: :hunt, loot_at_least: 1 },
      Order { action: :descend, above_floor: 2 },
      Order { action: :hunt },
    ],
    [
      Order { action: :leave_torches, room: 124, torches: 5 },
      Order { action: :leave_torches, room: 224, torches: 72 },
      Order { action: :flee, outmatched: true },
      Order { action: :descend, above_floor: 2 },
    ],
  ]

  var actions = Set<Action>()
  for seed in 0..4 {
    var state = new_state(seed, floors: 4)
    for day in 0..3 {
      for at, orders in rankings {
        first_hero = 1 + (2 * at + day) % 8
        player = Player { first_hero, spare_slots: 0, minutes_late: 0, orders }
        player.set_out(edit state, at, dawn + 24h * day)
      }

      actions.add_all(play_day(edit state))
    }
  }

  expect actions == Set.of(Action.all)
}

type Pick = Int where 0 <= it < 40

// Generated orders seldom name a hiding place, and a new player's map has none.
test "parties that know two floors hunt by the routes that they're given" (
  seed: Seed,
  routes: [(Few, [Pick; 3]); 2],
) {
  set_time_limit(120s)
  var state = new_state(seed, floors: 2)
  hiding_places = state.dungeon.treasures.all().keys()
  for at, (spare_slots, picks) in routes {
    state.charts.put("player {at}", whole_map(state.dungeon))
    hunts =
      picks.map(pick => Order { action: :hunt, room: hiding_places[pick % hiding_places.size] })
    other = Order { action: if at == 0 { :flee } else { :descend } }
    orders = [hunts[0], hunts[1], other, hunts[2]]
    player = Player { first_hero: 4, spare_slots, minutes_late: 0, orders }
    player.set_out(edit state, at)
  }

  play_day(edit state)
}

type Depot = Int where 0 <= it < 8
type Wanted = Int where 1 <= it <= 24

// These rooms are by the stairs, so that parties cross their own packs and each other's.
const depots: [RoomId; 8] = [122, 123, 124, 125, 114, 224, 234, 244]

test "parties that know two floors leave torches as they're told, and take each other's" (
  seed: Seed,
  players: [(Few, [(Depot, Wanted); 3]); 3],
) {
  set_time_limit(120s)
  var state = new_state(seed, floors: 2)
  others: [Order; 3] = [
    Order { action: :descend },
    Order { action: :flee, health_below: 95 },
    Order { action: :sneak },
  ]

  for at, (minutes_late, picks) in players {
    state.charts.put("player {at}", whole_map(state.dungeon))
    leaves = picks.map(((depot, torches)) => Order {
      action: :leave_torches,
      room: depots[depot],
      torches,
    })

    orders = [leaves[0], leaves[1], others[at], leaves[2]]
    player = Player { first_hero: 4, spare_slots: 2, minutes_late, orders }
    player.set_out(edit state, at)
  }

  play_day(edit state)
}

test "a party that knows the way can reach the deepest floor and get home" {
  var state = new_state(floors: deepest_floor)
  state.dungeon.monsters.clear()
  state.charts.put("ann", whole_map(state.dungeon))

  porters: List<Hero> = [:tam, :gorm, :maud, :brakka]
  bags = porters.map(adventurer => Bag { adventurer, torches: adventurer.bag })
  id = send_down(edit state, "ann", [Order { action: :descend }], bags)
  play_day(edit state)

  rooms = state.journals.all().under(("ann", id)).values().map(entry => entry.room)
  expect rooms.any(room => floor_of(room) == deepest_floor) and rooms.last() == camp
}
