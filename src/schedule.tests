// Plays whole days with generated parties, and checks every turn against the spec's words. The
// checks read the stored rows, and use none of the game's own route finding.
import ./chart { Chart }
import ./expeditions { Pace }
import ./grid { floor_of, RoomId }
import ./heroes { Bag, Hero }
import ./orders { Order }
import ./party { Party }

type Seed = Int where 0 <= it <= 1_000
type Few = Int where 0 <= it <= 3
type Bulk = Int where 1 <= it <= 8

data Player { first_hero: Bulk, spare_slots: Few, minutes_late: Few, orders: [Order; 4] }

fn send_down(edit state: State, number: Int, player: Player, dawn: Moment) {
  bags = [0, 1, 2, 3].map(at => {
    adventurer = Hero.all[(player.first_hero + at) % 8]
    Bag {
      adventurer,
      torches: adventurer.bag - 2 - 2 * player.spare_slots,
      rations: 1,
      lockpicks: 1,
    }
  })

  name = "player {number}"
  var tx = saved_state.fake_tx(name, dawn + 1m * player.minutes_late)

  // Fakes that are made at the same moment give the same ids, which real changes never do.
  for _ in 0..number { _ = tx.new_id() }
  _ = expeditions.depart(edit state, edit tx, name, copy bags[..], copy player.orders[..], Pace {
    turn_length: 10m,
  })
}

// Plays turns until every party is back.
fn play_day(edit state: State) {
  var clock = Moment.epoch()
  while next_turn(state) is some((player, at)) {
    expect at >= clock
    clock = at

    before = copy state
    play_turn(edit state, player)
    var tx = saved_state.fake_tx("", at)
    saved_state.run_rules(before, state, edit tx)
    expect tx.broken_rule is none

    was = (before.outings.get(player) else panic("it was out")).party
    if state.outings.get(player) is some(outing) {
      check_step(state, was, outing.party)
      check_way_home(state, outing.party)
      expect torches_below(state) == torches_below(before) - 1
    } else if state.expeditions.get((player, was.expedition_id))?.status == :home {
      expect state.dungeon.room(was.trek.here).exits.has(camp) and was.trek.torches >= 1
    }
  }
}

fn is_passable(state: State, from: RoomId, to: RoomId) -> Bool {
  state.dungeon.room(from).exits.has(to)
    and state.dungeon.locks.get((min(from, to), max(from, to))) != some(:locked)
}

// A party moves through one real, open passage at most, and only learns of a room next to it.
fn check_step(state: State, was: Party, party: Party) {
  (from, to) = (was.trek.here, party.trek.here)
  expect from == to or is_passable(state, from, to)
  expect floor_of(to) <= state.dungeon.floors.size()
  for room, _ in party.trek.chart.rooms {
    expect was.trek.chart.rooms.has(room) or is_passable(state, from, room)
  }
}

// Floods out from the camp, through passages that the party knows and that are really open.
fn check_way_home(state: State, party: Party) {
  known = party.trek.chart.rooms
  var flooded = Set.of([camp]), edge: List<RoomId> = [camp], steps = 0
  while not flooded.has(party.trek.here) {
    edge = edge.flat_map(room => {
      expect known[room].open.all(exit => is_passable(state, room, exit))
      known[room].open.filter(exit => known.has(exit) and not flooded.has(exit))
    })

    edge = Set.of(edge).keys()
    expect not edge.is_empty()
    flooded.extend(edge)
    steps += 1
  }

  expect party.trek.torches >= steps and party.trek.way_home.size - 1 == steps
}

fn torches_below(state: State) -> Int {
  state.outings.all().values().sum(outing => outing.party.trek.torches)
    + state.dungeon.packs.all().values().sum(pack => pack.torches)
}

test "whatever their orders, parties that share the dungeon keep every rule" (
  seed: Seed,
  players: [Player; 3],
) {
  set_time_limit(120s)
  var state = State {}
  state.found(seed, Moment.epoch())
  state.open_floor(2, Moment.epoch())
  hoard = state.dungeon.treasures.all().to_list().map(((id, found)) => (id, found.gold))

  for day in 0..2 {
    for at, player in players {
      send_down(edit state, at, player, Moment.epoch() + 48h * day)
    }

    play_day(edit state)
  }

  expect state.dungeon.treasures.all().to_list().map(((id, found)) => (id, found.gold)) == hoard
  for found in state.dungeon.treasures.all().values() {
    if found.place is :carried_by(id) {
      expect state.expeditions.all()
        .to_list()
        .any((((_, each), record)) => each == id and record.status is :home)
    }
  }
}

test "a party that knows the way can reach the deepest floor and get home" {
  var state = State {}
  state.found(7, Moment.epoch())
  for floor in 2..=deepest_floor { state.open_floor(floor, Moment.epoch()) }
  state.dungeon.monsters.clear()

  var chart = Chart()
  for room in state.dungeon.rooms.all().keys() { chart.record(room, state.dungeon.sketch(room)) }
  state.charts.put("ann", chart)

  porters: List<Hero> = [:tam, :gorm, :maud, :brakka]
  bags = porters.map(adventurer => Bag { adventurer, torches: adventurer.bag })
  var tx = saved_state.fake_tx("ann", Moment.epoch())
  id = expeditions.depart(edit state, edit tx, "ann", bags, [Order { action: :descend }], Pace {
    turn_length: 10m,
  })

  play_day(edit state)

  rooms = state.journals.all().under(("ann", id)).values().map(entry => entry.room)
  expect rooms.any(room => floor_of(room) == deepest_floor) and rooms.last() == camp
}
