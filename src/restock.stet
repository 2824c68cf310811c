// Refills the hiding places of the floors that the warden has scheduled. Restocks take their place
// in time among the parties' turns, and go first in a tie.
import server/store
import ./dungeon { Dungeon }
import ./grid { camp, deepest_floor, Floor, floor_of, RoomId }
import ./layout
import ./schedule { Outings }
import ./state { State }
import ./treasure { is_at, none_at, Treasure, Treasures }

pub type Interval = Int where 1 <= it <= 2_592_000

// A floor's schedule. `next_at` is the time of the first restock that hasn't been made.
pub data Restock { every_seconds: Interval, next_at: Moment }

pub type Restocks = store.Table<Floor, Restock>

// The clock never gets here. Soon after it, a Moment has no room for another interval.
const far_future = Moment.from_seconds(500_000_000_000)

// The same schedule, with only the restocks that are later than `time`.
pub fn Restock.after(self, time: Moment) -> Restock {
  require time < far_future
  claim result.every_seconds == @every_seconds and result.next_at > time
  claim result.next_at >= @next_at
    and (result.next_at - @next_at).micros() % (1_000_000 * @every_seconds) == 0
  claim result.next_at == @next_at or result.next_at - 1s * @every_seconds <= time

  if @next_at > time { return self }
  interval = 1s * @every_seconds
  Restock { ..self, next_at: @next_at + interval * ((time - @next_at) / interval + 1) }
}

pub fn first_time(restocks: Restocks) -> Moment? {
  claim every floor: Floor {
    if restocks.row(floor) is some(restock) { result is some(first) and first <= restock.next_at }
  }

  restocks.all().values().map(restock => restock.next_at).min()
}

pub fn is_due(restocks: Restocks, floor: Int, time: Moment) -> Bool {
  Floor.of(floor) is some(key) and restocks.get(key) is some(restock) and restock.next_at <= time
}

pub fn any_is_due(restocks: Restocks, time: Moment) -> Bool {
  first_time(restocks) is some(first) and first <= time
}

// The latest time whose restocks can be made now. Any later one has to wait for a turn.
pub fn horizon(state: State, now: Moment) -> Moment {
  claim result <= now
  claim every player: Text {
    if state.outings.row(player) is some(outing) { result <= outing.next_turn_at }
  }

  if schedule.next_turn(state) is some((_, at)) { min(at, now) } else { now }
}

// Makes every restock that's due and doesn't have to wait for a turn. Nothing moves between two
// turns, so only a floor's first can have anything to add, and any number of them cost the same.
pub fn make_due(edit state: State, now: Moment) {
  claim only_tops_up((old state).dungeon.treasures, state.dungeon.treasures, state.outings)

  // It leaves doors, monsters, packs, maps, parties and their dice alone.
  claim identical(state, State {
    ..old state,
    dungeon: Dungeon { ..old state.dungeon, treasures: state.dungeon.treasures },
    restocks: state.restocks,
    cue: state.cue,
  })

  claim every room: RoomId {
    if is_due((old state).restocks, floor_of(room), horizon(old state, now)) {
      not is_bare(state, room)
    }
  }

  until = horizon(state, now)
  state.dungeon.treasures = topped_up(state, until)
  move_on(edit state.restocks, until)
  schedule.cue_next(edit state)
}

// Every treasure is as it was. Each new one is alone in a hiding place, where no party is standing.
spec fn only_tops_up(before: Treasures, after: Treasures, outings: Outings) -> Bool {
  every id: Int {
    after.row(id) == before.row(id)
      or (before.row(id) is none
        and after.row(id)?.place is some(:lying_in(room))
        and before.row(room) is not none
        and is_deserted(outings, room)
        and every other: Int { other == id or not is_at(after, other, :lying_in(room)) })
  }
}

spec fn is_deserted(outings: Outings, room: RoomId) -> Bool {
  every player: Text {
    if outings.row(player) is some(outing) { outing.party.trek.here != room }
  }
}

// The room is a hiding place, with no treasure and no party in it.
spec fn is_bare(state: State, room: RoomId) -> Bool {
  state.dungeon.treasures.row(room) is not none
    and none_at(state.dungeon.treasures, :lying_in(room))
    and is_deserted(state.outings, room)
}

spec fn awaits_refill(state: State, room: RoomId, until: Moment) -> Bool {
  is_due(state.restocks, floor_of(room), until) and is_bare(state, room)
}

// Returns the dungeon's treasures, with one more in each room that awaits a refill.
fn topped_up(state: State, until: Moment) -> Treasures {
  claim every id: Int {
    result.row(id) == state.dungeon.treasures.row(id)
      or (state.dungeon.treasures.row(id) is none
        and result.row(id) is some(added)
        and added.place is :lying_in(room)
        and awaits_refill(state, room, until)
        and next_treasure(state, room) == (id, added))
  }

  claim every room: RoomId { result.row(room) == state.dungeon.treasures.row(room) }
  claim every room: RoomId {
    if none_at(result, :lying_in(room)) {
      none_at(state.dungeon.treasures, :lying_in(room)) and not awaits_refill(state, room, until)
    }
  }

  var treasures = copy state.dungeon.treasures
  rooms = rooms_to_refill(state, until)
  spec var ids = List<Int>()
  for done, room in rooms {
    invariant ids.size == done
      and every i in 0..done { is_at(treasures, ids[i], :lying_in(rooms[i])) }

    (id, found) = next_treasure(state, room)
    treasures.insert(id, found)
    spec ids += [id]
  }

  treasures
}

fn rooms_to_refill(state: State, until: Moment) -> List<RoomId> {
  claim every room in result { awaits_refill(state, room, until) }
  claim every room: RoomId {
    if awaits_refill(state, room, until) { result.has(room) }
  }

  var rooms = List<RoomId>()
  for floor in 1..deepest_floor + 1 {
    invariant every room: RoomId {
      if floor_of(room) < floor and awaits_refill(state, room, until) { rooms.has(room) }
    }

    if is_due(state.restocks, floor, until) { rooms += empty_hiding_places(state, floor) }
  }

  rooms
}

fn move_on(edit restocks: Restocks, until: Moment) {
  require until < far_future
  claim every floor: Floor {
    if (old restocks).row(floor) is some(earlier) and earlier.next_at <= until {
      restocks.row(floor) == earlier.after(until)
    } else {
      restocks.row(floor) == (old restocks).row(floor)
    }
  }

  for (floor, restock) in restocks.all().to_list() {
    if restock.next_at <= until { restocks.put(floor, restock.after(until)) }
  }
}

// Whether this is just what a restock that's due by `until` has to add, under this id.
pub fn is_refill(state: State, until: Moment, id: Int, added: Treasure) -> Bool {
  added.place is :lying_in(room)
    and is_due(state.restocks, floor_of(room), until)
    and is_empty_hiding_place(state, room)
    and next_treasure(state, room) == (id, added)
}

// A treasure that was dropped there counts, and so does a party that's standing there.
fn is_empty_hiding_place(state: State, room: RoomId) -> Bool {
  claim result == is_bare(state, room)

  state.dungeon.is_hiding_place(room)
    and state.dungeon.treasures.count_by(it => it.room, room) == 0
    and state.outings.count_by(it => it.room, room) == 0
}

pub fn empty_hiding_places(state: State, floor: Floor) -> List<RoomId> {
  claim every room in result { floor_of(room) == floor and is_bare(state, room) }
  claim every room: RoomId {
    if floor_of(room) == floor and is_bare(state, room) { result.has(room) }
  }

  // The first claim covers this, but the proof of the rule that a restock is made in full needs it,
  // to have one room to look at if the list isn't empty.
  claim result.first() is not some(room) or (floor_of(room) == floor and is_bare(state, room))

  var rooms = List<RoomId>()
  for room in 100 * floor..100 * (floor + 1) {
    if is_empty_hiding_place(state, room) { rooms.push(room) }
  }

  rooms
}

// What a restock would put in this hiding place, and its id.
pub fn next_treasure(state: State, room: RoomId) -> (Int, Treasure) {
  claim result.1.place == :lying_in(room)
  claim room == camp or RoomId.of(result.0) is none  // So it makes no new hiding place.

  id = treasure.next_id(state.dungeon.treasures, room)
  (id, layout.refill(state.dungeon.seed, room, id))
}
