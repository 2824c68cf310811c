// Refills the hiding places of the floors that the warden has scheduled. Restocks take their place
// in time among the parties' turns, and go first in a tie.
import server/store
import ./grid { deepest_floor, Floor, floor_of, RoomId }
import ./layout
import ./schedule
import ./state { State }
import ./treasure { Treasure }

pub type Interval = Int where 1 <= it <= 2_592_000

// A floor's schedule. `next_at` is the time of the first restock that hasn't been made.
pub data Restock { every_seconds: Interval, next_at: Moment }

pub type Restocks = store.Table<Floor, Restock>

// The same schedule, with only the restocks that are later than `time`.
pub fn Restock.after(self, time: Moment) -> Restock {
  if @next_at > time { return self }
  interval = 1s * @every_seconds
  Restock { ..self, next_at: @next_at + interval * ((time - @next_at) / interval + 1) }
}

pub fn first_time(restocks: Restocks) -> Moment? {
  restocks.all().values().map(restock => restock.next_at).min()
}

pub fn is_due(restocks: Restocks, floor: Int, time: Moment) -> Bool {
  Floor.of(floor) is some(key) and restocks.get(key) is some(restock) and restock.next_at <= time
}

pub fn any_is_due(restocks: Restocks, time: Moment) -> Bool {
  first_time(restocks) is some(first) and first <= time
}

// The latest time whose restocks can be made now. Any later one has to wait for a turn.
pub fn horizon(state: State, now: Moment) -> Moment {
  if schedule.next_turn(state) is some((_, at)) { min(at, now) } else { now }
}

// Makes every restock that's due and doesn't have to wait for a turn. Nothing moves between two
// turns, so only a floor's first can have anything to add, and any number of them cost the same.
pub fn make_due(edit state: State, now: Moment) {
  until = horizon(state, now)
  floors = state.restocks.all().keys().filter(floor => is_due(state.restocks, floor, until))
  rooms = floors.flat_map(floor => empty_hiding_places(state, floor))
  for (id, found) in rooms.map(room => next_treasure(state, room)) {
    state.dungeon.treasures.insert(id, found)
  }

  for floor in floors {
    _ = state.restocks.update(floor, restock => { restock = restock.after(until) })
  }

  schedule.cue_next(edit state)
}

// A treasure that was dropped there counts, and so does a party that's standing there.
pub fn is_empty_hiding_place(state: State, room: RoomId) -> Bool {
  state.dungeon.is_hiding_place(room)
    and state.dungeon.treasures.count_by(it => it.room, room) == 0
    and state.outings.count_by(it => it.room, room) == 0
}

pub fn empty_hiding_places(state: State, floor: Floor) -> List<RoomId> {
  var rooms = List<RoomId>()
  for room in 100 * floor..100 * (floor + 1) {
    if is_empty_hiding_place(state, room) { rooms.push(room) }
  }

  rooms
}

// What a restock would put in this hiding place, and its id.
pub fn next_treasure(state: State, room: RoomId) -> (Int, Treasure) {
  id = treasure.next_id(state.dungeon.treasures, room)
  (id, layout.refill(state.dungeon.seed, room, id))
}
