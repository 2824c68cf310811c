// Lays out a floor from the dungeon's seed.
import random { Rng }
import ./grid { camp, deepest_floor, Floor, floor_of, Passage, passage, room_at, RoomId, side }
import ./monsters { Kind, Monster }
import ./scenery { Scenery }
import ./treasure { Treasure }

pub data Room {
  name: Text,
  detail: Text = "",
  exits: List<RoomId> = [],  // Stairs are listed even while the floor below is sealed.
}

pub data Layout {
  rooms: Map<RoomId, Room>,
  locked: List<Passage> = [],
  monsters: Map<RoomId, Monster> = Map(),
  treasures: Map<RoomId, Treasure> = Map(),
}

const materials: List<Text> = ["silver", "jade", "bronze", "pearl", "golden", "garnet", "crystal"]
const trinkets: List<Text> = ["chalice", "crown", "idol", "ring", "mask", "key", "comb", "bell"]

const percent_of_walls_breached = 20
const percent_of_doors_locked = 18
const percent_of_rooms_with_monsters = 28

// The stairs wind around the middle of the dungeon, so that a party that knows the way can go down
// a floor in three moves.
const stairwell: [(Int, Int); 8] = [(2, 2), (2, 3), (2, 4), (3, 4), (4, 4), (4, 3), (4, 2), (3, 2)]

// Step 0 is the foot of the stairs from above, and step 2 is the head of the stairs down.
fn stairwell_room(floor: Floor, step: Int) -> RoomId {
  (row, column) = stairwell[(2 * (floor - 1) + step) % stairwell.size]
  room_at(floor, row, column)
}

pub fn landing(floor: Floor) -> RoomId { stairwell_room(floor, 0) }

pub fn lay_out(seed: Int, floor: Floor) -> Layout {
  claim every room, hidden in result.treasures {
    floor_of(room) == floor and hidden.place == :lying_in(room)
  }

  claim every door in result.locked { floor_of(door.1) == floor }

  var rng = random.stream(seed, floor)
  var layout = Layout { rooms: name_rooms(edit rng, floor) }
  corridor =
    [0, 1].map(step => passage(stairwell_room(floor, step), stairwell_room(floor, step + 1)))
  for (a, b) in dig(edit rng, floor, corridor) {
    layout.rooms[a].exits.push(b)
    layout.rooms[b].exits.push(a)
    if not corridor.has((a, b)) and rng.below(100) < percent_of_doors_locked {
      layout.locked.push((a, b))
    }
  }

  above = if floor == 1 { camp } else { stairwell_room(floor - 1, 2) }
  layout.rooms[landing(floor)].exits.push(above)
  if floor < deepest_floor {
    layout.rooms[stairwell_room(floor, 2)].exits.push(landing(floor + 1))
  }

  stock(edit layout, edit rng, floor)
  layout
}

// The foot of the stairs is always safe, so every party can at least get in.
fn stock(edit layout: Layout, edit rng: Rng, floor: Floor) {
  proved require layout.treasures.is_empty()
  claim every room, hidden in layout.treasures {
    (old layout.rooms).has(room) and hidden.place == :lying_in(room)
  }

  for room in layout.rooms.keys() {
    if room == landing(floor) { continue }
    is_lair = rng.below(100) < percent_of_rooms_with_monsters
    if is_lair {
      layout.monsters[room] = Monster { kind: Kind.all[rng.below(Kind.all.size)], floor }
    }

    // Most treasure is in lairs and dead ends, and the toughest monsters have the best.
    is_dead_end = layout.rooms[room].exits.size == 1
    if rng.below(100) < (if is_lair or is_dead_end { 75 } else { 12 }) {
      layout.treasures[room] = draw_treasure(edit rng, floor, room, layout.monsters.get(room)?.kind)
    }
  }
}

fn draw_treasure(edit rng: Rng, floor: Floor, room: RoomId, guard: Kind?) -> Treasure {
  Treasure {
    name: "a {materials[rng.below(materials.size)]} {trinkets[rng.below(trinkets.size)]}",
    gold: floor * (rng.between(5, 25) + 2 * (guard?.health else 0)),
    place: :lying_in(room),
  }
}

// The treasure that a restock puts in this room, under this id.
pub fn refill(seed: Int, room: RoomId, id: Int) -> Treasure {
  claim result.place == :lying_in(room)

  // The seed's positive streams are for the floors and the turns.
  var rng = random.stream(seed, -id)
  floor: Floor = floor_of(room)
  draw_treasure(edit rng, floor, room, lay_out(seed, floor).monsters.get(room)?.kind)
}

fn name_rooms(edit rng: Rng, floor: Floor) -> Map<RoomId, Room> {
  claim every room, _ in result { floor_of(room) == floor }

  deck = scenery.deal(edit rng)
  var rooms = Map<RoomId, Room>()
  for row in 0..side {
    for column in 0..side {
      Scenery { name, detail } = deck[row * side + column]
      rooms[room_at(floor, row, column)] = Room { name, detail }
    }
  }

  rooms
}

// Returns a maze that joins every room, by Kruskal's algorithm, with some loops added. It includes
// the corridor.
fn dig(edit rng: Rng, floor: Floor, corridor: [Passage]) -> List<Passage> {
  claim every door in result { floor_of(door.1) == floor }

  var walls = List<Passage>(), regions = Map<RoomId, RoomId>()
  for row in 0..side {
    for column in 0..side {
      room = room_at(floor, row, column)
      regions[room] = room
      if row > 0 { walls.push(passage(room, room_at(floor, row - 1, column))) }
      if column > 0 { walls.push(passage(room, room_at(floor, row, column - 1))) }
    }
  }

  rng.shuffle(edit walls)
  walls.sort_by(wall => not corridor.has(wall))
  var dug = List<Passage>()
  for (a, b) in walls {
    (kept, merged) = (regions[a], regions[b])
    if kept == merged and rng.below(100) >= percent_of_walls_breached { continue }
    dug.push((a, b))
    for _, edit region in regions {
      if region == merged { region = kept }
    }
  }

  dug
}
