// Where rooms are. Each floor is a square of rooms, and a room's number spells out its floor, row
// and column, so 325 is on floor 3, in row 2 and column 5.

// The best-stocked party can only just reach this floor and get home.
pub const deepest_floor = 10

pub const side = 7

pub type Floor = Int where 1 <= it <= deepest_floor
pub type RoomId = Int where 0 <= it < 100 * (deepest_floor + 1)

// Home, where every party starts. It's above floor 1.
pub const camp: RoomId = 0

pub fn room_at(floor: Floor, row: Int, column: Int) -> RoomId {
  require 0 <= row < side and 0 <= column < side

  100 * floor + 10 * row + column
}

pub fn floor_of(room: RoomId) -> Int { room / 100 }

pub fn is_room_on_a_floor(number: Int) -> Bool {
  1 <= number / 100 <= deepest_floor and number / 10 % 10 < side and number % 10 < side
}

// The same for both directions, so it can be a key.
pub type Passage = (RoomId, RoomId)

pub fn passage(from: RoomId, to: RoomId) -> Passage { (min(from, to), max(from, to)) }

expect room_at(3, 2, 5) == 325 and floor_of(325) == 3 and floor_of(camp) == 0
