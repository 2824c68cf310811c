// The dungeon that all players share: its open floors, and the marks that parties leave on them.
import server/store
import ./grid { camp, Floor, Passage, RoomId }
import ./layout { Room }

pub type Lock = locked | opened_by(Text)  // a player's name

pub data Dungeon {
  seed: Int = 0,
  floors: store.Table<Int, Moment> = store.Table(),  // when each was opened
  rooms: store.Table<Int, Room> = store.Table(),
  locks: store.Table<(Int, Int), Lock> = store.Table(),  // by passage
}

pub Dungeon is store.Tables

// Floors are opened in order, so this is also the deepest one that's open.
pub fn Dungeon.open_floors(self) -> Size { @floors.size() }

pub fn Dungeon.room(self, id: RoomId) -> Room {
  @rooms.get(id) else panic("the room is on an open floor")
}

pub fn Dungeon.pitch_camp(edit self, seed: Int) {
  @seed = seed
  @rooms.insert(camp, Room { name: "the camp", exits: [layout.landing(1)] })
}

pub fn Dungeon.open_floor(edit self, floor: Floor, now: Moment) {
  require floor == @open_floors() + 1

  laid_out = layout.lay_out(@seed, floor)
  @floors.insert(floor, now)
  for id, room in laid_out.rooms { @rooms.insert(id, room) }
  for door in laid_out.locked { @locks.insert(door, :locked) }
}
