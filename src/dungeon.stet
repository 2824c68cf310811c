// The dungeon that all players share: its open floors, and the marks that parties leave on them.
import server/store
import ./chart { Sketch }
import ./grid { camp, Floor, passage, RoomId }
import ./layout { Room }
import ./loot { Pack }
import ./monsters { Monster }
import ./party { Party }
import ./treasure { Treasures }

pub type Lock = locked | opened_by(Text)  // a player's name

pub data Dungeon {
  seed: Int = 0,
  floors: store.Table<Int, Moment> = store.Table(),  // when each was opened
  rooms: store.Table<Int, Room> = store.Table(),
  locks: store.Table<(Int, Int), Lock> = store.Table(),  // by passage
  monsters: store.Table<Int, Monster> = store.Table(),   // by room
  packs: store.Table<Int, Pack> = store.Table(),         // by room
  treasures: Treasures = store.Table(),
}

pub Dungeon is store.Tables

// Floors are opened in order, so this is also the deepest one that's open.
pub fn Dungeon.open_floors(self) -> Size { @floors.size() }

// How many floors are open to this party, for a turn that's due at `time`. One that's played late
// can't use a floor that has been opened in the meantime. But the clock may have gone back, so it
// has no say over those that were open as the party set out.
pub fn Dungeon.floors_open_to(self, party: Party, time: Moment) -> Size {
  claim min(party.floors_at_start, @open_floors()) <= result <= @open_floors()
  claim every floor in party.floors_at_start + 1..result + 1 {
    @floors.row(floor) is not some(opened_at) or opened_at <= time
  }

  for floor in party.floors_at_start + 1..=@open_floors() {
    if @floors.get(floor) is some(opened_at) and opened_at > time { return floor - 1 }
  }

  @open_floors()
}

pub fn Dungeon.room(self, id: RoomId) -> Room {
  @rooms.get(id) else panic("the room is on an open floor")
}

pub fn Dungeon.pitch_camp(edit self, seed: Int) {
  @seed = seed
  @rooms.insert(camp, Room { name: "the camp", exits: [layout.landing(1)] })
}

pub fn Dungeon.open_floor(edit self, floor: Floor, now: Moment) {
  require floor == @open_floors() + 1

  laid_out = layout.lay_out(@seed, floor)
  @floors.insert(floor, now)
  for id, room in laid_out.rooms { @rooms.insert(id, room) }
  for door in laid_out.locked { @locks.insert(door, :locked) }
  for id, monster in laid_out.monsters { @monsters.insert(id, monster) }
  for id, hidden in laid_out.treasures { @treasures.insert(id, hidden) }
}

pub fn Dungeon.is_locked(self, from: RoomId, to: RoomId) -> Bool {
  @locks.get(passage(from, to)) is some(:locked)
}

pub fn Dungeon.adjoins(self, from: RoomId, to: RoomId) -> Bool {
  @rooms.get(from) is some(room) and room.exits.has(to)
}

pub fn Dungeon.is_passable(self, from: RoomId, to: RoomId) -> Bool {
  from != to and @adjoins(from, to) and not @is_locked(from, to)
}

// Returns the player whose party opened this door, if it was ever locked.
pub fn Dungeon.opener(self, from: RoomId, to: RoomId) -> Text? {
  :opened_by(player) = try @locks.get(passage(from, to)) else return none
  player
}

pub fn Dungeon.unlock(edit self, from: RoomId, to: RoomId, player_name: Str) {
  require @is_locked(from, to)

  @locks.put(passage(from, to), :opened_by(player_name))
}

pub fn Dungeon.live_monster(self, room: RoomId, now: Moment) -> Monster? {
  monster = try @monsters.get(room)
  if monster.is_alive(now) { monster } else { none }
}

// Whether the room had a treasure when its floor opened. That treasure has the room's number as its
// id, wherever it is now.
pub fn Dungeon.is_hiding_place(self, room: RoomId) -> Bool { @treasures.has(room) }

// What a party sees of a room.
pub fn Dungeon.sketch(self, id: RoomId) -> Sketch {
  room = @room(id)
  Sketch {
    name: room.name,
    open: room.exits.filter(exit => not @is_locked(id, exit)),
    locked: room.exits.filter(exit => @is_locked(id, exit)),
    has_loot: @packs.has(id) or @treasures.count_by(it => it.room, id) > 0,
    is_hiding_place: @is_hiding_place(id),
  }
}
