// Treasures. Each is one row with one place, so moving it can't copy it or lose it.
import json { Json }
import server/store
import ./grid { RoomId }
import ./heroes { Hero }

pub type Place =
  | lying_in(RoomId)
  | carried_by(expedition_id: Text)
  | kept_by(player: Text, hero: Hero, expedition_id: Text)

pub data Treasure { name: Text, gold: Size, place: Place }

pub data TreasureIndexes {
  room: store.Index<Int>,
  expedition: store.Index<Text>,
  keeper: store.Index<(Text, Text)>,
  origin: store.Index<Int>,  // the room that it started in
}

pub TreasureIndexes is store.Indexes<Int, Treasure> {
  fn add_keys(edit self, id: Int, treasure: Treasure) {
    @origin.add(id % id_step)
    match treasure.place {
      :lying_in(room) => @room.add(room)
      :carried_by(expedition_id) => @expedition.add(expedition_id)
      :kept_by(player, hero, expedition_id) => {
        @expedition.add(expedition_id)
        @keeper.add((player, hero.name))
      }
    }
  }
}

// A room's first treasure has the room's number as its id, and each later one's is this much more
// than the last. It's above every room's number, so no two rooms share an id.
const id_step = 10_000

pub type Treasures = store.Table<Int, Treasure, store.InMemory, TreasureIndexes>

// The id for this hiding place's next treasure.
pub fn next_id(treasures: Treasures, room: RoomId) -> Int {
  claim result % id_step == room and (room == 0 or result > id_step)

  latest = treasures.all_with_key(it => it.origin, room).reversed().limit(1).keys().first()
  (latest else panic("a hiding place has had a treasure")) + id_step
}

pub spec fn is_at(treasures: Treasures, id: Int, place: Place) -> Bool {
  treasures.row(id) is some(treasure) and treasure.place == place
}

pub spec fn none_at(treasures: Treasures, place: Place) -> Bool {
  every id: Int { not is_at(treasures, id, place) }
}

// Every treasure is as it was, apart from any that went from one of these places to the other.
pub spec fn only_moves(before: Treasures, after: Treasures, from: Place, to: Place) -> Bool {
  every id: Int {
    after.row(id) == before.row(id) or (is_at(before, id, from) and is_at(after, id, to))
  }
}

// Every treasure is still there, with the same name and worth.
pub spec fn none_is_altered(before: Treasures, after: Treasures) -> Bool {
  every id: Int {
    if before.row(id) is some(earlier) {
      after.row(id) is some(later) and later.name == earlier.name and later.gold == earlier.gold
    }
  }
}

pub fn lying_in(treasures: Treasures, room: RoomId) -> List<(Int, Treasure)> {
  claim every (id, _) in result { is_at(treasures, id, :lying_in(room)) }
  claim if none_at(treasures, :lying_in(room)) { result.is_empty() }
  claim every id: Int {
    if is_at(treasures, id, :lying_in(room)) { result.any(found => found.0 == id) }
  }

  treasures.all_with_key(it => it.room, room).to_list()
}

// An expedition's loot, whether or not it's been divided.
pub fn won_by(treasures: Treasures, expedition_id: Str) -> List<(Int, Treasure)> {
  treasures.all_with_key(it => it.expedition, expedition_id).to_list()
}

pub fn carried_by(treasures: Treasures, expedition_id: Str) -> List<(Int, Treasure)> {
  claim every (id, _) in result { is_at(treasures, id, :carried_by(expedition_id)) }
  claim every id: Int {
    if is_at(treasures, id, :carried_by(expedition_id)) { result.any(found => found.0 == id) }
  }

  won_by(treasures, expedition_id).filter(((_, treasure)) => treasure.place is :carried_by(_))
}

pub fn kept_by(treasures: Treasures, player: Str, hero: Hero) -> List<(Int, Treasure)> {
  treasures.all_with_key(it => it.keeper, (player, hero.name)).to_list()
}

pub fn worth(found: [(Int, Treasure)]) -> Int { found.sum(((_, treasure)) => treasure.gold) }

pub fn move(edit treasures: Treasures, id: Int, to: Place) {
  if not treasures.update(id, treasure => { treasure.place = to }) {
    panic("no treasure is ever removed")
  }
}

// What a player is shown.
pub data TreasureView is Json { id: Int, name: Text, gold: Int, kept_by: Hero? }

pub fn views(found: [(Int, Treasure)]) -> List<TreasureView> {
  found.map(((id, treasure)) => {
    keeper: Hero? = if treasure.place is :kept_by(_, hero, _) { hero } else { none }
    TreasureView { id, name: treasure.name, gold: treasure.gold, kept_by: keeper }
  })
}
