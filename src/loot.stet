// What a party picks up, and what it leaves behind.
import ./dungeon { Dungeon }
import ./grid { RoomId }
import ./party { Party }
import ./scene { by_order, Scene }
import ./treasure { none_at, only_moves }

// The supplies that have been dropped in one room, and whose party dropped the last of them.
pub data Pack { player_name: Text, torches: Size, rations: Size, lockpicks: Size }

pub fn Pack.size(self) -> Int { @torches + @rations + @lockpicks }

// Whether a room still has every torch, ration and lockpick that it had.
pub fn is_intact(was: Pack?, now: Pack?) -> Bool {
  earlier = was else return true
  now is some(later)
    and later.torches >= earlier.torches
    and later.rations >= earlier.rations
    and later.lockpicks >= earlier.lockpicks
}

// No pack has gone, or had anything taken from it.
pub spec fn packs_only_grow(before: Dungeon, after: Dungeon) -> Bool {
  every room: Int {
    after.packs.row(room) == before.packs.row(room)
      or ((after.packs.row(room)?.size() else 0) > (before.packs.row(room)?.size() else 0)
        and is_intact(before.packs.row(room), after.packs.row(room)))
  }
}

// The gold that the party's treasures are worth.
pub fn carried_gold(party: Party, dungeon: Dungeon) -> Int {
  treasure.worth(treasure.carried_by(dungeon.treasures, party.expedition_id))
}

// Takes every treasure in the party's room, and as much of a pack as fits in its bags, unless it
// has turned back or has left torches there.
pub fn gather(edit party: Party, edit dungeon: Dungeon, edit scene: Scene) {
  claim only_moves(
    old dungeon.treasures,
    dungeon.treasures,
    :lying_in(party.trek.here),
    :carried_by(party.expedition_id),
  )
  claim none_at(dungeon.treasures, :lying_in(party.trek.here))
  claim every room: Int {
    room == party.trek.here or dungeon.packs.row(room) == (old dungeon).packs.row(room)
  }

  claim if party.is_homeward or party.depots.has(party.trek.here) {
    identical(dungeon.packs, old dungeon.packs)
  }

  claim party.trek.here == old party.trek.here

  room = party.trek.here
  if not party.is_homeward
      and not party.depots.has(room)
      and dungeon.packs.get(room) is some(pack) {
    left = unpack(edit party, pack, edit scene)
    if left.size() == 0 { dungeon.packs.remove(room) } else { dungeon.packs.put(room, left) }
  }

  for (id, found) in treasure.lying_in(dungeon.treasures, room) {
    treasure.move(edit dungeon.treasures, id, :carried_by(party.expedition_id))
    scene.tell("We take {found.name}, worth {found.gold} gold.")
  }
}

// Returns what didn't fit. Torches are taken first.
fn unpack(edit party: Party, pack: Pack, edit scene: Scene) -> Pack {
  claim party.trek.torches + result.torches == old party.trek.torches + pack.torches
  claim party.rations + result.rations == old party.rations + pack.rations
  claim party.lockpicks + result.lockpicks == old party.lockpicks + pack.lockpicks

  space = party.free_space()
  torches = min(pack.torches, space)
  rations = min(pack.rations, space - torches)
  lockpicks = min(pack.lockpicks, space - torches - rations)
  party.trek.gain_torches(torches)
  party.rations += rations
  party.lockpicks += lockpicks

  taken = Pack { player_name: pack.player_name, torches, rations, lockpicks }
  owner = party.name_for(pack.player_name)
  scene.tell(
    if taken.size() == 0 {
      "We have no room for the pack that {owner} dropped here."
    } else {
      "We take {contents(taken)} from a pack that {owner} dropped."
    }
  )

  Pack {
    ..pack,
    torches: pack.torches - torches,
    rations: pack.rations - rations,
    lockpicks: pack.lockpicks - lockpicks,
  }
}

// Carries out the order in this position, in the party's own room.
pub fn leave_torches(edit party: Party, edit dungeon: Dungeon, edit scene: Scene, order: Size) {
  claim party.orders[order].torches is some(asked)
    and (party.trek.torches == old party.trek.torches - asked
      or (party.trek.torches > old party.trek.torches - asked
        and party.trek.has_none_to_leave(party.shunned)))
  claim if party.trek.knows_a_way_around(party.shunned) { party.trek.can_go_around(party.shunned) }
  claim (dungeon.packs.row(party.trek.here)?.torches else 0) + party.trek.torches
    == ((old dungeon).packs.row(party.trek.here)?.torches else 0) + old party.trek.torches
  claim packs_only_grow(old dungeon, dungeon)

  wanted = party.orders[order].torches else panic("an order to leave torches says how many")
  torches = party.trek.put_down_torches(wanted, party.shunned)
  pack = Pack { player_name: party.player_name, torches, rations: 0, lockpicks: 0 }
  leave_pack(edit dungeon, party.trek.here, pack)
  party.spent_orders.push(order)
  party.depots.push_unique(party.trek.here)
  scene.tell("We leave {contents(pack)} here for a later party{by_order(order)}.")
}

// A party that runs from a fight drops half of what it can spare, and its cheapest treasure.
pub fn drop_in_flight(edit party: Party, edit dungeon: Dungeon, edit scene: Scene, room: RoomId) {
  claim only_moves(
    old dungeon.treasures,
    dungeon.treasures,
    :carried_by(party.expedition_id),
    :lying_in(room),
  )
  claim packs_only_grow(old dungeon, dungeon)

  pack = Pack {
    player_name: party.player_name,
    torches: party.trek.shed_torches(),
    rations: party.rations / 2,
    lockpicks: party.lockpicks / 2,
  }

  party.rations -= pack.rations
  party.lockpicks -= pack.lockpicks
  leave_pack(edit dungeon, room, pack)
  if pack.size() > 0 { scene.tell("We drop a pack, with {contents(pack)}.") }

  carried = treasure.carried_by(dungeon.treasures, party.expedition_id)
  if carried.min_by(((_, found)) => found.gold) is some((id, cheapest)) {
    treasure.move(edit dungeon.treasures, id, :lying_in(room))
    scene.tell("We lose {cheapest.name} in the scramble.")
  }
}

// Leaves all that a beaten party had, in the room where it fell. The party takes no more turns.
pub fn abandon(party: Party, edit dungeon: Dungeon) {
  claim only_moves(
    old dungeon.treasures,
    dungeon.treasures,
    :carried_by(party.expedition_id),
    :lying_in(party.trek.here),
  )
  claim none_at(dungeon.treasures, :carried_by(party.expedition_id))
  claim packs_only_grow(old dungeon, dungeon)

  Party { player_name, trek, rations, lockpicks, .. } = party
  leave_pack(edit dungeon, trek.here, Pack {
    player_name,
    torches: trek.torches,
    rations,
    lockpicks,
  })

  for (id, _) in treasure.carried_by(dungeon.treasures, party.expedition_id) {
    treasure.move(edit dungeon.treasures, id, :lying_in(trek.here))
  }
}

fn leave_pack(edit dungeon: Dungeon, room: RoomId, take pack: Pack) {
  if pack.size() == 0 { return }
  if dungeon.packs.get(room) is some(earlier) {
    pack.torches += earlier.torches
    pack.rations += earlier.rations
    pack.lockpicks += earlier.lockpicks
  }

  dungeon.packs.put(room, pack)
}

fn contents(pack: Pack) -> Text {
  var items = List<Text>()
  if pack.torches > 0 { items.push(pack.torches.with_noun("torch", "torches")) }
  if pack.rations > 0 { items.push(pack.rations.with_noun("ration", "rations")) }
  if pack.lockpicks > 0 {
    items.push(pack.lockpicks.with_noun("lockpick", "lockpicks"))
  }

  last = items.pop() else panic("the pack isn't empty")
  if items.is_empty() { last } else { "{items.join(", ")} and {last}" }
}
