// What a party picks up, and what it leaves behind.
import ./dungeon { Dungeon }
import ./party { Party }
import ./scene { Scene }
import ./treasure

// The gold that the party's treasures are worth.
pub fn carried_gold(party: Party, dungeon: Dungeon) -> Int {
  treasure.worth(treasure.carried_by(dungeon.treasures, party.expedition_id))
}

// Takes what's lying in the party's room.
pub fn gather(party: Party, edit dungeon: Dungeon, edit scene: Scene) {
  for (id, found) in treasure.lying_in(dungeon.treasures, party.trek.here) {
    treasure.move(edit dungeon.treasures, id, :carried_by(party.expedition_id))
    scene.tell("We take {found.name}, worth {found.gold} gold.")
  }
}

// Leaves all that a beaten party had, in the room where it fell.
pub fn abandon(party: Party, edit dungeon: Dungeon) {
  for (id, _) in treasure.carried_by(dungeon.treasures, party.expedition_id) {
    treasure.move(edit dungeon.treasures, id, :lying_in(party.trek.here))
  }
}
