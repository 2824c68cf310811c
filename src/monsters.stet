// The monsters. Each keeps to its room, and keeps the wounds that any party gives it.
import ./grid { Floor }

// `health` and `damage` are on floor 1. The dead are found as `remains`.
pub table Kind | title: Str      | remains: Str              | health: Int | damage: Int {
  rat          | "a giant rat"   | "a dead rat"              | 10          | 3
  goblin       | "a goblin"      | "a dead goblin"           | 14          | 5
  skeleton     | "a skeleton"    | "scattered bones"         | 20          | 6
  spider       | "a cave spider" | "a curled-up spider"      | 24          | 8
  ghoul        | "a ghoul"       | "what's left of a ghoul"  | 30          | 10
  ogre         | "an ogre"       | "the bulk of a dead ogre" | 48          | 13
}

pub data Kill { player_name: Text, at: Moment }

pub data Monster { kind: Kind, floor: Floor, wounds: Size = 0, last_kill: Kill? = none }

// A day's party clears the way for the others that day, but not for the next day's.
const empty_lair_time = 20h

pub fn Monster.is_alive(self, now: Moment) -> Bool {
  @last_kill is not some(kill) or now - kill.at >= empty_lair_time
}

pub fn Monster.health(self) -> Int { @scaled(@kind.health) - @wounds }
pub fn Monster.max_damage(self) -> Int { @scaled(@kind.damage) }

// Monsters on floor 4 are twice as strong as on floor 1, and on floor 10 four times.
fn Monster.scaled(self, amount: Int) -> Int { amount * (@floor + 2) / 3 }

// Returns whether that killed it. The one that takes its place will be unhurt.
pub fn Monster.wound(edit self, damage: Size, player_name: Str, now: Moment) -> Bool {
  @wounds += damage
  if @health() > 0 { return false }
  @wounds = 0
  @last_kill = Kill { player_name, at: now }
  true
}
