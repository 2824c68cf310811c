// The adventurers, and the bags that they carry. Each player has their own company of these eight.
import json { Json }

pub type Knack = locks | stealth | healing | brawn

// `health` and `might` are at level 1. `bag` is how many things they can carry.
pub table Hero | title: Str | calling: Str   | health: Int | might: Int | bag: Int | knack: Knack? {
  brakka       | "Brakka"   | "shieldmaiden" | 22          | 4          | 14       | none
  osric        | "Osric"    | "duelist"      | 14          | 6          | 12       | none
  isolde       | "Isolde"   | "hedge witch"  | 9           | 8          | 10       | none
  gorm         | "Gorm"     | "quarryman"    | 18          | 3          | 18       | :brawn
  wren         | "Wren"     | "locksmith"    | 10          | 3          | 14       | :locks
  pike         | "Pike"     | "poacher"      | 12          | 4          | 14       | :stealth
  maud         | "Maud"     | "herbalist"    | 12          | 2          | 16       | :healing
  tam          | "Tam"      | "porter"       | 14          | 2          | 24       | none
}

pub const party_size = 4

// No bag holds anywhere near this many.
pub type Count = Int where 0 <= it <= 1_000

pub data Bag is Json {
  adventurer: Hero,
  torches: Count = 0,
  rations: Count = 0,
  lockpicks: Count = 0,
}

pub type PackingFault = not_four | picked_twice | overfull | too_few_torches

// Returns why a party can't set out with these bags, or none if it can.
pub fn packing_fault(bags: [Bag]) -> PackingFault? {
  if bags.size != party_size { return :not_four }
  if Set.of(bags.map(bag => bag.adventurer)).size < party_size { return :picked_twice }
  if bags.any(bag => bag.torches + bag.rations + bag.lockpicks > bag.adventurer.bag) {
    return :overfull
  }

  if bags.sum(bag => bag.torches) < 2 { return :too_few_torches }
  none
}

// An adventurer who's in a party. One whose health is 0 is down, and the others carry them.
pub data Member { hero: Hero, level: Int, health: Size }

pub fn Member.new(hero: Hero, level: Int) -> Member {
  var member = Member { hero, level, health: 0 }
  member.health = member.full_health()
  member
}

pub fn Member.full_health(self) -> Int { @hero.health + 3 * (@level - 1) }
pub fn Member.might(self) -> Int { @hero.might + @level - 1 }
pub fn Member.is_standing(self) -> Bool { @health > 0 }
pub fn Member.hurt(edit self, damage: Size) { @health = max(@health - damage, 0) }
pub fn Member.heal(edit self, amount: Size) { @health = min(@health + amount, @full_health()) }
