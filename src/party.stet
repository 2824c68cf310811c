// A party that's out in the dungeon. Its members pool what's in their bags.
import ./chart { Chart, Sketch }
import ./grid { camp, floor_of, RoomId }
import ./heroes { Bag, Hero, Knack, Member }
import ./orders { Orders, Situation }
import ./trek { Trek }

pub data Party {
  expedition_id: Text,
  player_name: Text,
  members: List<Member>,
  orders: Orders,
  trek: Trek,
  rations: Size,
  lockpicks: Size,
  visited: List<RoomId> = [camp],  // on this expedition
  shunned: List<RoomId> = [],  // It has fled from these, and only goes back in to get home.
  is_homeward: Bool = false,  // Once it has turned back, it stays so, and leaves packs alone.
  spent_orders: List<Size> = [],  // the positions of those that it has left torches by
  depots: List<RoomId> = [],  // It has left torches in these, and takes nothing from their packs.

  // How many were open as it set out. The default is only for older data, whose parties didn't
  // record that.
  floors_at_start: Size = 1,
}

// How things stand as a party sets out, apart from what its player chose.
pub data Outset {
  levels: Map<Hero, Int>,  // of those who go
  chart: Chart,
  camp_sketch: Sketch,
  open_floors: Size,
}

pub fn Party.new(
  expedition_id: Str,
  player_name: Str,
  bags: [Bag],
  orders: Orders,
  take outset: Outset,
) -> Party {
  Outset { levels, chart, camp_sketch, open_floors } = take outset
  Party {
    expedition_id,
    player_name,
    members: bags.map(bag => Member(bag.adventurer, levels[bag.adventurer])),
    orders,
    trek: Trek.set_out(chart, camp_sketch, bags.sum(bag => bag.torches)),
    rations: bags.sum(bag => bag.rations),
    lockpicks: bags.sum(bag => bag.lockpicks),
    floors_at_start: open_floors,
  }
}

pub fn Party.health(self) -> Int { @members.sum(member => member.health) }

pub fn Party.is_beaten(self) -> Bool { not @members.any(member => member.is_standing()) }

// This rounds down, so it's only 100 if nobody is hurt.
pub fn Party.health_percent(self) -> Int {
  100 * @health() / @members.sum(member => member.full_health())
}

// The camp counts as part of floor 1, which a party needs no order to enter.
pub fn Party.deepest_floor(self) -> Int {
  max(floor_of(@visited.max() else panic("every party has been in the camp")), 1)
}

// Returns a member who has this knack and is fit to use it.
pub fn Party.expert(self, knack: Knack) -> Member? {
  @members.first_where(member => member.hero.knack == knack and member.is_standing())
}

pub fn Party.member(self, hero: Hero) -> edit Member {
  @members.first_where(member => member.hero == hero) else panic("they're in this party")
}

pub fn Party.fittest(self) -> Member {
  @members.max_by(member => member.health) else panic("a party has members")
}

// How many more supplies would fit in its bags. Treasure takes up none of that.
pub fn Party.free_space(self) -> Size {
  @members.sum(member => member.hero.bag) - @trek.torches - @rations - @lockpicks
}

// What this party's journal calls a party of that player's.
pub fn Party.name_for(self, player_name: Str) -> Text {
  if player_name == @player_name { "one of our parties" } else { "{player_name}'s party" }
}

pub fn Party.situation(self, loot: Int) -> Situation {
  Situation { health_percent: @health_percent(), loot, deepest_floor: @deepest_floor() }
}
