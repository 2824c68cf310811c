// The stored data, and the rules that every change to it has to follow.
import server/saved_state { Tx }
import server/store
import ./chart { Chart }
import ./dungeon { Dungeon }
import ./expeditions { Expedition, Outing }
import ./fair_play { has_reached, learns_only_next_door, leaves_fairly }
import ./grid { camp, Floor, floor_of, RoomId }
import ./layout
import ./loot
import ./restock { Restocks }
import ./schedule { CueIndexes, Entry, Outings }
import ./treasure { Place, Treasure }
import ./warden { Wardens }

pub const warden_role = 1

// Apart from the cue's, a key that's a text, or begins with one, begins with a player's id.
pub data State {
  dungeon: Dungeon = Dungeon {},
  expeditions: store.Table<(Text, Text), Expedition> = store.Table(),
  outings: Outings = store.Table(),
  // One row at most, for the turn or the restock that's next.
  cue: store.Table<Text, Moment, store.InMemory, CueIndexes> = store.Table(),
  turns_played: Int = 0,
  journals: store.Table<(Text, Text, Int), Entry> = store.Table(),  // by turn
  charts: store.Table<Text, Chart> = store.Table(),  // as the player's last party left it
  wardens: Wardens = Wardens(),
  restocks: Restocks = store.Table(),
}

pub State is store.Tables

pub const database = saved_state.Database<State>.new()

// Makes a new dungeon, whose first floor is open.
pub fn State.found(edit self, seed: Int, now: Moment) {
  @dungeon.pitch_camp(seed)
  @dungeon.open_floor(1, now)
}

// All that the player's parties have mapped, including one that's out now.
pub fn State.chart_of(self, player: Str) -> Chart {
  if @outings.get(player) is some(outing) { return outing.party.trek.chart }
  @charts.get(player) else Chart()
}

fn State.is_out(self, player: Str, expedition_id: Str) -> Bool {
  @outings.get(player) is some(outing) and outing.party.expedition_id == expedition_id
}

pub State is saved_state.Stored {
  keeps_members = true

  fn rules(before: State, after: State, edit tx: Tx) {
    // A new table won't compile until it's listed here.
    State {
      dungeon,
      expeditions,
      outings,
      cue: _,
      turns_played: _,
      journals,
      charts,
      wardens: _,
      restocks,
    } = after

    // ## Floors and doors

    seed_stays = dungeon.seed == before.dungeon.seed or before.dungeon.open_floors() == 0
    kept_seed_stays = tx.keeps_rule("the seed never changes", seed_stays)
    proved require kept_seed_stays

    opened_by_warden = dungeon.floors.all_changes(before.dungeon.floors, (floor, was, _) => {
      was is none and (floor == 1 or tx.role >= warden_role)
    })

    kept_opened_by_warden =
      tx.keeps_rule("only the warden opens a deeper floor, and it stays open", opened_by_warden)
    proved require kept_opened_by_warden

    floors_are_counted = outings.all_changes(before.outings, (_, was, now) => {
      now is not some(later)
        or later.party.floors_at_start == (was?.party.floors_at_start else dungeon.open_floors())
    })

    kept_floors_are_counted =
      tx.keeps_rule("a party keeps the floors that were open as it set out", floors_are_counted)
    proved require kept_floors_are_counted

    doors_stay_open = dungeon.locks.all_old_rows(before.dungeon.locks, lock => lock is :locked)
    kept_doors_stay_open = tx.keeps_rule("a door that's been opened stays open", doors_stay_open)
    proved require kept_doors_stay_open

    no_new_locks = dungeon.locks.all_changes(before.dungeon.locks, ((_, room), was, _) => {
      was is not none
        or (RoomId.of(room) is some(id) and not before.dungeon.floors.has(floor_of(id)))
    })

    kept_no_new_locks = tx.keeps_rule("an open floor gains no lock", no_new_locks)
    proved require kept_no_new_locks

    // ## Expeditions and journals

    sent_by_player = outings.all_changes(
      before.outings,
      (player, was, _) => was is not none or player == tx.user_id,
    )
      and expeditions.all_changes(
        before.expeditions,
        ((player, _), was, _) => was is not none or player == tx.user_id,
      )
    kept_sent_by_player = tx.keeps_rule("only its player sends a party down", sent_by_player)
    proved require kept_sent_by_player

    records_are_true = expeditions.all_changes(before.expeditions, ((player, id), was, now) => {
      match (was, now) {
        (none, some(added)) => added.status is :exploring and after.is_out(player, id)
        (some(earlier), some(later)) =>
          later.bags == earlier.bags and before.is_out(player, id) and not outings.has(player)
        (_, none) => false
      }
    })

    records_are_closed = outings.all_changes(before.outings, (player, was, now) => {
      was is not some(earlier)
        or now is not none
        or expeditions.get((player, earlier.party.expedition_id))?.status is not some(:exploring)
    })

    kept_records = tx.keeps_rule(
      "an expedition's record only changes as its party comes back",
      records_are_true and records_are_closed,
    )
    proved require kept_records

    journals_stand = journals.all_old_rows(before.journals, _ => false)
    kept_journals_stand = tx.keeps_rule("a journal is only added to", journals_stand)
    proved require kept_journals_stand

    // ## The order of turns

    due = schedule.next_turn(before)
    in_turn = outings.all_changes(before.outings, (player, was, _) => {
      was is none or (due is some((next, at)) and next == player and at <= tx.now)
    })

    kept_in_turn = tx.keeps_rule(
      "a party only acts when its turn is due, and all earlier turns are over",
      in_turn,
    )
    proved require kept_in_turn

    at_pace = outings.all_changes(before.outings, (_, was, now) => match (was, now) {
      (none, some(first)) => first.next_turn_at == tx.now + first.turn_length
      (some(earlier), some(later)) => later.turn_length == earlier.turn_length
        and later.next_turn_at == earlier.next_turn_at + earlier.turn_length
      (_, none) => true
    })

    kept_at_pace = tx.keeps_rule("a party's turns are a full turn apart", at_pace)
    proved require kept_at_pace

    // A proof starts from any rows, so it shows that a right cue stays right. `main.prepare_game`
    // sets it at each start.
    is_cued = schedule.is_cued(after)
    tx.guard_rule("the next turn is cued", is_cued)
    kept_stays_cued =
      tx.keeps_rule("the next turn stays cued", is_cued or not schedule.is_cued(before))
    proved require kept_stays_cued

    // ## Restocks

    restocks_go_first = outings.all_changes(before.outings, (_, was, _) => {
      was is not some(earlier) or not restock.any_is_due(before.restocks, earlier.next_turn_at)
    })

    kept_restocks_go_first =
      tx.keeps_rule("a turn waits for each restock that isn't later", restocks_go_first)
    proved require kept_restocks_go_first

    restocks_are_made = restocks.all_changes(before.restocks, (floor, was, now) => {
      if was is some(earlier) and earlier.next_at <= tx.now {
        until = restock.horizon(before, tx.now)
        now == earlier.after(until) and restock.empty_hiding_places(after, floor).is_empty()
      } else {
        true
      }
    })

    kept_restocks_are_made =
      tx.keeps_rule("a restock that's due is made in full, and never cancelled", restocks_are_made)
    proved require kept_restocks_are_made

    set_by_warden = restocks.all_changes(before.restocks, (floor, was, now) => {
      (was is some(earlier) and earlier.next_at <= tx.now)
        or (tx.role >= warden_role
          and dungeon.floors.has(floor)
          and (now is not some(later) or later.next_at > tx.now))
    })

    kept_set_by_warden = tx.keeps_rule(
      "only the warden schedules an open floor's restocks, and only ahead",
      set_by_warden,
    )
    proved require kept_set_by_warden

    // ## Treasure

    none_is_lost = dungeon.treasures.all_changes(before.dungeon.treasures, (_, was, now) => {
      was is not some(earlier)
        or (now is some(later) and later.name == earlier.name and later.gold == earlier.gold)
    })

    kept_none_is_lost = tx.keeps_rule("no treasure is lost or altered", none_is_lost)
    proved require kept_none_is_lost

    none_is_copied = dungeon.treasures.all_changes(before.dungeon.treasures, (id, was, now) => {
      was is not none
        or now is not some(added)
        or is_newly_laid_out(before.dungeon, dungeon, id, added)
        or restock.is_refill(before, restock.horizon(before, tx.now), id, added)
    })

    kept_none_is_copied =
      tx.keeps_rule("a treasure only appears as its floor is opened or restocked", none_is_copied)
    proved require kept_none_is_copied

    moves_fairly = dungeon.treasures.all_changes(before.dungeon.treasures, (_, was, now) => {
      was is not some(earlier)
        or now is not some(later)
        or is_moved_in_turn(before, after, earlier.place, later.place)
        or is_given_out(before, tx.user_id, earlier.place, later.place)
    })

    kept_moves_fairly = tx.keeps_rule(
      "a treasure is only moved by a party that's there, or its player at home",
      moves_fairly,
    )
    proved require kept_moves_fairly

    none_is_missed = outings.all_changes(before.outings, (_, was, now) => {
      was is not some(earlier)
        or now is not some(later)
        or not has_reached(earlier.party, later.party, dungeon, earlier.next_turn_at)
        or treasure.lying_in(dungeon.treasures, later.party.trek.here).is_empty()
    })

    kept_none_is_missed =
      tx.keeps_rule("a party takes the treasure that it reaches", none_is_missed)
    proved require kept_none_is_missed

    // ## Packs

    packs_stay = dungeon.packs.all_changes(before.dungeon.packs, (room, was, now) => {
      (now?.size() else 0) > (was?.size() else 0) or visitor(before, after, room) is not none
    })

    kept_packs_stay =
      tx.keeps_rule("a pack stays until a party that's there picks it up", packs_stay)
    proved require kept_packs_stay

    torches_add_up = outings.all_changes(before.outings, (_, was, now) => {
      was is not some(earlier)
        or now is not some(later)
        or leaves_fairly(earlier.party, later.party, before.dungeon, dungeon)
    })

    kept_torches_add_up =
      tx.keeps_rule("a pack gains just the torches that a party leaves", torches_add_up)
    proved require kept_torches_add_up

    none_is_taken_back = dungeon.packs.all_changes(before.dungeon.packs, (room, was, now) => {
      loot.is_intact(was, now)
        or (mover(before) is some((_, outing))
          and not outing.party.depots.any(depot => depot == room))
    })

    kept_none_is_taken_back =
      tx.keeps_rule("a party takes nothing from a pack that it left torches in", none_is_taken_back)
    proved require kept_none_is_taken_back

    none_is_taken_home = dungeon.packs.all_changes(before.dungeon.packs, (_, was, now) => {
      loot.is_intact(was, now) or is_mover_outward_bound(before, after)
    })

    kept_none_is_taken_home =
      tx.keeps_rule("a party that has turned back takes nothing from a pack", none_is_taken_home)
    proved require kept_none_is_taken_home

    // ## Maps

    maps_are_earned = outings.all_changes(before.outings, (player, _, now) => {
      now is not some(outing) or is_earned(before, player, outing.party.trek.chart)
    })
      and charts.all_changes(
        before.charts,
        (player, _, now) => now is not some(chart) or is_earned(before, player, chart),
      )

    kept_maps_are_earned =
      tx.keeps_rule("a map only gains a room that its party has come to", maps_are_earned)
    proved require kept_maps_are_earned

    maps_stay = outings.all_changes(
      before.outings,
      (player, _, _) => keeps_map(before, after, player),
    ) and charts.all_changes(before.charts, (player, _, _) => keeps_map(before, after, player))
    kept_maps_stay = tx.keeps_rule("a map never loses a room", maps_stay)
    proved require kept_maps_stay
  }
}

// ## Treasure

// Whether this change opens a floor on which the seed puts just this treasure, under this id.
fn is_newly_laid_out(before: Dungeon, after: Dungeon, id: Int, added: Treasure) -> Bool {
  room = RoomId.of(id) else return false
  floor = Floor.of(floor_of(room)) else return false
  not before.floors.has(floor)
    and after.floors.has(floor)
    and added.place == :lying_in(room)
    and layout.lay_out(after.seed, floor).treasures.get(room) == some(added)
}

// Whether this user gave their own party's loot to one of those who brought it home.
fn is_given_out(before: State, user: Str, from: Place, to: Place) -> Bool {
  from is :carried_by(id)
    and to is :kept_by(player, hero, won_on)
    and player == user
    and won_on == id
    and before.expeditions.get((player, id)) is some(expedition)
    and expedition.status is :home
    and expedition.bags.any(bag => bag.adventurer == hero)
}

// Whether the party whose turn it is picked a treasure up, or dropped its own in the next room.
pub fn is_moved_in_turn(before: State, after: State, from: Place, to: Place) -> Bool {
  match (from, to) {
    (:lying_in(room), :carried_by(id)) => visitor(before, after, room) == some(id)
    (:carried_by(id), :lying_in(room)) => {
      mover(before) is some((_, outing))
        and outing.party.expedition_id == id
        and before.dungeon.room(outing.party.trek.here).exits.has(room)
    }
    else => false
  }
}

// ## The party whose turn it is

// The outing whose turn is next, and its player.
fn mover(state: State) -> (Text, Outing)? {
  (player, _) = try schedule.next_turn(state)
  (player, try state.outings.get(player))
}

// The id of the expedition that has this change's turn, if it reaches what's in this room.
fn visitor(before: State, after: State, room: Int) -> Text? {
  (player, earlier) = try mover(before)
  party = (try after.outings.get(player)).party
  if party.trek.here == room
      and has_reached(earlier.party, party, after.dungeon, earlier.next_turn_at) {
    earlier.party.expedition_id
  } else {
    none
  }
}

// Whether the party that has this change's turn hadn't turned back before it, and still hasn't.
fn is_mover_outward_bound(before: State, after: State) -> Bool {
  mover(before) is some((player, earlier))
    and not earlier.party.is_homeward
    and after.outings.get(player) is some(later)
    and not later.party.is_homeward
}

// ## Maps

// Whether each room on this chart is the camp, on the player's map already, or next to their party.
fn is_earned(before: State, player: Str, chart: Chart) -> Bool {
  claim if has_only_earned_rooms(before, player, chart) { result }

  if before.outings.get(player) is some(outing) {
    trek = outing.party.trek
    return chart.rooms.all(
      (room, _) => trek.chart.knows(room) or before.dungeon.adjoins(trek.here, room)
    )
  }

  earlier = before.charts.get(player) else Chart()
  chart.rooms.all((room, _) => room == camp or earlier.knows(room))
}

pub spec fn has_only_earned_rooms(before: State, player: Str, chart: Chart) -> Bool {
  if before.outings.row(player) is some(outing) {
    learns_only_next_door(outing.party.trek, chart, before.dungeon)
  } else {
    every room, _ in chart.rooms {
      room == camp or (before.charts.row(player) is some(earlier) and earlier.knows(room))
    }
  }
}

// The map is in one table while the player's party is out, and in another once it's back.
fn keeps_map(before: State, after: State, player: Str) -> Bool {
  later = after.chart_of(player)
  before.chart_of(player).rooms.all((room, _) => later.rooms.has(room))
}
