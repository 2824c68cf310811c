// Plays the turns of all the parties that are out, one at a time, in the order that they fall due.
// That order decides who reaches a room first. It's kept after the server has been down, when the
// missed turns are played as if it hadn't. Restocks have their places in the same order.
import random
import server/http
import server/jobs
import server/saved_state { Tx }
import server/store
import ./expeditions { Outing }
import ./fair_play {
  has_reached, leaves_fairly, loots_fairly, only_unlocks, spares_its_depots, takes_nothing,
}
import ./grid { camp, deepest_floor }
import ./loot { packs_only_grow }
import ./party { Party }
import ./restock { Restocks }
import ./scene { Scene }
import ./state { database, has_only_earned_rooms, is_moved_in_turn, State }
import ./treasure
import ./turn

// If two turns are due together, the party that set out first has its turn first.
pub data OutingIndexes { queue: store.Index<(Moment, Text)>, room: store.Index<Int> }

pub OutingIndexes is store.Indexes<Text, Outing> {
  fn add_keys(edit self, _player: Text, outing: Outing) {
    @queue.add((outing.next_turn_at, outing.party.expedition_id))
    @room.add(outing.party.trek.here)
  }
}

pub type Outings = store.Table<Text, Outing, store.InMemory, OutingIndexes>

// jobs.when_due may take its rows out of order, so it's only ever shown the head of the queue.
// It walks forward by time and then by key, and takes seconds to notice a row that's put behind it.
// So a turn's key is its expedition's id, and each cue sorts after the last, even in a tie.
pub data CueIndexes { due: store.Due }

pub CueIndexes is store.Indexes<Text, Moment> {
  fn add_keys(edit self, _expedition_id: Text, at: Moment) { @due.add(at) }
}

// The key of a cue for restocks. It sorts before any expedition's id, which is in hex.
const restock_key = "(restock)"

// What a party wrote about one turn, and how it stood afterward.
pub data Entry { at: Moment, room: Int, torches: Int, health_percent: Int, text: Text }

pub fn run_in_background(edit router: http.Router<Text>) {
  router.background(() => jobs.when_due(database, state => state.cue.times(it => it.due), on_cue))
}

pub fn on_cue(edit state: State, edit tx: Tx, _key: Str) {
  (player, _) = due_turn(state, tx.now) else return restock.make_due(edit state, tx.now)
  play_turn(edit state, player)
}

// Returns the next turn if it can be played now, because it's due and no restock comes before it.
pub fn due_turn(state: State, now: Moment) -> (Text, Moment)? {
  claim if result is some((_, at)) {
    result == next_turn(state) and at <= now and not restock.any_is_due(state.restocks, at)
  }

  (player, at) = try next_turn(state)
  if at <= now and not restock.any_is_due(state.restocks, at) { (player, at) } else { none }
}

// Returns the player whose party has the next turn, and when that's due.
pub fn next_turn(state: State) -> (Text, Moment)? {
  claim if result is some((player, at)) { state.outings.row(player)?.next_turn_at == at }
  claim every other: Text {
    if state.outings.row(other) is some(outing) {
      result is some((_, at)) and at <= outing.next_turn_at
    }
  }

  first = try first_in_queue(state.outings)
  (first.player, first.at)
}

// This isn't the whole outing, which has a map and is slow to copy.
data QueuedTurn { player: Text, expedition_id: Text, at: Moment }

fn first_in_queue(outings: Outings) -> QueuedTurn? {
  (player, outing) = try outings.all_by(it => it.queue).limit(1).to_list().first()
  QueuedTurn { player, expedition_id: outing.party.expedition_id, at: outing.next_turn_at }
}

// Returns the row that the cue should have.
fn next_cue(outings: Outings, restocks: Restocks) -> (Text, Moment)? {
  for_turn = first_in_queue(outings).map(first => (first.expedition_id, first.at))
  at = restock.first_time(restocks) else return for_turn
  if for_turn is some((_, turn_at)) and turn_at < at { for_turn } else { (restock_key, at) }
}

pub fn is_cued(state: State) -> Bool {
  (id, at) = next_cue(state.outings, state.restocks) else return state.cue.size() == 0
  state.cue.size() == 1 and state.cue.get(id) == at
}

// Call this after any change to the outings or the restocks.
pub fn cue_next(edit state: State) {
  claim is_cued(state)

  state.cue.clear()
  if next_cue(state.outings, state.restocks) is some((id, at)) { state.cue.insert(id, at) }
}

pub fn play_turn(edit state: State, player: Str) {
  // The proofs of `State.rules` rest on these. A rule whose proof has to look inside a whole turn
  // swamps the proofs of those after it, so claim here all that a new rule needs.
  claim state.outings.differs_only_at(old state.outings, player)
  claim state.charts.differs_only_at(old state.charts, player)
  claim treasure.none_is_altered(old state.dungeon.treasures, state.dungeon.treasures)
  claim only_unlocks(old state.dungeon, state.dungeon)
  claim (old state).outings.row(player) is some(earlier) and match state.outings.row(player) {
    some(later) => goes_on_fairly(old state, state, player, earlier, later.party)
    none => ends_fairly(old state, state, player, earlier.party)
  }

  // This follows from the last, but is in the rules' own terms.
  claim if next_turn(old state) is some((next, _)) and next == player {
    moves_treasure_in_turn(old state, state)
  }

  var outing = state.outings.get(player) else panic("a party that's cued is out")
  (id, now) = (copy outing.party.expedition_id, outing.next_turn_at)

  // The seed's first streams lay out the floors, and each turn has one of the rest.
  state.turns_played += 1
  var scene = Scene(random.stream(state.dungeon.seed, deepest_floor + state.turns_played), now)

  // allow(slow-guard): A party has four members.
  turn.play(edit outing.party, edit state.dungeon, edit scene)

  outing.turns += 1
  outing.next_turn_at += outing.turn_length
  trek = outing.party.trek
  entry = Entry {
    at: now,
    room: trek.here,
    torches: if outing.party.is_beaten() { 0 } else { trek.torches },
    health_percent: outing.party.health_percent(),
    text: scene.story(),
  }

  state.journals.insert((player, id, outing.turns), entry)
  if outing.party.is_beaten() {
    expeditions.finish(edit state, player, outing, :beaten, now)
  } else if trek.here == camp {
    expeditions.finish(edit state, player, outing, :home, now)
  } else {
    state.outings.put(player, outing)
  }

  cue_next(edit state)
}

// ## What `play_turn` claims

// What holds of a turn that leaves this player's party out, as `party`.
spec fn goes_on_fairly(
  before: State,
  after: State,
  player: Str,
  earlier: Outing,
  party: Party,
) -> Bool {
  (was, at) = (earlier.party, earlier.next_turn_at)

  keeps_its_map = has_only_earned_rooms(before, player, party.trek.chart)
    and party.trek.chart.has_rooms_of(was.trek.chart)
    and identical(after.charts, before.charts)

  takes_what_it_reaches = loots_fairly(was, party, before.dungeon, after.dungeon, at)
    and (not has_reached(was, party, after.dungeon, at)
      or treasure.none_at(after.dungeon.treasures, :lying_in(party.trek.here)))

  treats_packs_fairly = leaves_fairly(was, party, before.dungeon, after.dungeon)
    and spares_its_depots(was, before.dungeon, after.dungeon)
    and (packs_only_grow(before.dungeon, after.dungeon)
      or not (was.is_homeward or party.is_homeward))

  keeps_its_map
    and takes_what_it_reaches
    and treats_packs_fairly
    and party.floors_at_start == was.floors_at_start
}

// What holds of a party's last turn. Its player keeps its map, and it picks nothing up.
spec fn ends_fairly(before: State, after: State, player: Str, was: Party) -> Bool {
  after.charts.row(player) is some(chart)
    and has_only_earned_rooms(before, player, chart)
    and chart.has_rooms_of(was.trek.chart)
    and takes_nothing(was.expedition_id, was.trek.here, before.dungeon, after.dungeon)
    and spares_its_depots(was, before.dungeon, after.dungeon)
}

spec fn moves_treasure_in_turn(before: State, after: State) -> Bool {
  every id: Int {
    if before.dungeon.treasures.row(id) is some(earlier)
        and after.dungeon.treasures.row(id) is some(later) {
      earlier == later or is_moved_in_turn(before, after, earlier.place, later.place)
    }
  }
}
