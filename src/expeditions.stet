// How an expedition begins and ends. schedule.stet plays the turns in between.
import error
import server/saved_state { Tx }
import ./chart { Chart }
import ./division
import ./grid { camp }
import ./heroes { Bag }
import ./orders { Orders }
import ./party { Outset, Party }
import ./schedule
import ./state { State }

pub type Status = exploring | home | beaten

// The lasting record of an expedition.
pub data Expedition {
  bags: List<Bag>,
  orders: Orders,
  left_at: Moment,
  status: Status = :exploring,
  ended_at: Moment? = none,
}

// An expedition that's under way.
pub data Outing {
  party: Party,
  turn_length: Duration,
  next_turn_at: Moment,
  turns: Int = 0,  // played so far
}

// How long a turn takes on this server.
pub data Pace { turn_length: Duration }

// Journals are kept in memory for good, so each player has a quota: over five years of daily play.
pub const max_expeditions = 2_000

// Sends the caller's party down, and returns the expedition's id.
pub fn depart(
  edit state: State,
  edit tx: Tx,
  player_name: Str,
  bags: [Bag],
  orders: Orders,
  pace: Pace,
) -> Text {
  check_packing(bags)
  player = tx.user_id
  if state.outings.has(player) {
    fail error.conflict("your party is still out", code: "still_out")
  }

  if state.expeditions.count_under(player) >= max_expeditions {
    fail error.conflict("you've sent as many parties as one player may", code: "too_many")
  }

  id = tx.new_id()
  party = Party(id, player_name, bags, orders, Outset {
    levels: Map.of(bags, bag => (bag.adventurer, division.level_of(state, player, bag.adventurer))),
    chart: state.chart_of(player),
    camp_sketch: state.dungeon.sketch(camp),
    open_floors: state.dungeon.open_floors(),
  })

  state.expeditions.insert((player, id), Expedition { bags, orders, left_at: tx.now })
  turn_length = pace.turn_length
  state.outings.insert(player, Outing { party, turn_length, next_turn_at: tx.now + turn_length })

  schedule.cue_next(edit state)
  id
}

// The player keeps the party's chart, for the next one.
pub fn finish(edit state: State, player: Str, outing: Outing, status: Status, now: Moment) {
  var expedition = state.expeditions.get((player, outing.party.expedition_id))
    else panic("every outing has an expedition")
  expedition.status = status
  expedition.ended_at = now
  state.expeditions.put((player, outing.party.expedition_id), expedition)
  state.charts.put(player, outing.party.trek.chart)
  state.outings.remove(player)
}

fn check_packing(bags: [Bag]) {
  fault = heroes.packing_fault(bags) else return
  fail match fault {
    :not_four => error.bad_request("a party has four adventurers", code: "not_four")
    :picked_twice => error.bad_request("an adventurer is picked twice", code: "picked_twice")
    :overfull => error.bad_request("a bag has more than it can hold", code: "overfull")
    :too_few_torches => error.bad_request("a party needs two torches", code: "too_few_torches")
  }
}
