// An expedition, from the morning that it sets out.
import error
import server/saved_state { Tx }
import ./chart { Chart }
import ./grid { camp }
import ./heroes { Bag }
import ./orders { Orders }
import ./party { Party }
import ./state { State }

pub type Status = exploring | home

// The lasting record of an expedition.
pub data Expedition {
  bags: List<Bag>,
  orders: Orders,
  left_at: Moment,
  status: Status = :exploring,
}

// An expedition that's under way.
pub data Outing { expedition_id: Text, party: Party }

// Sends the caller's party down, and returns the expedition's id.
pub fn depart(
  edit state: State,
  edit tx: Tx,
  player_name: Str,
  bags: [Bag],
  orders: Orders,
) -> Text {
  check_packing(bags)
  player = tx.user_id
  if state.outings.has(player) {
    fail error.conflict("your party is still out", code: "still_out")
  }

  chart = state.charts.get(player) else Chart()
  party = Party(player_name, bags, orders, chart, state.dungeon.sketch(camp), _ => 1)
  id = tx.new_id()
  state.expeditions.insert((player, id), Expedition { bags, orders, left_at: tx.now })
  state.outings.insert(player, Outing { expedition_id: id, party })
  id
}

fn check_packing(bags: [Bag]) {
  fault = heroes.packing_fault(bags) else return
  fail match fault {
    :not_four => error.bad_request("a party has four adventurers", code: "not_four")
    :picked_twice => error.bad_request("an adventurer is picked twice", code: "picked_twice")
    :overfull => error.bad_request("a bag has more than it can hold", code: "overfull")
    :too_few_torches => error.bad_request("a party needs two torches", code: "too_few_torches")
  }
}
