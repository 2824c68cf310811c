// All turns go through one queue, so one that could never be played would hold up every party.
// Only a bug or damaged data can cause that. This finds such a turn, and brings its party home.
import error
import tasks
import server/http
import server/rules
import ./grid { camp }
import ./restock
import ./schedule { Entry }
import ./state { database, State }

const patience = 30s

pub fn run_in_background(edit router: http.Router<Text>) {
  router.background(() => {
    while tasks.sleep(patience) is :woke { clear_the_queue() }
  })
}

// A late turn may only be waiting for the disk, or for the server to catch up after a stop. So a
// party is only fetched once its turn has been seen to fail. This goes on through all the late
// turns, since a broken one that it left would hold everyone up until its next round.
fn clear_the_queue() {
  claim before fetch(player, at) { last is_unplayable(player, at) returned true }

  while schedule.next_turn(database.state()) is some((player, at))
      and Clock.now() - at >= patience {
    // The turn can't be tried while a restock is ahead of it.
    if restock.any_is_due(database.state().restocks, at) {
      database.change(rules.no_caller(), (state, tx) => restock.make_due(edit state, tx.now))
    }

    if is_unplayable(player, at) { fetch(player, at) }

    // If it's still the next one, nothing can be saved just now.
    if schedule.next_turn(database.state()) == some((player, at)) { return }
  }
}

// Plays this turn if it's still the next one. A store that can't save just now isn't its fault.
fn is_unplayable(player: Str, at: Moment) -> Bool {
  tasks.isolated(() => {
    database.change(rules.no_caller(), (state, tx) => {
      if is_due(state, player, at, tx.now) { schedule.play_turn(edit state, player) }
    })
  }) catch failure {
    return match failure {
      tasks.StopReport(stop) => stop.reason is :panic
      error.Error(refusal) => refusal.cause is :rejected
    }
  }

  false
}

fn is_due(state: State, player: Str, at: Moment, now: Moment) -> Bool {
  schedule.due_turn(state, now) is some((next, next_at)) and next == player and next_at == at
}

fn fetch(player: Str, at: Moment) {
  database.change(rules.no_caller(), (state, tx) => {
    if is_due(state, player, at, tx.now) {
      bring_home(edit state, player)
      tx.log_after_commit("a turn couldn't be played, so the party of {player} was brought home")
    }
  })
}

// This uses none of the code that plays a turn, since that's what has failed. Nor does it count on
// the party's members, journal or record being in order.
fn bring_home(edit state: State, player: Str) {
  claim identical(state.dungeon, old state.dungeon)
  claim state.outings.differs_only_at(old state.outings, player)
    and state.outings.row(player) is none

  outing = state.outings.get(player) else panic("a party whose turn is due is out")
  (id, trek, at) = (outing.party.expedition_id, outing.party.trek, outing.next_turn_at)
  entries = state.journals.all().under((player, id)).values()
  var number = entries.size + 1
  while state.journals.has((player, id, number)) { number += 1 }
  state.journals.insert((player, id, number), Entry {
    at,
    room: camp,
    torches: trek.torches,
    health_percent: entries.last()?.health_percent else 100,
    text: "Something is amiss. The warden's porters lead us back to camp, with all that we carry.",
  })

  _ = state.expeditions.update((player, id), expedition => {
    expedition.status = :home
    expedition.ended_at = at
  })

  state.charts.put(player, trek.chart)
  state.outings.remove(player)
  schedule.cue_next(edit state)
}
