// The routes for a player's own expeditions. Someone else's gets 404, as if it didn't exist.
import error
import json { Json }
import settings
import server/http { Created, Reply, Request, Response, SignedIn }
import server/verbs { Verbs }
import ./division { Share }
import ./expeditions { Expedition, Pace, Status }
import ./heroes { Bag, Hero }
import ./orders { Orders }
import ./party { Party }
import ./schedule { Entry }
import ./state { database, State }
import ./treasure { TreasureView }

pub fn add_routes(edit router: http.Router<Text>) {
  router.write("POST /expeditions", send_down)
  router.read("GET /expeditions", list)
  router.read("GET /expeditions/:id", show)
  router.read("GET /expeditions/:id/journal", read_journal)
  router.write("POST /expeditions/:id/division", divide)
}

data Departure is Json { bags: List<Bag>, orders: Orders }

fn send_down(caller: SignedIn<Text>, request: Request, departure: Departure) -> Response {
  pace = copy settings.Given<Pace>.get()
  database.write(request, caller, (state, tx) => {
    player = tx.members.get(tx.user_id) else panic("a caller is a member")
    id = expeditions.depart(
      edit state,
      edit tx,
      player.name,
      departure.bags,
      departure.orders,
      pace,
    )
    Created(find_view(state, tx.user_id, id)).respond()
  })
}

type PageSize = Int where 1 <= it <= 200
data Paging is http.Query { from: Text = "", limit: PageSize = 20 }

data ExpeditionList { expeditions: List<ExpeditionView>, next: Text? }
ExpeditionList is Json { writes_null = true }

// The newest comes first.
fn list(caller: SignedIn<Text>, request: Request, paging: Paging) -> ExpeditionList {
  database.read(request, state => {
    rows = state.expeditions.all().under(caller.id).reversed()
    page = rows.page(
      paging.from,
      paging.limit,
      ((player, id), expedition) => view(state, player, id, expedition),
    )
    ExpeditionList { expeditions: page.items, next: page.next }
  })
}

fn show(caller: SignedIn<Text>, request: Request, id: Str) -> ExpeditionView {
  database.read(request, state => find_view(state, caller.id, id))
}

fn read_journal(caller: SignedIn<Text>, request: Request, id: Str) -> Journal {
  database.read(request, state => {
    expedition = error.found(state.expeditions.get((caller.id, id)))
    entries = state.journals.all().under((caller.id, id)).values().map(entry => {
      Entry { at, room, torches, health_percent, text } = entry
      EntryView { at, room, torches, health_percent, text }
    })

    Journal { status: expedition.status, entries }
  })
}

data Division is Json { shares: List<Share> }

fn divide(caller: SignedIn<Text>, request: Request, id: Str, wanted: Division) -> Response {
  database.write(request, caller, (state, tx) => {
    division.divide(edit state, tx.user_id, id, wanted.shares)
    http.json_of(200, find_view(state, tx.user_id, id))
  })
}

// ## Views

data Journal is Json { status: Status, entries: List<EntryView> }
data EntryView is Json { at: Moment, room: Int, torches: Int, health_percent: Int, text: Text }

data ExpeditionView is Json {
  id: Text,
  status: Status,
  left_at: Moment,
  ended_at: Moment?,
  bags: List<Bag>,
  orders: Orders,
  loot: List<TreasureView>,
  party: PartyView?,  // while it's out
}

data PartyView is Json {
  room: Int,
  steps_from_home: Int,
  torches: Int,
  rations: Int,
  lockpicks: Int,
  members: List<MemberView>,
}

data MemberView is Json { adventurer: Hero, health: Int, full_health: Int }

fn find_view(state: State, player: Str, id: Str) -> ExpeditionView {
  view(state, player, id, error.found(state.expeditions.get((player, id))))
}

fn view(state: State, player: Str, id: Str, expedition: Expedition) -> ExpeditionView {
  outing = if expedition.status is :exploring { state.outings.get(player) } else { none }
  ExpeditionView {
    id,
    status: expedition.status,
    left_at: expedition.left_at,
    ended_at: expedition.ended_at,
    bags: expedition.bags,
    orders: expedition.orders,
    loot: treasure.views(treasure.won_by(state.dungeon.treasures, id)),
    party: outing.map(out => party_view(out.party)),
  }
}

fn party_view(party: Party) -> PartyView {
  PartyView {
    room: party.trek.here,
    steps_from_home: party.trek.way_home.size - 1,
    torches: party.trek.torches,
    rations: party.rations,
    lockpicks: party.lockpicks,
    members: party.members.map(member => MemberView {
      adventurer: member.hero,
      health: member.health,
      full_health: member.full_health(),
    }),
  }
}
