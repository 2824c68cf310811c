// The routes for what a player keeps from one expedition to the next.
import json { Json }
import server/http { Request, Response, SignedIn }
import server/verbs { Verbs }
import ./chart { Chart, Sketch }
import ./division
import ./drawing
import ./grid { Floor }
import ./heroes { Hero, Knack, Member }
import ./state { database, State }
import ./treasure { TreasureView }

pub fn add_routes(edit router: http.Router<Text>) {
  router.read("GET /adventurers", list)
  router.read("GET /map", show_map)
  router.read("GET /map/:floor", draw_map)
}

data AdventurerView is Json {
  adventurer: Hero,
  calling: Text,
  knack: Knack?,
  level: Int,
  health: Int,
  might: Int,
  bag: Int,
  gold: Int,
  treasures: List<TreasureView>,
}

data Company is Json { adventurers: List<AdventurerView> }

fn list(caller: SignedIn<Text>, request: Request) -> Company {
  database.read(request, state => Company {
    adventurers: Hero.all.map(hero => view(state, caller.id, hero)),
  })
}

fn view(state: State, player: Str, hero: Hero) -> AdventurerView {
  kept = treasure.kept_by(state.dungeon.treasures, player, hero)
  member = Member(hero, division.level_of(state, player, hero))
  AdventurerView {
    adventurer: hero,
    calling: hero.calling,
    knack: hero.knack,
    level: member.level,
    health: member.full_health(),
    might: member.might(),
    bag: hero.bag,
    gold: treasure.worth(kept),
    treasures: treasure.views(kept),
  }
}

pub data RoomView is Json {
  room: Int,
  name: Text,
  open: List<Int>,
  locked: List<Int>,
  has_loot: Bool,
  hiding_place: Bool,
}

pub data MapView is Json { rooms: List<RoomView> }

// privacy.stet's proofs are about the functions that these two call, so put any new logic there.
fn show_map(caller: SignedIn<Text>, request: Request) -> MapView {
  database.read(request, state => map_view(state, caller.id))
}

fn draw_map(caller: SignedIn<Text>, request: Request, floor: Floor) -> Response {
  http.text(200, database.read(request, state => drawn_map(state, caller.id, floor)))
}

pub fn map_view(state: State, viewer: Str) -> MapView {
  claim every room, _ in state.chart_of(viewer).rooms {
    result.rooms.any(each => each.room == room)
  }

  MapView { rooms: room_views(state.chart_of(viewer)) }
}

pub fn drawn_map(state: State, viewer: Str, floor: Floor) -> Text {
  drawing.draw(state.chart_of(viewer), floor)
}

fn room_views(chart: Chart) -> List<RoomView> {
  rooms = chart.rooms.map((room, sketch) => {
    Sketch { name, open, locked, has_loot, is_hiding_place } = sketch
    RoomView { room, name, open, locked, has_loot, hiding_place: is_hiding_place }
  })

  rooms.sorted_by(each => each.room)
}
