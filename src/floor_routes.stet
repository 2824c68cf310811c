// The routes for the dungeon's floors.
import json { Json }
import server/http { Request, SignedIn }
import server/verbs { Verbs }
import ./state { database }

pub fn add_routes(edit router: http.Router<Text>) { router.read("GET /floors", list) }

data FloorView is Json { floor: Int, opened_at: Moment }
data FloorList is Json { floors: List<FloorView> }

fn list(_: SignedIn<Text>, request: Request) -> FloorList {
  database.read(request, state => {
    FloorList {
      floors: state.floors.all().map(row => FloorView { floor: row.key(), opened_at: row.value() }),
    }
  })
}
