// Sets the stage for scenes that begin once Ann's first party is home, with the treasures of rooms
// 103, 115 and 126.
import server/rules
import server/saved_state
import server/scenarios { TestClient }
import ./chart { Sketch }
import ./main
import ./scenes { join, log_in, loot_ids, make_trip, treasures_left, usual_settings }
import ./state { database }

// The scene is given Ann and the warden. A turn takes a second.
pub fn after_first_trip(scene: fn(TestClient, TestClient)) {
  scenarios.run(main_or_upgrade, settings: usual_settings + ["TURN=1s"], () => {
    (ann, warden) = (join("ann"), log_in("wanda"))
    expect loot_ids(ann, make_trip(ann, 20)) == [103, 115, 126]
    expect treasures_left(ann) == 17
    scene(ann, warden)
  })
}

// Makes every map read as one that an earlier release saved.
fn forget_hiding_places() {
  with saved_state.Store = database.open() {
    database.change(rules.no_caller(), (state, _) => {
      for (player, saved) in state.charts.all().to_list() {
        var chart = copy saved
        for room, sketch in saved.rooms {
          chart.record(room, Sketch { ..sketch, is_hiding_place: false })
        }

        state.charts.put(player, chart)
      }
    })

    database.close()
  }
}

// A scene can start the server again with `OLDER_MAPS=yes`.
fn main_or_upgrade() -> u8 {
  if Env.get("OLDER_MAPS") is not none {
    forget_hiding_places() catch e { panic("{e}") }
  }

  main.main()
}
