// These tests run the real server on a simulated network, disk and clock.
import server/scenarios { TestClient, anonymous, as_user, kill, start, wait }

fn with_server(scene: fn()) { scenarios.run(main, scene) }

fn sign_up(name: Str) -> TestClient {
  as_user(name).with_login(anonymous().post("/join", "name={name}&password={name}+password", :form))
}

test "the first floor is opened once, when the server first starts" with scenarios {
  with_server(() => {
    ann = sign_up("ann")
    floors = ann.get("/floors")
    expect floors.int_at("floors.size") == 1

    kill()
    wait(1h)
    start([])
    expect ann.get("/floors").body == floors.body
    expect anonymous().get("/floors").status() == 401
  })
}
