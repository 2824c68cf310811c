// These tests run the real server on a simulated network, disk and clock.
import server/scenarios { TestClient, anonymous, as_user, kill, start, wait }

fn with_server(scene: fn()) {
  scenarios.run(
    main,
    settings: ["SEED=7", "WARDEN_NAME=wanda", "WARDEN_PASSWORD=wanda password"],
    scene,
  )
}

fn log_in(name: Str) -> TestClient {
  as_user(name)
    .with_login(anonymous().post("/login", "name={name}&password={name}+password", :form))
}

fn sign_up(name: Str) -> TestClient {
  as_user(name).with_login(anonymous().post("/join", "name={name}&password={name}+password", :form))
}

test "the first floor is opened once, when the server first starts" with scenarios {
  with_server(() => {
    ann = sign_up("ann")
    floors = ann.get("/floors")
    expect floors.int_at("floors.size") == 1

    kill()
    wait(1h)
    start([])
    expect ann.get("/floors").body == floors.body
    expect anonymous().get("/floors").status() == 401
  })
}

test "only the warden opens floors, and in order" with scenarios {
  with_server(() => {
    (ann, warden) = (sign_up("ann"), log_in("wanda"))
    expect ann.put("/floors/2", "").status() == 403
    expect warden.put("/floors/3", "").status() == 409
    for _ in 0..2 {
      expect warden.put("/floors/2", "").int_at("floors.size") == 2
    }

    for floor in 3..=10 { expect warden.put("/floors/{floor}", "").status() == 200 }
    expect warden.put("/floors/11", "").status() == 404
    expect ann.get("/floors").int_at("floors.size") == 10
  })
}

test "a new player has eight adventurers to pick from" with scenarios {
  with_server(() => {
    company = sign_up("ann").get("/adventurers")
    expect company.int_at("adventurers.size") == 8
    expect company.text_at("adventurers.4.adventurer") == "wren"
    expect company.text_at("adventurers.4.knack") == "locks"
  })
}
