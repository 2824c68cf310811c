// These scenes have the warden open floors and schedule restocks.
import tasks
import server/scenarios { kill, move_clock, power_loss, set_disk_fault, start, wait }
import ./first_trip { after_first_trip }
import ./scenes {
  get_expedition, get_journal, join, let_restocks_pass, log_in, loot_ids, make_trip, rooms_walked,
  schedule_floor, send_for_the_day, set_out, time_at, time_now, trail, treasures_left, with_server,
}

with scenarios

const year = 24h * 365

test "only the warden opens floors, and in order" {
  with_server(() => {
    (ann, warden) = (join("ann"), log_in("wanda"))
    expect ann.put("/floors/2", "").status() == 403
    expect warden.put("/floors/3", "").status() == 409
    for _ in 0..2 {
      expect warden.put("/floors/2", "").int_at("floors.size") == 2
    }

    for floor in 3..=10 { expect warden.put("/floors/{floor}", "").status() == 200 }
    expect warden.put("/floors/11", "").status() == 404
    expect ann.get("/floors").int_at("floors.size") == 10
  })
}

test "a floor that's opened in the evening was still sealed for the morning's missed turns" {
  with_server(() => {
    (ann, warden) = (join("ann"), log_in("wanda"))
    id = send_for_the_day(ann, `{"do":"descend"}`).text_at("id")
    set_disk_fault(:full)
    wait(9h + 10s)
    set_disk_fault(:ok)
    expect warden.put("/floors/2", "").status() == 200

    wait(5m)
    expect get_journal(ann, id).text_at("status") != "exploring"
    expect not get_journal(ann, id).contains("on floor 2")
    expect get_journal(ann, id).contains("the warden's seal")
  })
}

test "a floor that's listed as open is open to a new party, though the clock has gone back" {
  (setback, is_restarted) = each((year, true), (1h, false))
  after_first_trip((_, warden) => {
    expect warden.put("/floors/2", "").status() == 200
    if is_restarted { kill() }
    move_clock(-setback)
    if is_restarted { start([]) } else { wait(3s) }
    ann = log_in("ann")  // Her token is from the future.
    expect ann.get("/floors").int_at("floors.size") == 2

    for player in [ann, join("bo")] {
      id = set_out(player, 20, `{"do":"descend"}`).text_at("id")
      wait(4.5s)
      expect trail(player, id) == "122 (19), 123 (18), 124 (17), 224 (16)"
      expect not get_journal(player, id).contains("seal")
    }
  })
}

// ## Restocks

const path = "/floors/1/restock"

test "a schedule fills a floor up once, outlasts a restart, and can be ended" {
  after_first_trip((ann, warden) => {
    map = ann.get("/map").body
    asked_at = time_now()
    scheduled = schedule_floor(warden, 1, asked_at - year, 1)
    expect asked_at < time_at(scheduled, "floors.0.restock.next_at") <= time_now() + 1s
    expect scheduled.int_at("floors.0.treasures_left") == 17
    wait(2s)
    expect treasures_left(ann) == 20
    wait(5s)
    expect treasures_left(ann) == 20 and ann.get("/map").body == map

    start(["WARDEN_NAME={each("wanda", "walt")}"])
    expect ann.get("/floors").int_at("floors.0.restock.every_seconds") == 1
    start(["WARDEN_NAME=wanda"])
    warden_again = log_in("wanda")
    for _ in 0..2 {
      ended = warden_again.delete(path)
      expect ended.status() == 200 and not ended.body.contains("restock")
    }

    expect not ann.get("/floors").body.contains("restock")
  })
}

test "only the warden schedules a floor, and only an open one, with a time and an interval" {
  after_first_trip((ann, warden) => {
    from = time_now()
    expect schedule_floor(ann, 1, from, 1).status() == 403 and ann.delete(path).status() == 403
    expect schedule_floor(warden, 2, from, 1).status() == 409
    expect warden.delete("/floors/2/restock").status() == 409
    expect schedule_floor(warden, 11, from, 1).status() == 404
    for seconds in [0, 2_592_001] {
      expect schedule_floor(warden, 1, from, seconds).status() == 400
    }

    for body in [
      `{"every_seconds":1}`,
      `{"from":"2027-01-08T05:00:00Z"}`,
      `{"from":"tomorrow","every_seconds":1}`,
    ] {
      expect warden.put(path, body).status() == 400
    }

    wait(1h)
    expect treasures_left(ann) == 17 and not ann.get("/floors").body.contains("restock")
    expect schedule_floor(warden, 1, from, 2_592_000).status() == 200
  })
}

test "a new schedule replaces the last, and begins with its first time after the request" {
  after_first_trip((ann, warden) => {
    expect warden.put("/floors/2", "").status() == 200
    expect schedule_floor(warden, 1, time_now() + 1m, 60).status() == 200
    for (from, next_at) in [
      ("0000-01-01T05:00:00Z", "2027-03-02T05:00:00.000Z"),
      ("9999-12-31T23:59:59Z", "9999-12-31T23:59:59.000Z"),
      ("2027-01-08T12:00:00+02:00", "2027-03-01T10:00:00.000Z"),
    ] {
      reply = warden.put(path, "\{\"from\":\"{from}\",\"every_seconds\":86400}")
      expect reply.text_at("floors.0.restock.next_at") == next_at
      expect not reply.json_at("floors.1").contains("restock")
      wait(2m)
      expect treasures_left(ann) == 17
    }

    wait(1h)
    expect treasures_left(ann) == 20
    expect ann.get("/floors").text_at("floors.0.restock.next_at") == "2027-03-02T10:00:00.000Z"
  })
}

test "a restock that's due can't be cancelled before it's made" {
  after_first_trip((ann, warden) => {
    expect schedule_floor(warden, 1, time_now() + 1s, 3_600).status() == 200
    set_disk_fault(:full)
    wait(10m)
    set_disk_fault(:ok)
    expect warden.delete(path).contains("restock_due")
    expect schedule_floor(warden, 1, time_now() + year, 1).status() == 409
    wait(2m)
    expect treasures_left(ann) == 20 and warden.delete(path).status() == 200
  })
}

// Ann's party stands in room 126 from 5 to 6 seconds after it sets out.
test "a restock comes at its own time among a party's turns, even if the server is down" {
  (delay, brought, left) = each(
    (4_500ms, 1, 19),
    (5s, 1, 19),
    (5s + 1us, 0, 19),
    (5_500ms, 0, 19),
    (6s, 0, 19),
    (6s + 1us, 0, 20),
    (6_500ms, 0, 20),
  )
  is_killed = each(false, true)
  after_first_trip((ann, warden) => {
    sent = set_out(ann, 10, `{"do":"hunt","room":126}`)
    id = sent.text_at("id")
    from = time_at(sent, "left_at") + delay
    expect schedule_floor(warden, 1, from, 3_600).status() == 200
    if is_killed {
      kill()
      wait(12s)
      start([])
      wait(100ms)
    } else {
      wait(100ms)
      for turn in 1..=10 {
        wait(1s)
        expect get_journal(ann, id).int_at("entries.size") == turn
      }
    }

    expect get_expedition(ann, id).text_at("status") == "home"
    expect loot_ids(ann, id).size == brought and treasures_left(ann) == left
  })
}

test "a year of restocks with nothing to add doesn't hold up the turns" {
  after_first_trip((ann, warden) => {
    for floor in 1..=10 {
      expect warden.put("/floors/{floor}", "").status() == 200
      expect schedule_floor(warden, floor, time_now() + 70ms * floor, 1).status() == 200
    }

    start(["TURN=24h"])
    id = set_out(ann, 10, `{"do":"hunt","room":126}`).text_at("id")
    power_loss()
    wait(year)
    start([])
    wait(100ms)
    ann_again = log_in("ann")
    expect get_expedition(ann_again, id).text_at("status") == "home"
      and loot_ids(ann_again, id) == [10_126]
    expect treasures_left(ann_again) == 20
    expect time_at(ann_again.get("/floors"), "floors.9.restock.next_at") > time_now() - 100ms
  })
}

test "when two parties race for a new treasure while the warden reschedules, one of them gets it" {
  after_first_trip((ann, warden) => {
    bo = join("bo")
    make_trip(bo, 20)
    let_restocks_pass(warden)
    orders = `{"do":"hunt","room":126}`
    replies = simulate(only: [], () => tasks.map_index(4, at => match at {
      0 => set_out(ann, 10, orders)
      1 => set_out(bo, 10, orders)
      2 => schedule_floor(warden, 1, time_now() + 1m, 1)
      else => schedule_floor(warden, 1, time_now() + 1m, 2)
    }))

    expect replies.map(reply => reply.status()) == [201, 201, 200, 200]
    wait(2m)
    (anns, bos) = (replies[0].text_at("id"), replies[1].text_at("id"))
    expect rooms_walked(bo, bos).get(4) == 126
    expect loot_ids(ann, anns).has(10_126) == (anns < bos)
    expect loot_ids(bo, bos).has(10_126) == (bos < anns)
    expect treasures_left(ann) == 20
  })
}

test "whatever fails, a restock is made once, and in its place among the turns" {
  set_time_limit(5m)
  after_first_trip((ann, warden) => {
    start(["TURN=1m"])
    sent = set_out(ann, 10, `{"do":"hunt","room":126}`)
    id = sent.text_at("id")
    expect schedule_floor(warden, 1, time_at(sent, "left_at") + 5m, 3_600).status() == 200
    wait(4m + 30s)
    simulate(() => wait(1m))
    wait(8m)
    expect loot_ids(ann, id) == [10_126] and treasures_left(ann) == 19
  })
}
