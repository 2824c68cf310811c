// These scenes test when turns are played: on time and in order, whatever happens to the server.
import tasks
import server/scenarios { Reply, TestClient, kill, power_loss, set_disk_fault, start, wait }
import ./scenes {
  get_expedition, get_journal, join, rooms_walked, send_for_the_day, set_out, time_at, with_server,
}

with scenarios

test "a party takes a turn every ten minutes, and is home by the evening" {
  with_server(() => {
    ann = join("ann")
    id = send_for_the_day(ann).text_at("id")
    wait(25m)
    expect get_journal(ann, id).int_at("entries.size") == 2
    expect get_expedition(ann, id).int_at("party.torches") == 44

    wait(8h)
    expect get_journal(ann, id).text_at("status") == "home"
    expect get_journal(ann, id).contains("daylight")
    expect get_journal(join("bo"), id).status() == 404

    // The next party has the first one's map.
    next_id = send_for_the_day(ann).text_at("id")
    wait(8h)
    expect not get_journal(ann, id).contains("follow the map")
    expect get_journal(ann, next_id).contains("follow the map")
  })
}

// Returns the time from each of a journal's entries to the next.
fn gaps_in(journal: Reply) -> List<Duration> {
  times = List.filled_by(journal.int_at("entries.size"), at => time_at(journal, "entries.{at}.at"))
  List.filled_by(times.size - 1, at => times[at + 1] - times[at])
}

test "a party keeps the turn length that it set out with" {
  with_server(() => {
    start(["TURN=1s"])
    ann = join("ann")
    first = set_out(ann, 6).text_at("id")
    wait(1.5s)
    expect rooms_walked(ann, first).size == 1
    start(["TURN=2s"])
    wait(6s)
    expect gaps_in(get_journal(ann, first)) == List.filled(5, 1s)

    second = set_out(ann, 6).text_at("id")
    wait(13s)
    expect gaps_in(get_journal(ann, second)) == List.filled(5, 2s)
  })
}

// The two parties are alike, so the one that sets out first reaches each room first.
test "a treasure goes to the party that reaches it first, however close the race" {
  with_server(() => {
    (ann, bo) = (join("ann"), join("bo"))
    at_dawn = ann.get("/floors").int_at("floors.0.treasures_left")
    orders = `{"do":"go_home","loot_at_least":1},{"do":"flee"}`
    (first, second) = (send_for_the_day(bo, orders), send_for_the_day(ann, orders))
    wait(12h)

    first_loot = get_expedition(bo, first.text_at("id"))
    second_loot = get_expedition(ann, second.text_at("id"))
    expect first_loot.int_at("loot.size") == 1 and second_loot.int_at("loot.size") == 1
    expect first_loot.int_at("loot.0.id") != second_loot.int_at("loot.0.id")
    expect first_loot.text_at("ended_at") < second_loot.text_at("ended_at")
    expect ann.get("/floors").int_at("floors.0.treasures_left") == at_dawn - 2
  })
}

// Sends four parties down at once. Some leave in the same millisecond, so all their turns are tied.
fn send_tied_parties() -> List<(TestClient, Text)> {
  var players = ["ann", "bo", "cy", "di"].map(name => join(name))
  if each(false, true) { players.reverse() }  // Players' ids are in the order that they joined.
  sent = tasks.map_index(players.size, at => send_for_the_day(players[at]))
  expect Set.of(sent.map(reply => reply.text_at("left_at"))).size < sent.size
  List.filled_by(players.size, at => (players[at], sent[at].text_at("id")))
}

test "tied turns all come on time" {
  with_server(() => {
    start(["TURN=1s"])
    parties = send_tied_parties()
    wait(100ms)
    for turn in 1..=5 {
      wait(1s)
      for (player, id) in parties {
        expect get_journal(player, id).int_at("entries.size") == turn
      }
    }
  })
}

test "tied turns that were missed are all played as soon as the server starts" {
  with_server(() => {
    parties = send_tied_parties()
    kill()
    wait(12h)
    start([])
    wait(1s)
    for (player, id) in parties {
      expect get_journal(player, id).text_at("status") != "exploring"
    }
  })
}

// Three parties set out a few minutes apart. Returns what their journals say once `day` is over.
fn race(day: fn()) -> List<Text> {
  var stories = List<Text>()
  with_server(() => {
    parties = ["ann", "bo", "cy"].map(name => {
      player = join(name)
      wait(3m)
      (player, send_for_the_day(player).text_at("id"))
    })

    day()
    for (player, id) in parties {
      read = get_journal(player, id)
      expect read.text_at("status") != "exploring"
      for at in 0..read.int_at("entries.size") { stories.push(read.text_at("entries.{at}.text")) }
    }
  })

  stories
}

test "a day goes the same way if the server is down for most of it" {
  usual = race(() => wait(12h))
  interrupted = race(() => {
    wait(35m)
    power_loss()
    wait(12h)
    start([])
    wait(1m)
  })

  expect interrupted == usual
}

test "a day goes the same way if the disk is full for an hour of it" {
  usual = race(() => wait(12h))
  interrupted = race(() => {
    set_disk_fault(:full)
    wait(1h)
    set_disk_fault(:ok)
    wait(11h)
  })

  expect interrupted == usual
}

test "whatever fails, a party sets out once, and no turn is skipped or repeated" {
  set_time_limit(5m)
  with_server(() => {
    ann = join("ann")
    retrying = ann.with_header("idempotency-key", "morning")
    first = simulate(() => {
      reply = send_for_the_day(retrying)
      wait(21m, jumps: 3)
      reply
    })

    id = send_for_the_day(retrying).text_at("id")
    if first.end is :status(201) { expect first.text_at("id") == id }
    expect ann.get("/expeditions").int_at("expeditions.size") == 1

    wait(21m, jumps: 3)
    read = get_journal(ann, id)
    expect read.int_at("entries.size") >= 2
    for at in 0..read.int_at("entries.size") {
      expect read.int_at("entries.{at}.torches") == 45 - at
    }
  })
}
