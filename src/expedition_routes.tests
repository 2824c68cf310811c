// These scenes send parties down, read about their expeditions and divide their loot.
import tasks
import server/scenarios { start, wait }
import ./scenes {
  day_bags, divide_loot, get_expedition, get_journal, ints_in, join, log_in, loot_ids, make_trip,
  send_for_the_day, send_party, send_to_be_beaten, set_out, trail, with_server,
}

with scenarios

test "a party sets out from the camp with what was packed" {
  with_server(() => {
    (ann, bo) = (join("ann"), join("bo"))
    sent = send_for_the_day(ann)
    expect sent.status() == 201 and sent.text_at("status") == "exploring"
    expect sent.int_at("party.room") == 0 and sent.int_at("party.torches") == 46
    expect sent.int_at("party.rations") == 6 and sent.int_at("party.lockpicks") == 4

    id = sent.text_at("id")
    expect get_expedition(ann, id).body == sent.body
    expect ann.get("/expeditions").text_at("expeditions.0.id") == id
    expect get_expedition(bo, id).status() == 404
    expect bo.get("/expeditions").int_at("expeditions.size") == 0
  })
}

test "bad bags and bad orders are refused" {
  with_server(() => {
    ann = join("ann")
    for (from, to) in [
      ("osric", "wren"),
      ("osric", "zed"),
      ("12", "13"),
      ("12", "-1"),
      ("12", "9223372036854775807"),
    ] {
      expect send_party(ann, day_bags.replace(from, to)).status() == 400
    }

    for order in [
      `{"do":"dance"}`,
      `{"do":"rest","health_below":101}`,
      `{"do":"rest","helth_below":50}`,
    ] {
      expect send_for_the_day(ann, order).status() == 400
    }

    expect ann.get("/expeditions").int_at("expeditions.size") == 0
  })
}

test "a party has at most 30 orders" {
  with_server(() => {
    (ann, go_home) = (join("ann"), `{"do":"go_home"}`)
    expect set_out(ann, 2, List.filled(31, go_home).join(",")).status() == 400
    expect set_out(ann, 2, List.filled(30, go_home).join(",")).status() == 201
  })
}

test "when a player sends two parties at once, only one goes" {
  with_server(() => {
    ann = join("ann")
    statuses = simulate(only: [], () => tasks.map_index(2, _ => send_for_the_day(ann).status()))
    expect statuses.sorted() == [201, 409]
  })
}

fn ids_on(page: scenarios.Reply) -> List<Text> {
  List.filled_by(page.int_at("expeditions.size"), at => page.text_at("expeditions.{at}.id"))
}

test "expeditions are listed newest first, and a new one doesn't shift the next page" {
  with_server(() => {
    start(["TURN=1s"])
    ann = join("ann")
    ids = List.filled_by(3, _ => make_trip(ann, 2))
    first_page = ann.get("/expeditions?limit=2")
    expect ids_on(first_page) == [ids[2], ids[1]]

    make_trip(ann, 2)
    last_page = ann.get("/expeditions?limit=2&from={first_page.text_at("next")}")
    expect ids_on(last_page) == [ids[0]] and last_page.json_at("next") == "null"

    expect ids_on(ann.get("/expeditions?limit=200")).size == 4
    for limit in [0, 201] { expect ann.get("/expeditions?limit={limit}").status() == 400 }
  })
}

test "a player divides the loot once the party is home, and the shares raise its levels" {
  with_server(() => {
    ann = join("ann")
    id = send_for_the_day(ann).text_at("id")
    expect divide_loot(ann, id).contains("still_out")

    wait(12h)
    home = get_expedition(ann, id)
    (loot, gold) = (ints_in(home, "loot", "id"), ints_in(home, "loot", "gold").sum())
    expect divide_loot(join("bo"), id).status() == 404
    expect divide_loot(ann, id, [(loot[0], "tam")]).contains("did_not_go")
    expect divide_loot(ann, id, [(loot[0], "wren"), (loot[0], "maud")]).contains("given_twice")
    expect divide_loot(ann, id, [(loot[0], "wren"), (0, "maud")]).contains("not_in_loot")

    expect divide_loot(ann, id, loot.map(each => (each, "brakka"))).text_at("loot.0.kept_by")
      == "brakka"
    expect divide_loot(ann, id).contains("no_loot")
    company = ann.get("/adventurers")
    expect company.int_at("adventurers.0.gold") == gold
      and company.int_at("adventurers.1.gold") == 0
    expect company.int_at("adventurers.0.level") > 1
    expect send_for_the_day(ann).int_at("party.members.0.health")
      == company.int_at("adventurers.0.health")
  })
}

test "when the same loot is divided twice at once, only one division counts" {
  with_server(() => {
    ann = join("ann")
    id = send_for_the_day(ann, `{"do":"go_home","loot_at_least":1},{"do":"flee"}`).text_at("id")
    wait(12h)
    prize = get_expedition(ann, id).int_at("loot.0.id")
    heirs: List<Text> = ["wren", "maud"]
    statuses = simulate(
      only: [],
      () => tasks.map_index(2, at => divide_loot(ann, id, [(prize, heirs[at])]).status()),
    )

    expect statuses.sorted() == [200, 409]
    expect get_expedition(ann, id).text_at("loot.0.kept_by")
      == heirs[if statuses[0] == 200 { 0 } else { 1 }]
  })
}

test "a beaten party ends with no torches, no health and no loot to divide" {
  with_server(() => {
    (ann, warden) = (join("ann"), log_in("wanda"))
    for floor in 2..=3 { expect warden.put("/floors/{floor}", "").status() == 200 }
    id = send_to_be_beaten(ann).text_at("id")
    wait(3h)

    journal = get_journal(ann, id)
    expect journal.text_at("status") == "beaten" and trail(ann, id).ends_with("361 (0)")
    expect ints_in(journal, "entries", "health_percent").last() == 0
    expect loot_ids(ann, id).is_empty()
    refusal = divide_loot(ann, id)
    expect refusal.status() == 409 and refusal.text_at("error") == "no_loot"
  })
}
