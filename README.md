# Send the Party Down

A dungeon game, played over HTTP. Before work, you pick four adventurers, pack their bags and rank their standing orders. They explore on their own, a turn every ten minutes, in a dungeon that all players share. That evening you read their journal and divide the loot. The doors that they opened and the packs that they dropped are there for whoever comes next.

    We find the Dripping Cellar. The wine has turned to vinegar. We check twice. There's a skeleton
    here. Osric kills it after 2 rounds. We take a pearl chalice, worth 49 gold.
    …
    We have 13 torches and camp is 12 steps away, so we turn back.

## Running it

    stet build
    TURN=100ms WARDEN_NAME=wanda WARDEN_PASSWORD='a long secret' tmp/main

| Setting | Meaning | Default |
|-|-|-|
| `TURN` | How long a turn takes, from 1ms to 24h | 10m |
| `SEED` | The dungeon's seed, which can't change after the first start | random |
| `WARDEN_NAME`, `WARDEN_PASSWORD` | Make the warden's account | no warden |
| `HOST`, `PORT`, `DATA` | Where it listens, and the folder for its data | 127.0.0.1, 8080, data |

## A day's play

```sh
field() { python3 -c "import json, sys; print(json.load(sys.stdin)['$1'])"; }
game() { path=$1; shift; curl -s "127.0.0.1:8080$path" -H "Authorization: Bearer $token" "$@"; }
token=$(curl -s 127.0.0.1:8080/join --json '{"name": "ann", "password": "a long password"}' | field token)

id=$(game /expeditions --json '{
  "bags": [
    {"adventurer": "brakka", "torches": 12, "rations": 2},
    {"adventurer": "osric", "torches": 10, "rations": 2},
    {"adventurer": "wren", "torches": 10, "lockpicks": 4},
    {"adventurer": "maud", "torches": 14, "rations": 2}
  ],
  "orders": [
    {"do": "flee", "health_below": 35},
    {"do": "sneak", "outmatched": true},
    {"do": "rest", "health_below": 60},
    {"do": "go_home", "health_below": 50},
    {"do": "pick_lock"}
  ]
}' | field id)

sleep 6
game /expeditions/$id/journal
game /map/1
game /expeditions/$id/division --json '{"shares": []}'
```

| Route | What it does |
|-|-|
| `POST /join`, `/login`, `/logout` | Accounts. All the routes below need the token |
| `GET /adventurers` | Your eight adventurers, with their knacks, bag sizes, levels and treasures |
| `POST /expeditions` | Sends a party down. You can have one out at a time |
| `GET /expeditions?from=&limit=` | Your expeditions, newest first. Pass a page's `next` as `from` |
| `GET /expeditions/:id` | Its status (`exploring`, `home` or `beaten`), its loot, and where the party is |
| `GET /expeditions/:id/journal` | An entry for each turn so far |
| `POST /expeditions/:id/division` | Divides the loot, as in `{"shares": [{"treasure": 124, "to": "wren"}]}`. What you leave out goes, dearest first, to whoever has least of it |
| `GET /map`, `GET /map/:floor` | The rooms that your parties know, as JSON or as a drawing |
| `GET /floors` | The open floors, and how many treasures still lie on each |
| `PUT /floors/:floor` | The warden opens the next floor |

## Orders

Each turn burns one torch, and is a step to the next room, a try at a lock, or a rest. The party follows the first order whose conditions all hold and that it can carry out. No order keeps it out once it has fewer than two torches beyond what the way home needs.

| `do` | The party |
|-|-|
| `explore` | Heads for an open doorway to an unknown room. It does this if no order applies |
| `descend` | Heads for stairs that it knows. It never goes below floor 1 without this |
| `salvage` | Heads for a room where its map shows treasure or a pack |
| `pick_lock`, `force_lock` | Heads for a locked door to an unknown room. A failed pick snaps a lockpick, and forcing hurts |
| `rest` | Eats a ration to heal, if anyone's hurt and no monster is in the room |
| `go_home` | Turns back for good |
| `fight`, `flee`, `sneak` | Are for each round against a monster. It fights if none applies, and can only sneak in the first |

The conditions are `health_below` (a percentage of the whole party's health), `loot_at_least` (gold), `above_floor` (it hasn't been that deep on this trip) and, against a monster, `outmatched` (true if winning would likely cost half of the health that it has left).

Gold raises an adventurer's level, and so their health and might: 50 for level 2, 200 for level 3, 450 for level 4, and so on. NOTES.md has the finer rules.

## What's proved, and what isn't

Proved:
- Every route that a party plans starts where it stands, and has only rooms and passages that are on its map (src/planner.stet).
- A party always has a way home on its map, and a torch for each step of it. Whenever it moves or its map changes, that way is the shortest on the map (src/trek.stet, src/chart.stet). With fewer than two torches to spare, its plan is to follow that way.
- A treasure is one row with one place, and no change removes one or alters its name or worth (src/state.stet).
- No change shuts an opened door, rewrites a journal, or sends down a party for another player. Only the warden opens a floor below the first, and none is closed again.
- The order that's chosen is the highest-ranked one that applies, of the actions that are possible (src/orders.stet). What each condition means, which actions are possible, and that the chosen one is carried out are only tested.

Checked on every change, which is refused if it breaks one:
- Turns are played in the order that they fall due, and never early. A party that steps into a room with no live monster takes all the treasure there. Together, these give a treasure to whoever reaches it first.
- A treasure or a pack is only picked up by a party that's in its room.
- Loot is divided once, by its player, among those who went, after they're home.

Only tested:
- That a party walks the route it planned, that its map matches the real dungeon, and that it stays off sealed floors. Generated parties play whole days together, and each turn is checked against a plain model.
- That players can't read each other's expeditions, journals or maps.
- That crashes skip and repeat no turn, and that a day goes the same way if the server is down for most of it.
- Fights, locks, rests, what's in a dropped pack, the even split of loot, and levels.
