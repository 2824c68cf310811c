# Send the Party Down

This is a dungeon game for people who have a few minutes in the morning and a few in the evening. It's played over HTTP. Before work, you pick four adventurers, pack their bags and rank their standing orders. They explore on their own, a turn every ten minutes, in a dungeon that all players share, and they turn back while their torches will still get them home. That evening you read their journal and divide the loot.

    We find the Flooded Cellar. Black water comes up to our knees. There's a giant rat here. Brakka
    kills it after 2 rounds. We take a crystal idol, worth 42 gold.
    …
    We have 7 torches and camp is 7 steps away, so we turn back. We make for home through the
    Crooked Kitchen.

Each treasure goes to whoever reaches it first. The doors that your party opened and the packs that it dropped are there for whoever comes next, but its map is yours alone, and your next party sets out with it. One player is the warden, who opens deeper floors and restocks the ones that have been picked clean.

## Playing a day

Build the server and start it. These settings make a whole day pass in two seconds, and if there's no `data` folder yet, they give you the same dungeon as here.

```sh
stet build
SEED=7 TURN=100ms WARDEN_NAME=wanda WARDEN_PASSWORD='a long secret' tmp/main
```

In another terminal, join as Ann and send a party down. You'll need curl and Python.

```sh
field() { python3 -c "import json, sys; print(json.load(sys.stdin)['$1'])"; }
game() { token=$1 route=$2; shift 2; curl -s "127.0.0.1:8080$route" -H "Authorization: Bearer $token" "$@"; }
ann=$(curl -s 127.0.0.1:8080/join --json '{"name": "ann", "password": "a long password"}' | field token)

id=$(game $ann /expeditions --json '{
  "bags": [
    {"adventurer": "brakka", "torches": 10, "rations": 2},
    {"adventurer": "osric", "torches": 10},
    {"adventurer": "isolde"},
    {"adventurer": "gorm"}
  ],
  "orders": [
    {"do": "flee", "health_below": 35},
    {"do": "rest", "health_below": 60},
    {"do": "explore"}
  ]
}' | field id)
```

Once it's home, read the journal, which has the lines at the top of this page. Then give the garnet key to Brakka, which also shares out the rest of the loot, and look at the map.

```sh
sleep 3
game $ann /expeditions/$id/journal |
  python3 -c "import json, sys; [print(entry['text']) for entry in json.load(sys.stdin)['entries']]"
game $ann /expeditions/$id/division --json '{"shares": [{"treasure": 103, "to": "brakka"}]}'
game $ann /map/1
```

The map shows the rooms that the party saw, with a legend below them. The three that are marked `[*]` are the hiding places where it found treasure.

    Floor 1

                [*]-[ ]- ?
                 |
             ? #[ ]-[ ]-[*]# ?
                     |   |
            [<]-[ ]-[>]-[ ]-[*]
             |       |       |
             ?       ?      [ ]
                             #
                             ?

Overnight, the warden restocks the floor. Ann's next party hunts in those three rooms, and comes home with a new treasure from each.

```sh
wanda=$(curl -s 127.0.0.1:8080/login --json '{"name": "wanda", "password": "a long secret"}' | field token)
game $wanda /floors/1/restock -X PUT --json '{"from": "2027-01-01T05:00:00Z", "every_seconds": 1}'
sleep 2

id=$(game $ann /expeditions --json '{
  "bags": [
    {"adventurer": "brakka", "torches": 10},
    {"adventurer": "osric", "torches": 10},
    {"adventurer": "isolde"},
    {"adventurer": "gorm"}
  ],
  "orders": [{"do": "hunt"}, {"do": "go_home"}]
}' | field id)

sleep 3
game $ann /expeditions/$id
```

## For a player

| Route | What it does |
|-|-|
| `POST /join`, `/login`, `/logout` | The first two give you a token, which every other route needs, and the third ends it. |
| `GET /adventurers` | Lists your eight adventurers, with their knacks, bag sizes, levels and treasures. |
| `POST /expeditions` | Sends a party down. |
| `GET /expeditions?from=&limit=` | Lists your expeditions, newest first. A page has 20, or a `limit` of 1 to 200. Pass its `next` as `from`. |
| `GET /expeditions/:id` | Shows its status (`exploring`, `home` or `beaten`), its loot, and where the party is. |
| `GET /expeditions/:id/journal` | Has an entry for each turn so far. |
| `POST /expeditions/:id/division` | Divides the loot. What you leave out goes, dearest first, to whoever has least of it. |
| `GET /map`, `GET /map/:floor` | Shows the rooms that your parties know, as JSON or as a drawing. |
| `GET /floors` | Lists the open floors, how many treasures lie on each, and when it's next restocked. |

You can have one party out at a time, and send 2,000 in all. A party has four different adventurers, at least two torches and at most 30 orders. Its `torches`, `rations` and `lockpicks` are free, as long as they fit in the bags, and it pools them. Gold raises an adventurer's level, and so their health and might. Level 2 takes 50 gold, level 3 takes 200, level 4 takes 450, and so on.

### The map

The dungeon has ten floors, each of seven rows and seven columns. A room's number is 100 × its floor + 10 × its row + its column, counting from 0 at the drawing's top left. Rows and columns where you know no room are blank, but still count. Row 0 is the drawing's third line, there's a line of doors between rows, and each column is four characters wide. So the hiding places above are 103, 115 and 126.

A hiding place is a room that had a treasure when its floor opened, and a party can tell one whenever it looks in. In `GET /map` it has `hiding_place` true, and a room with a treasure or a pack has `has_loot` true. The drawing shows loot as `[$]`, or as `$<$` or `$>$` at the stairs. It only shows `[*]` where there's neither loot nor stairs.

### Orders

Each turn burns one torch, and is a step to the next room, a try at a lock, a rest, or a stop to leave torches. The party follows the first order whose conditions all hold and that it can carry out. No order keeps it out once it has fewer than two torches beyond what the way home needs. From the step on which it turns back, it still takes treasure, but nothing from any pack.

| `do` | What the party does |
|-|-|
| `explore` | It heads for an open doorway to an unknown room. It also does this if no order applies. |
| `descend` | It heads for stairs that it knows. It never goes below floor 1 without this order. |
| `salvage` | It heads for a room where its map shows loot, and that it hasn't been in on this trip. |
| `hunt` | It heads for a hiding place on its map that it hasn't been in on this trip. With `"room": 103`, only that room counts, so you can rank several hunts to give it a route. |
| `leave_torches` | It heads for `room`, and spends a turn putting down `torches` (1 to 72) for a later party, or as many as it can spare. Both fields are needed. It does so once in a trip at most. |
| `pick_lock`, `force_lock` | It heads for a locked door to an unknown room. A failed pick snaps a lockpick, and forcing hurts. |
| `rest` | It eats a ration to heal, if anyone's hurt and no monster is in the room. |
| `go_home` | It turns back for good. |
| `fight`, `flee`, `sneak` | It chooses among these in each round against a monster. It fights if none applies, and can only sneak in the first round. |

An order can have any of these conditions: `health_below` (a percentage of the whole party's health), `loot_at_least` (in gold), `above_floor` (the party hasn't been that deep on this trip) and, against a monster, `outmatched` (true if winning would likely cost half of the health that it has left).

An order's `room` may be any on floors 1 to 10. The party passes over the order if the room isn't on its map, is deeper than it has been on this trip or is one that it has fled from, or if it couldn't get there and home.

A party that's to leave torches picks up what's in the room as it arrives. It keeps enough for the shortest known way home around every room that it has fled from on this trip, or if it knows no such way, for the shortest of all. If it could then leave none, it passes over the order. The torches join any pack that's there, and any other party can take them on its way out. NOTES.md has the finer rules.

## For the warden

| Setting | Meaning | Default |
|-|-|-|
| `TURN` | How long a turn takes, from 1ms to 24h | 10m |
| `SEED` | The dungeon's seed, which can't change after the first start | random |
| `WARDEN_NAME`, `WARDEN_PASSWORD` | The only warden, and their only password | the accounts stay as they are |
| `HOST`, `PORT`, `DATA` | Where the server listens, and the folder for its data | 127.0.0.1, 8080, data |

**Opening floors.** The first floor is open from the start, and `PUT /floors/:floor` opens the next.

**Restocking.** A floor only fills up again if it has a schedule. `PUT /floors/:floor/restock` sets or replaces one, and needs both of the example's fields. `DELETE` ends it. Each answers with the list of floors. Restocks fall due at `from` and then every `every_seconds` (1 to 2,592,000), but only at the times after the request. Each puts one new treasure in every hiding place on the floor, unless a treasure lies there or a party is standing there. A dropped treasure counts, and a pack doesn't. Schedules outlast restarts and changes of warden. A sealed floor gets 409 with the code `sealed`. While a restock is due and not yet made, a change gets 409 with the code `restock_due`, so try again.

**Changing the warden.** No route changes a role or a password, so restart with another name or another password.
- A free name is added. Names match as they do at login.
- A new password ends all of the warden's tokens. If neither setting has changed, they keep working.
- Every other warden becomes an ordinary player, and keeps their password, their tokens and their game. If they're named again, they have the given password, and all their earlier tokens end.
- The server refuses to start if the name belongs to a player who was never a warden, if only one setting is given, or if `/join` wouldn't accept one of them. It names the setting, and changes no account.

**Upgrading.** Take a backup first, since this release opens older data, but earlier ones can't open what it saves. The first time that a start names a warden whom an earlier release added, the server tries the password by calling itself on a spare port of 127.0.0.1.

**If the clock goes back,** parties that are out, restocks and dead monsters wait for it to catch up, however long that takes. A player whose party is waiting can't send another.

## What's proved, and what's only tested

`stet prove` proves the following. It takes the store's word for how tables behave, and says nothing of a call that panics, which saves nothing.
- A party only plans routes through rooms and passages on its own map. It always has a torch for each step of the shortest way home on that map, and turns back for good once it has fewer than two to spare.
- Each treasure is in one place, and is never removed or changed in name or worth. A new one only appears as its floor opens, or when a restock is due and its hiding place is empty.
- No turn is played before it's due, or before an earlier turn or restock. A party takes all the treasure in a room that it reaches, and none from anywhere else, so a treasure goes to whoever reaches it first.
- An opened door stays open. Only a party that has just reached a pack takes from it, and never one that has turned back or has left torches there on this trip.
- When a party leaves torches, the pack gains exactly those that it puts down. If it knows a way home around the rooms that it fled from, it keeps enough for that. That it had enough to begin with is checked each time, and the turn would panic otherwise.
- Loot is given out only once, by its player, among those who went. A journal is never rewritten.
- A map never loses a room, and what it shows doesn't depend on another player's map or party.
- Only the warden opens a deeper floor or changes a schedule, and a restock that's due is never cancelled.

Everything else is only tested, by `stet test --scripts`. That includes:
- That a party does what its orders say, that its map matches the dungeon, and that it remembers which rooms it fled from. Whole days are checked against a plain model, and so are restocks.
- That turns and restocks come on time, who goes first when two turns tie, and that crashes, downtime and a full disk skip and repeat nothing.
- That a party gets into just the floors that are open to it, whatever the clock did.
- That players can't read each other's expeditions, journals or maps, and who the warden is after a start.
- Fights, locks, rests, what's dropped and picked up, the even split of loot, and levels.

It isn't proved that no turn panics. If one does, or the store refuses it, its party is brought home with its loot, and the log says so. That's tested too. There's no such rescue for a restock, so later turns would wait, but no way to make one panic is known.
