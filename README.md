# Send the Party Down

A dungeon game, played over HTTP. Before work, you pick four adventurers, pack their bags and rank their standing orders. They explore on their own, a turn every ten minutes, in a dungeon that all players share. That evening you read their journal and divide the loot. The doors that they opened and the packs that they dropped are there for whoever comes next.

    We find the Dripping Cellar. The wine has turned to vinegar. We check twice. There's a skeleton
    here. Osric kills it after 2 rounds. We take a pearl chalice, worth 49 gold.
    …
    We have 13 torches and camp is 12 steps away, so we turn back.

## Running it

    stet build
    SEED=7 TURN=100ms WARDEN_NAME=wanda WARDEN_PASSWORD='a long secret' tmp/main

| Setting | Meaning | Default |
|-|-|-|
| `TURN` | How long a turn takes, from 1ms to 24h | 10m |
| `SEED` | The dungeon's seed, which can't change after the first start | random |
| `WARDEN_NAME`, `WARDEN_PASSWORD` | The only warden, and their only password (see The warden, below) | the accounts stay as they are |
| `HOST`, `PORT`, `DATA` | Where it listens, and the folder for its data | 127.0.0.1, 8080, data |

If the clock goes back, parties that are out, restocks and dead monsters wait for it to catch up, however long that takes. A player whose party is waiting can't send another. A floor that's open is still open to every party that sets out.

Take a backup before you upgrade. This release opens older data, but earlier ones can't open what it saves.

### The warden

Each start puts the two settings into force before it serves a request, so to take back the warden's key, restart with another password or another name. No route changes a role or a password.
- A free name is added. Names match as they do at login.
- A new password ends all of the warden's tokens. If neither setting has changed, they keep working.
- Every other warden becomes an ordinary player, and keeps their password, their tokens and their game. If they're named again, they have the given password, and all their earlier tokens end.
- The server refuses to start if the name belongs to a player who was never a warden, if only one setting is given, or if `/join` wouldn't accept one of them. It names the setting, and changes no account.

The first time that a start names a warden whom an earlier release added, it tries the password by calling itself on a spare port of 127.0.0.1 (src/trial_login.stet). Once a start has named a warden, earlier releases can't open the data, so take a backup first.

## A day's play

```sh
field() { python3 -c "import json, sys; print(json.load(sys.stdin)['$1'])"; }
game() { path=$1; shift; curl -s "127.0.0.1:8080$path" -H "Authorization: Bearer $token" "$@"; }
token=$(curl -s 127.0.0.1:8080/join --json '{"name": "ann", "password": "a long password"}' | field token)

id=$(game /expeditions --json '{
  "bags": [
    {"adventurer": "brakka", "torches": 12, "rations": 2},
    {"adventurer": "osric", "torches": 10, "rations": 2},
    {"adventurer": "wren", "torches": 10, "lockpicks": 4},
    {"adventurer": "maud", "torches": 14, "rations": 2}
  ],
  "orders": [
    {"do": "flee", "health_below": 35},
    {"do": "sneak", "outmatched": true},
    {"do": "rest", "health_below": 60},
    {"do": "go_home", "health_below": 50},
    {"do": "pick_lock"}
  ]
}' | field id)

sleep 6
game /expeditions/$id/journal
game /map/1
game /expeditions/$id/division --json '{"shares": []}'
```

Overnight, the warden restocks floor 1. Ann then sends a party to the hiding places on her map, trying room 126 first.

```sh
warden=$(curl -s 127.0.0.1:8080/login --json '{"name": "wanda", "password": "a long secret"}' | field token)
token=$warden game /floors/1/restock -X PUT --json '{"from": "2027-01-01T05:00:00Z", "every_seconds": 1}'
sleep 2

id=$(game /expeditions --json '{
  "bags": [
    {"adventurer": "brakka", "torches": 14},
    {"adventurer": "osric", "torches": 12},
    {"adventurer": "isolde"},
    {"adventurer": "gorm"}
  ],
  "orders": [
    {"do": "flee", "health_below": 35},
    {"do": "hunt", "room": 126},
    {"do": "hunt"},
    {"do": "go_home"}
  ]
}' | field id)

sleep 6
game /expeditions/$id
```

| Route | What it does |
|-|-|
| `POST /join`, `/login`, `/logout` | Accounts. All the routes below need the token |
| `GET /adventurers` | Your eight adventurers, with their knacks, bag sizes, levels and treasures |
| `POST /expeditions` | Sends a party down. You can have one out at a time |
| `GET /expeditions?from=&limit=` | Your expeditions, newest first. Pass a page's `next` as `from` |
| `GET /expeditions/:id` | Its status (`exploring`, `home` or `beaten`), its loot, and where the party is |
| `GET /expeditions/:id/journal` | An entry for each turn so far |
| `POST /expeditions/:id/division` | Divides the loot, as in `{"shares": [{"treasure": 124, "to": "wren"}]}`. What you leave out goes, dearest first, to whoever has least of it |
| `GET /map`, `GET /map/:floor` | The rooms that your parties know, as JSON or as a drawing |
| `GET /floors` | The open floors, how many treasures lie on each, and when it's next restocked |
| `PUT /floors/:floor` | The warden opens the next floor |
| `PUT`, `DELETE /floors/:floor/restock` | The warden sets or ends a floor's restocks (see Restocking, below) |

## The map

A hiding place is a room that had a treasure when its floor opened. A party can tell one whenever it looks into it, and `GET /map` then has `hiding_place` true for that room. The drawing shows it as `[*]`, unless it has stairs or loot to show there. A room with treasure or a pack has `has_loot` true, and is drawn as `[$]`, or as `$<$` or `$>$` if it also has stairs.

A room's number is 100 × its floor + 10 × its row + its column. Rows and columns count from 0 to 6, starting at the drawing's top left. Row 0 is the third line, with a line of doors between each row and the next, and each column is four characters wide. Rows and columns where you know no room are blank, but still count. So these hiding places are 103, 115 and 126:

    Floor 1

                [*]-[ ]- ?
                 |
             ? #[ ]-[ ]-[*]# ?
                     |   |
            [<]-[ ]-[>]-[ ]-[*]
             |       |       |
             ?       ?      [ ]
                             #
                             ?

## Restocking

The warden sends `PUT /floors/1/restock` with `{"from": "2027-01-08T05:00:00Z", "every_seconds": 86400}`. Restocks fall due at `from` and at each interval after it, but only those later than the request. Both fields are needed, and `every_seconds` is from 1 to 2,592,000. Another `PUT` replaces the schedule, and `DELETE` ends it. Both answer with the list of floors, where a scheduled floor has `restock`, with `every_seconds` and `next_at`. Schedules outlast restarts and changes of warden, and a floor without one never fills up.

A restock puts one new treasure in each of the floor's hiding places, unless a treasure lies there or a party is standing there. A dropped treasure counts, and a pack doesn't.

A sealed floor gets 409, with the code `sealed`. A restock that's already due is never cancelled, so until it's made, a change to that floor's schedule gets 409 with the code `restock_due`. That normally lasts an instant, so try again.

## Orders

Each turn burns one torch, and is a step to the next room, a try at a lock, a rest, or a stop to leave torches. The party follows the first order whose conditions all hold and that it can carry out. No order keeps it out once it has fewer than two torches beyond what the way home needs.

| `do` | The party |
|-|-|
| `explore` | Heads for an open doorway to an unknown room. It does this if no order applies |
| `descend` | Heads for stairs that it knows. It never goes below floor 1 without this |
| `salvage` | Heads for a room where its map shows treasure or a pack |
| `hunt` | Heads for a hiding place on its map that it hasn't been in on this trip. With `"room": 103`, only that room counts |
| `leave_torches` | Heads for `room`, and spends a turn there putting down `torches`, or as many as it can spare. It does so once in a trip at most |
| `pick_lock`, `force_lock` | Heads for a locked door to an unknown room. A failed pick snaps a lockpick, and forcing hurts |
| `rest` | Eats a ration to heal, if anyone's hurt and no monster is in the room |
| `go_home` | Turns back for good |
| `fight`, `flee`, `sneak` | Are for each round against a monster. It fights if none applies, and can only sneak in the first |

The conditions are `health_below` (a percentage of the whole party's health), `loot_at_least` (gold), `above_floor` (it hasn't been that deep on this trip) and, against a monster, `outmatched` (true if winning would likely cost half of the health that it has left).

Rank several hunts, each with a `room`, to give a route of your own. Any room on floors 1 to 10 is accepted. The party passes over the order if that isn't a hiding place on its map, is deeper than it has yet been on this trip, is one that it has been in or fled from on this trip, or if it couldn't get there and home.

`leave_torches` supplies a room for a later party, as in `{"do": "leave_torches", "room": 125, "torches": 8}`. Both fields are needed. `room` takes the same numbers as for a hunt, and `torches` is from 1 to 72. The party picks up what's there as it arrives. It keeps enough torches for the shortest known way home that stays out of every room that it has fled from on this trip, or if it knows no such way, for the shortest of all. It passes over the order if the room isn't on its map, is deeper than it has yet been on this trip or is one that it has fled from on this trip, or if it could leave none. The torches join any pack that's there, and any other party can take them on its way out. The one that left them takes nothing from that pack for the rest of its trip, though it still takes treasure there.

From the step on which it turns back, a party takes nothing from any pack, whoever left or dropped it, and even if the torches would pay for a way around a monster. It still takes treasure.

Gold raises an adventurer's level, and so their health and might: 50 for level 2, 200 for level 3, 450 for level 4, and so on. NOTES.md has the finer rules.

## What's proved, and what isn't

The proofs take the store's word for how its tables behave, and that rows read back unchanged. They say nothing of a call that panics, which saves nothing.

Proved of a party's turn:
- Every route that a party plans starts where it stands, and has only rooms and passages that are on its map (src/planner.stet).
- It takes the first step of that route. Only a live monster there can stop it, and never on the way home (src/turn.stet).
- A party always has a way home on its map, and a torch for each step of it. Whenever it moves or its map changes, that way is the shortest on the map (src/trek.stet, src/chart.stet).
- With fewer than two torches to spare, it turns back for good. It goes home by that shortest way, unless a room that it fled from is on it, and any detour is one that its torches cover. That it takes a detour when it can, and doesn't give up while there's still something in reach, is only tested.
- A party follows the highest-ranked order that applies, can be carried out and hasn't been used up. Only two parts of that are proved: the search down the list finds that order (src/orders.stet), and a plan that names an order is of the kind that it asks for. That the party acts on the order that was found is only tested, as are what each condition means, which orders can be carried out and which place is picked.
- A hunt's route ends in a room that the party's own map has as a hiding place, that it hasn't been in on this trip, and that isn't deeper than it has been. If the order names a room, it's that one. The planner is never given the dungeon (src/planner.stet).
- An order to leave torches is carried out once in a trip at most, in the room that it names, and no deeper than the party has been. The party puts down as many as it asks for, or else all that neither its shortest way home nor its shortest way around the rooms that it fled from needs (src/planner.stet, src/turn.stet). That it passes over a room that it fled from, or that it couldn't reach with a torch to leave, is only tested.
- If a party knows a way home that stays out of every room that it has fled from, it has the torches for such a way just after it leaves any (src/turn.stet). That it has enough to begin with is checked as it puts them down, and the turn would panic otherwise.
- Each floor in a party's count of those that were open as it set out is open to it, whatever the time. A later one is only open to it from its own time (src/dungeon.stet). That its plans and its journal go by that is only tested, with clocks that go back.
- A party that walks into a room and is beaten there keeps no treasure (src/turn.stet).
- Planning, walking and fighting never loop forever.

Where these rules speak of the rooms that a party has been in or fled from, or of how deep it has been, they go by its own record of the trip. That it keeps that record right is only tested.

Proved of every change that any route or job can make, and checked again as it's saved (src/state.stet):
- A treasure is one row with one place. None is removed, or has its name or worth altered. A new one only appears as its floor is opened, or in an empty hiding place when its floor's restock is due. Either way, it's the one that the seed puts in that room.
- A party only acts once its turn is due, and when no other's was due earlier. Its first turn is due one turn's length after it sets out, and the rest are that far apart.
- A turn waits for every restock that's due before it or at the same time, and a restock waits for every earlier turn.
- A restock that's due is never cancelled or put off. It only counts as made once each of the floor's hiding places has a treasure or a party in it. Missed restocks are made as one only if no turn falls between them.
- Only the warden sets or ends a schedule, only for an open floor, and a new one begins after the request.
- A party that reaches a room takes all the treasure there, and no party takes treasure or a pack from a room that it hasn't just reached. With the order of turns, that gives a treasure to whoever reaches it first. A party has reached a room if it walks in and any monster is dead or sneaked past, but not if it runs past, is driven off or is beaten.
- A party can only drop its own treasure, and only in the room next to where its turn began.
- When a party leaves torches, the pack in its room gains exactly those that the party loses, apart from the one that the turn burns. For the rest of its trip, that party takes nothing from that pack. The count is only proved for putting torches down. That a pack loses just what a party picks up is only tested.
- From the step on which it turns back, a party takes nothing from any pack.
- A party sets out with the right count of open floors, and that count never changes.
- Loot is only given out once, by its player, among those who went, and only if the expedition's status is `home`. An expedition is never removed, and its status only changes as its trip ends. That a trip ends at the right time, and with the right status, is only tested.
- No change locks an opened door again, adds a lock to an open floor, alters the seed, rewrites a journal, or sends down a party for another player. Only the warden opens a floor below the first, and none is closed again.
- A player's map only gains the camp, or a room next to their own party. It never loses a room, whether their party sets out, takes a turn, comes home, is beaten or is rescued.

Proved of a restock (src/restock.stet):
- It leaves every treasure as it was. Each one that it adds has a new id and is alone in a hiding place, where no party is standing.
- It changes nothing else but the schedules and which event is next, so doors, monsters, packs, maps and the parties' dice are left alone.
- A schedule's times stay whole intervals apart, so a late restock doesn't shift the later ones.

Proved of `GET /map` and `GET /map/:floor` (src/privacy.stet):
- What they show doesn't depend on another player's map or party, or on the dungeon as it is now. That the two handlers ask for the caller's own map is only tested.
- `GET /map` lists every room on the map (src/company_routes.stet). That the drawing shows them all, with their stairs and loot, is only tested.

Checked by the compiler (package.stet):
- Only src/warden.stet can call the functions that change a role or a password, and only src/main.stet can have it do so.

Checked as each turn runs:
- A party only steps through a real, unlocked passage, into a room on an open floor. Otherwise the turn panics.
- It isn't proved that no turn panics. If one does, or the store refuses it, its party is brought home with its loot, and the log says so (src/rescue.stet). The others are at most about a minute late, however many turns are broken. Scenes test that with panics, in generated mixes of broken turns, sound ones and restocks, and the rescue itself is tested on generated damage to the party's rows.
- Nor is it proved that no restock panics. No way to make one panic is known, and there's no rescue for it, so later turns would wait.

Only tested:
- That a party does what its orders say, by a shortest way, and that its map matches the real dungeon. Parties play whole days together, and each turn is checked against a plain model (src/model.tests). The model covers the first round against a monster, and examples cover the rest.
- That restocks are made on time, and that a day goes as if each were made by itself, however far behind the server is. Generated days are checked against a plain model (src/restock.tests). Scenes cover ties, crashes and a year of missed restocks.
- That a schedule has the times that the warden asked for, that a new treasure's name and worth follow the same rules as its room's first, and that a map shows just the hiding places that its parties have seen.
- That torches that are left show on the map at once, that the journal says how many and by which order, and that other parties can take them. Scenes cover two parties that leave them together, and crashes.
- That turns come on time, even when they're tied or the server is catching up, and that a tie goes to the party that set out first.
- That players can't read each other's expeditions or journals, and that no reply gives away where another's party is. They do share the marks that parties leave on the dungeon, and the dice, which every party's turn moves on.
- That crashes skip and repeat no turn, and that a day goes the same way if the server is down or its disk is full for part of it, even if a floor is opened or a party is sent down before it has caught up.
- That rooms and their passages never change, that a map keeps its passages between trips, and that a party only goes down to a floor that was open as it set out, or at the time of its turn.
- Who the warden is after a start, which passwords and tokens then work, and that no setting takes over a player's account. Generated histories of starts are checked against a plain model, and a start is tried with crashes and other faults (src/warden.tests).
- That valid requests are accepted.
- Fights, how long a monster stays dead, locks, rests, what a fleeing or beaten party drops, the even split of loot, and levels.
