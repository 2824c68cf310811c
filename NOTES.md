# Notes

## Open questions
None.

## What must always hold
1. My party only plans routes through rooms that it knows.
2. My party always has the torches for the shortest way home that it knows.
3. Each treasure is in exactly one place, and none is ever lost or copied.
4. A treasure goes to the first party that reaches it after it appears, even if the server was down.
5. A door that's been opened stays open, and a dropped pack stays until someone picks it up.
6. Only I can read my journal and map or divide my loot, and it's divided once, among those who
   went.
7. Only the warden opens floors, and no party gets into a floor before then.
8. My party's turns come on time, even in a tie. However many turns are broken, mine are at most
   about a minute late, and my party is only brought home once its own turn has been seen to fail.
9. My map never loses a room, however my party's trip ends.
10. After a start that names a warden, only someone who has logged in with that name and that
    password can open a floor.
11. No setting gives anyone the account of a player who was never a warden.
12. A restock only adds one treasure to each empty hiding place. It never piles them up, or moves,
    copies or alters another.
13. A hunting party uses only its own map, and always has the torches to get home.
14. Only the warden changes when a floor is restocked, and a restock that's due is never cancelled.
15. When my party leaves torches, the pack gains exactly those that it puts down, and it loses them.
16. Once my party has left torches in a room, it takes nothing from that room's pack for the rest of
    its trip. Any that another party picks up are that party's own, and may come back to mine in
    another room.
17. A party that has turned back takes nothing from any pack.
18. Leaving torches never costs my party a way around the rooms that it fled from.
19. Every floor that's open when my party sets out is open to it, whatever the clock did.

## Other rules
- An empty `WARDEN_NAME` or `WARDEN_PASSWORD` counts as not given.
- `WARDEN_PASSWORD` can't be all spaces or have a control character, though a player's password can.
- A warden's name can't have a space at either end, as at `/join`, though a login ignores those.
- The dungeon has 10 floors of 49 rooms, since the fullest bags barely reach the tenth. The first is
  open from the start, and the warden opens the rest in order.
- A restock leaves doors, monsters, packs, maps and the parties' dice alone.
- A new treasure's name and worth are drawn by the same rules as its room's first, and depend only on
  the seed, the room, and how often that room has been refilled.
- A treasure's id is the number of the room that it started in, plus 10,000 for each time that the
  room had been refilled by then. So room 126's are 126, 10126, 20126 and so on.
- Restocks and turns happen in one order of time, and a restock goes first in a tie. Restocks that
  were missed while the server was down are made at their own times, among the missed turns.
- However many restocks have nothing to add, they don't noticeably delay a turn.
- A map from before there were hiding places shows none in a room until a party looks into it again.
- Supplies are free, and only bag sizes limit them. A party pools them, and needs two torches to go.
- Only torches have to cover the way home.
- A party has at most 30 orders, and a player at most 2,000 expeditions.
- If two turns are due at the same moment, the party that set out first goes first.
- Turns that were missed while the server was down are played when it starts, with their own times.
- A floor that's opened during a party's trip is still sealed for its turns that were due earlier.
- A party that was already out at the upgrade that brought rule 19 has no record of which floors
  were open as it left. For the rest of that trip, a floor is only open to it from its `opened_at`.
- A party keeps the turn length that it set out with, even if `TURN` changes.
- Each party starts with all that its player's earlier ones mapped. Players don't share maps.
- A party only sets off for a place that it could get home from. It prefers the deepest floor that
  it has reached, and then the nearest place.
- `salvage` and `hunt` don't take a party back to a room that it has been in on this trip.
- An order to leave torches is done once the party has left any, even if it asked for more.
- The torches that a party keeps for a way around aren't set aside, so its other orders, or
  exploring, may then spend them. A room that it flees from later isn't allowed for either.
- In judging whether it could leave any, a party counts only the torches that it's carrying, since a
  map doesn't say what's in a pack.
- A party can leave torches beside a monster that it has sneaked past.
- With no order to follow and no doorway to explore, it revisits known rooms, and then goes home.
- A party that has turned back doesn't rest, follow an order to leave torches or go out again. It
  still meets monsters and takes treasure.
- Fleeing before the first blow is free. Fleeing later drops a pack, with half of the spare torches,
  rations and lockpicks, and the cheapest treasure. Either way, the party keeps out of that room
  until it has to go through it to get home. It goes around if its torches allow, but only keeps
  any for that when it leaves torches. If it can only avoid one of two such rooms, it avoids the one
  that it fled from first.
- A party that's driven off hasn't reached the treasure. It has to kill the monster or sneak past.
- A homeward party that flees runs past the monster. It takes a blow, and picks up nothing there.
- Nobody dies. If all four go down, the party is carried out, and keeps only its map. Its supplies
  and loot stay where it fell. Adventurers always set out at full health.
- A party whose turn can't be played comes home with its loot and its map.
- Packs that are dropped or left in one room become one, named for the last party to add to it. A
  party takes what fits in its bags, torches first, and leaves the rest. Treasure takes up no space.
- A monster keeps its wounds. Once it's killed, its room is empty for 20 hours, whatever `TURN` is.
- The foot of each staircase has no monster or treasure of its own.
- A journal names the players whose parties opened a door, killed a monster or dropped a pack.
- A player can send another party down before dividing the last one's loot. Levels are set as a
  party leaves.
