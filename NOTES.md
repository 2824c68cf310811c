# Notes

## Open questions
None.

## What must always hold
1. My party only plans routes through rooms on its own map, and always has the torches for the
   shortest way home that it knows. No order changes that, not even a hunt.
2. My map never loses a room, however my party's trip ends.
3. Each treasure is in exactly one place, and none is ever lost or copied. A restock only adds one
   to each empty hiding place, and never piles them up, or moves or alters another.
4. A treasure goes to the first party that reaches it after it appears, even if the server was down.
5. A door that's been opened stays open, and a dropped pack stays until someone picks it up.
6. When my party leaves torches, the pack gains exactly those that the party loses, and it never
   costs the party a way around the rooms that it fled from.
7. My party takes nothing from a pack in a room where it has left torches on this trip, and once it
   has turned back, nothing from any pack. Torches that another party picks up are that party's own,
   and may come back to mine in another room.
8. My party's turns come on time, even in a tie. However many turns are broken, mine are at most
   about a minute late, and my party is only brought home once its own turn has been seen to fail.
9. Only I can read my journal and map or divide my loot, and it's divided once, among those who
   went.
10. Only the warden opens floors. After a start that names a warden, that's only someone who has
    logged in with that name and that password.
11. No party gets into a floor before it's opened, and every floor that's open when my party sets
    out is open to it, whatever the clock did.
12. Only the warden changes when a floor is restocked, and a restock that's due is never cancelled.
13. No setting gives anyone the account of a player who was never a warden.

## Other rules

### Time
- Turns and restocks happen in one order of time. In a tie, a restock goes first, and then the party
  that set out first. Those that were missed while the server was down happen when it starts, with
  their own times.
- However many restocks have nothing to add, they don't noticeably delay a turn.
- A floor that's opened during a party's trip is still sealed for its turns that were due earlier.
- A party keeps the turn length and the levels that it set out with, and sets out at full health.
- A player can send another party down before dividing the last one's loot.

### Where a party goes
- A party only sets off for a place that it could get home from, and only its torches have to cover
  the way. It prefers the deepest floor that it has reached, and then the nearest place.
- With no order to follow and no doorway to explore, it revisits known rooms, and then goes home.
- A party that has turned back doesn't rest, leave torches or go out again. It still meets monsters.
- In judging whether it could leave any torches, a party counts only those that it's carrying, since
  a map doesn't say what's in a pack. It can leave them beside a monster that it has sneaked past.
- The torches that it then keeps for a way around aren't set aside, so its other orders, or
  exploring, may spend them. A room that it flees from later isn't allowed for either.

### Monsters
- Fleeing before the first blow is free. Fleeing later drops a pack, with half of the spare torches,
  rations and lockpicks, and the cheapest treasure. Either way, the party keeps out of that room
  until it has to go through it to get home. It goes around if its torches allow, but only keeps
  any for that when it leaves torches. If it can only avoid one of two such rooms, it avoids the one
  that it fled from first.
- A party that's driven off hasn't reached the treasure. It has to kill the monster or sneak past.
- A homeward party that flees runs past the monster. It takes a blow, and picks up nothing there.
- Nobody dies. If all four go down, the party is carried out, and keeps only its map. Its supplies
  and loot stay where it fell.
- A monster keeps its wounds. Once it's killed, its room is empty for 20 hours, whatever `TURN` is.
- The foot of each staircase has no monster or treasure of its own.

### Packs and treasure
- Packs that are dropped or left in one room become one, named for the last party to add to it. A
  party takes what fits in its bags, torches first, and leaves the rest. Treasure takes up no space.
- A journal names the players whose parties opened a door, killed a monster or dropped a pack.
- A new treasure's name and worth are drawn by the same rules as its room's first, and depend only on
  the seed, the room, and how often that room has been refilled.
- A treasure's id is the number of the room that it started in, plus 10,000 for each time that the
  room had been refilled by then. So room 126's are 126, 10126, 20126 and so on.

### The warden's settings
- An empty `WARDEN_NAME` or `WARDEN_PASSWORD` counts as not given.
- `WARDEN_PASSWORD` can't be all spaces or have a control character, though a player's password can.
- A warden's name can't have a space at either end, as at `/join`, though a login ignores those.

### Older data
- A map from before there were hiding places shows none in a room until a party looks into it again.
- A party that an earlier release sent down may have no record of which floors were open as it left.
  For the rest of that trip, a floor below the first is only open to it from its `opened_at`.
