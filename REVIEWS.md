# Reviews

## 2027-01-07, at d222306
**No bug found.** All of this was tried on the built server, over HTTP.

- Random play: 3,600 trips (160,000 turns) on three seeds, six parties at a time, down to floor 10, with random orders, restocks and kills. The journals were checked against a separate count of every party's and pack's torches. No torch was miscounted or taken back, no party was stranded or rescued, no turn was skipped, and no treasure had two owners.
- Edges: 2 to 5 torches, 30 orders, leaving all 72, bad and extreme rooms and counts, restocks from the years 0 and 9999, odd names, and paging. Also the README's day of play.
- Callers: a stranger and another player on the private routes, a repeated idempotency key, and eight departures or divisions at once.
- Starts: changes of warden and password, naming a player as warden, bad settings, two servers on one folder, and data behind a link.
- A data file cut short: after a clean stop, the server refuses to start if writes are missing. After a kill, it takes the cut for a torn write, logs that, and goes on with what's left.
- Size: one player's 2,000 trips, with all 491 rooms and 9,500 treasures (reads under 50 ms, restart 0.3 s). 200 parties caught up about 13,000 turns in 8 s.

Not tried: older releases' data, a full disk, a clock that goes back, and the rescue, since no turn could be made to fail.

### For the owner to decide
These follow the ticket or NOTES.md, but could cost a player. Unless it says otherwise, each has `SEED=7`, the ticket's four adventurers and its first trip, and ends its orders with `go_home`.

1. **A party on its way home empties its own player's stock.** Ann sends 54 torches under leave 40 in 124, and then 54 under leave 40 in 126. The second party, going home through 124 with 9 torches and 3 steps to go, takes all 37 that are still there and carries them to camp, where they're gone. So a stock on the way to floor 10 is raided by each party that returns from stocking a deeper room. Should a homeward party leave packs alone?
2. **A party leaves the torches that it needs to go around a monster that it fled from.** On fresh data with `SEED=22`, send 54 torches under `flee` alone, then 54 under `sneak` and `flee` alone, and then 40 under `flee` and leave 72 in 106. It backs out of 124, keeps 7 torches in 106, and so has to run past two monsters, in 126 and 124, taking a blow from each. With leave 1, it goes around unhurt. A weak party could be beaten that way, and lose its loot.
3. **A party can get its own torches back through another party.** With `TURN=200ms`, and both players having made the first trip, Ann sends 20 torches under leave 5 in 123 and hunt 126. About 0.45 s later, Bob sends 6 under leave 1 in 123 and leave 72 in 122. His party takes her 5 and leaves 4 in 122, which hers takes on its way home. NOTES.md allows it, though rule 16 says "never".
4. **The drawing hides a stock in a room with stairs.** After leave 8 in 124, it shows `[>]` and no `[$]`, though `GET /map` has `has_loot`. Two of every three rooms on the way down have stairs.
5. **An order is passed over without a word, though the pack there would pay for it.** With 8 torches lying in 124, a party with 7 under leave 2 in 124 goes 122 (6), 0 (5).

README.md also says that there's no rescue for a restock that panics, which would hold up every party. No way to cause that was found.
