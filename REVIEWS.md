# Reviews

## 2027-01-07, at d222306
**No bug found.** All of this was tried on the built server, over HTTP.

- Random play: 3,600 trips (160,000 turns) on three seeds, six parties at a time, down to floor 10, with random orders, restocks and kills. The journals were checked against a separate count of every party's and pack's torches. No torch was miscounted or taken back, no party was stranded or rescued, no turn was skipped, and no treasure had two owners.
- Edges: 2 to 5 torches, 30 orders, leaving all 72, bad and extreme rooms and counts, restocks from the years 0 and 9999, odd names, and paging. Also the README's day of play.
- Callers: a stranger and another player on the private routes, a repeated idempotency key, and eight departures or divisions at once.
- Starts: changes of warden and password, naming a player as warden, bad settings, two servers on one folder, and data behind a link.
- A data file cut short: after a clean stop, the server refuses to start if writes are missing. After a kill, it takes the cut for a torn write, logs that, and goes on with what's left.
- Size: one player's 2,000 trips, with all 491 rooms and 9,500 treasures (reads under 50 ms, restart 0.3 s). 200 parties caught up about 13,000 turns in 8 s.

Not tried: older releases' data, a full disk, a clock that goes back, and the rescue, since no turn could be made to fail.

### For the owner to decide
These follow the ticket or NOTES.md, but could cost a player. Unless it says otherwise, each has `SEED=7`, the ticket's four adventurers and its first trip, and ends its orders with `go_home`.

1. **A party on its way home empties its own player's stock.** Ann sends 54 torches under leave 40 in 124, and then 54 under leave 40 in 126. The second party, going home through 124 with 9 torches and 3 steps to go, takes all 37 that are still there and carries them to camp, where they're gone. So a stock on the way to floor 10 is raided by each party that returns from stocking a deeper room. Should a homeward party leave packs alone?
2. **A party leaves the torches that it needs to go around a monster that it fled from.** On fresh data with `SEED=22`, send 54 torches under `flee` alone, then 54 under `sneak` and `flee` alone, and then 40 under `flee` and leave 72 in 106. It backs out of 124, keeps 7 torches in 106, and so has to run past two monsters, in 126 and 124, taking a blow from each. With leave 1, it goes around unhurt. A weak party could be beaten that way, and lose its loot.
3. **A party can get its own torches back through another party.** With `TURN=200ms`, and both players having made the first trip, Ann sends 20 torches under leave 5 in 123 and hunt 126. About 0.45 s later, Bob sends 6 under leave 1 in 123 and leave 72 in 122. His party takes her 5 and leaves 4 in 122, which hers takes on its way home. NOTES.md allows it, though rule 16 says "never".
4. **The drawing hides a stock in a room with stairs.** After leave 8 in 124, it shows `[>]` and no `[$]`, though `GET /map` has `has_loot`. Two of every three rooms on the way down have stairs.
5. **An order is passed over without a word, though the pack there would pay for it.** With 8 torches lying in 124, a party with 7 under leave 2 in 124 goes 122 (6), 0 (5).

README.md also says that there's no rescue for a restock that panics, which would hold up every party. No way to cause that was found.

## 2027-01-07, a second look, at 08f7b23
**No bug found.** This looked where the review above didn't, again on the built server, over HTTP.

- Upgrades: data from each of the five earlier releases, and through all of them in turn, stopped or killed with six parties out. No journal, map, share, token or treasure was lost, and no turn was skipped. Also an older warden with odd passwords, behind a proxy and with `HOSTS`, and a handover by `STET_TAKE_OVER` with a new password.
- No room to save: writes that failed for 80 s (by a limit on file size, not a really full disk), and `STET_MEMORY=64M`, which 10,000 trips filled. Departures got 507, nobody was rescued by mistake, and every party that was out came home.
- The clock, shifted for the server alone: four trips over three days at `TURN=10m` with a daily restock, a lair a minute before and after its 20 hours, an hour back, and a year ahead.
- The rescue, on data from which a scratch build had removed room 224. Each broken party came home, and one that had loot could divide it.
- Random play: 1,350 trips (63,000 turns) on three seeds, down to floor 10, with restocks. A separate model checked loot, division, levels, rations, lockpicks, what's dropped in flight, when a party rests or goes home, kills, and the drawing against the map.
- Input: another player's paging cursor, odd JSON in orders, time zones in `from`, and extreme seeds. Also a logout followed by a kill, and stops during a catch-up.

README.md's account of what's proved wasn't checked again, as the issue asked.

### For the owner to decide
These add to the list above. Each has `SEED=7` and the ticket's four adventurers.

1. **What's done while the clock is fast waits for the clock to get there.** Start with the clock a year ahead, open floor 2, send Bob's party, and restart with the right time. `GET /floors` lists floor 2, and `PUT /floors/2` answers 200, but a party under `descend` finds that "the stairs down bear the warden's seal". Bob gets 409 `still_out`, and floor 1's restock, set for every second, is next due in a year. The warden can replace the schedule, but no route mends the other two. Setting the clock back an hour likewise seals a floor that was just opened, and stops the parties that are out. Should the warden be able to mend these?
2. **After an upgrade, a hunt ignores the hiding places that the player had already found.** Ann makes the first trip on 7be8a0c, taking the treasures of 103, 115 and 126. After an upgrade and a restock, she sends 20 torches under hunt 126, `hunt` and `go_home`. The journal is 122 (19), 0 (18), and doesn't say why. NOTES.md allows it, but it costs her the day.
3. **Several broken turns hold everyone up for 30 s each.** With room 224 removed, send six parties under `descend`, 1.1 s apart at `TURN=5s`, while a seventh is out at `TURN=1s`. The seventh fell about three minutes behind. Rule 8's "about a minute" holds for each broken turn, but one fault can break many. It took damaged data to cause this.
