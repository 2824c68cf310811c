# Notes

## Open questions
- **Should a floor that's been picked clean fill up again?** The spec doesn't say, so it doesn't.
  New treasure only comes with a new floor.
- **Which supplies have to cover the way home?** The spec says "supplies" once and "torches" once.
  Walking only burns torches here, so only they do.
- **Has a party reached a treasure if a monster drives it off?** Here it hasn't. It has to kill the
  monster or sneak past it.

## What must always hold
1. My party only plans routes through rooms that it knows.
2. My party always has the torches for the shortest way home that it knows.
3. Each treasure is in exactly one place, and none is ever lost or copied.
4. A treasure goes to the party that reaches it first, even if the server was down in between.
5. A door that's been opened stays open, and a dropped pack stays until someone picks it up.
6. Only I can read my journal or divide my loot, and it's divided once, among those who went.
7. Only the warden opens floors, and no party gets into a floor before then.
