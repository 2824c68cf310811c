# Send the Party Down

A dungeon game, played over HTTP, in which adventurers explore on their own under your standing orders.
