expect [0, 49, 50, 199, 200, 450].map(gold => level_for(gold)) == [1, 1, 2, 2, 3, 4]

test "what the player leaves out goes to whoever has least" {
  loot: List<(Int, Size)> = [(1, 10), (2, 100), (3, 40), (4, 50)]
  shares = share_out(loot, [:tam, :wren], [Share { treasure: 2, to: :wren }])
  expect shares.map(share => (share.treasure, share.to))
    == [(2, :wren), (4, :tam), (3, :tam), (1, :tam)]
}

test "with no wishes, shares differ by no more than the dearest treasure" (golds: List<u16>) {
  loot: List<(Int, Size)> = List.filled_by(golds.size, id => (id, Size(golds[id])))
  went: List<Hero> = [:tam, :wren, :pike, :maud]
  shares = share_out(loot, went, [])
  expect shares.map(share => share.treasure).sorted() == loot.map(((id, _)) => id)

  totals = went.map(hero => gold_for(hero, shares, loot)).sorted()
  expect totals[3] - totals[0] <= (golds.max() else 0)
}

// Restocked treasure can gather without limit in a lair where parties keep falling.
test "a hoard of thousands is shared out in turn, starting with the first who went" {
  loot: List<(Int, Size)> = List.filled_by(5_000, id => (id, Size(10)))
  went: List<Hero> = [:tam, :wren, :pike, :maud]
  expect share_out(loot, went, []).all(share => share.to == went[share.treasure % 4])
}
