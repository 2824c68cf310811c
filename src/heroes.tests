fn bags_for(heroes: [Hero], torches: Count) -> List<Bag> {
  heroes.map(adventurer => Bag { adventurer, torches })
}

test "a party is four different adventurers" {
  expect packing_fault(bags_for([:tam, :wren, :pike, :maud], 5)) is none
  expect packing_fault(bags_for([:tam, :wren, :pike], 5)) == :not_four
  expect packing_fault(bags_for([:tam, :wren, :pike, :maud, :gorm], 5)) == :not_four
  expect packing_fault(bags_for([:tam, :wren, :pike, :tam], 5)) == :picked_twice
}

test "everything in a bag counts toward its size" {
  others = bags_for([:wren, :pike, :maud], 0)
  full = Bag { adventurer: :tam, torches: 20, rations: 3, lockpicks: 1 }
  expect packing_fault(others + [full]) is none
  expect packing_fault(others + [Bag { ..full, rations: 4 }]) == :overfull
  expect packing_fault(others + [Bag { ..full, lockpicks: 2 }]) == :overfull
}

test "a party needs a torch to go down and a torch to come back" {
  others = bags_for([:wren, :pike, :maud], 0)
  expect packing_fault(others + bags_for([:tam], 1)) == :too_few_torches
  expect packing_fault(others + bags_for([:tam], 2)) is none
}

test "health stays between nothing and full" {
  var wren = Member(:wren, 2)
  wren.hurt(99)
  expect wren.health == 0 and not wren.is_standing()
  wren.heal(99)
  expect wren.health == 13
}
