const today = Situation { health_percent: 50, loot: 100, deepest_floor: 2 }

test "each condition changes at its limit" {
  expect Order { action: :rest, health_below: 51 }.applies(today)
  expect not Order { action: :rest, health_below: 50 }.applies(today)
  expect Order { action: :go_home, loot_at_least: 100 }.applies(today)
  expect not Order { action: :go_home, loot_at_least: 101 }.applies(today)
  expect Order { action: :descend, above_floor: 3 }.applies(today)
  expect not Order { action: :descend, above_floor: 2 }.applies(today)
  expect Order { action: :fight, outmatched: false }.applies(today)
  expect not Order { action: :flee, outmatched: true }.applies(today)
}

test "all of an order's conditions have to hold" {
  expect not Order { action: :go_home, health_below: 60, loot_at_least: 500 }.applies(today)
}

fn choose(orders: [Order], possible: [Action]) -> (Size, Action)? {
  first_to_follow(orders, today, [], order => possible.first_where(each => each == order.action))
}

test "an order that doesn't apply, or can't be carried out, is passed over" {
  orders =
    json.decode<Orders>(`[{"do":"go_home","health_below":20},{"do":"rest"},{"do":"explore"}]`)
  expect choose(orders, [:explore, :rest, :go_home]) == (1, :rest)
  expect choose(orders, [:explore, :go_home]) == (2, :explore)
  expect choose(orders, [:go_home]) is none
}

expect json.try_decode<Order>(`{"do":"rest","outmatched":true}`) is none

test "a hunt can name any room on floors 1 to 10, and no other" {
  var rooms = Set<Int>()
  for floor in 1..=10 {
    for at in 0..49 { rooms.add(100 * floor + 10 * (at / 7) + at % 7) }
  }

  for number in List.filled_by(2_600, at => at - 1_300) + [Int.min_value(), Int.max_value()] {
    order = json.try_decode<Order>(json.object().put("do", "hunt").put("room", number).finish())
    expect (order is not none) == rooms.has(number)
  }
}
