const today = Situation { health_percent: 50, loot: 100, deepest_floor: 2 }

test "each condition changes at its limit" {
  expect Order { action: :rest, health_below: 51 }.applies(today)
  expect not Order { action: :rest, health_below: 50 }.applies(today)
  expect Order { action: :go_home, loot_at_least: 100 }.applies(today)
  expect not Order { action: :go_home, loot_at_least: 101 }.applies(today)
  expect Order { action: :descend, above_floor: 3 }.applies(today)
  expect not Order { action: :descend, above_floor: 2 }.applies(today)
  expect Order { action: :fight, outmatched: false }.applies(today)
  expect not Order { action: :flee, outmatched: true }.applies(today)
}

test "all of an order's conditions have to hold" {
  expect not Order { action: :go_home, health_below: 60, loot_at_least: 500 }.applies(today)
}

test "an order that doesn't apply, or can't be carried out, is passed over" {
  orders =
    json.decode<Orders>(`[{"do":"go_home","health_below":20},{"do":"rest"},{"do":"explore"}]`)
  expect first_to_follow(orders, today, [:explore, :rest, :go_home]) == 1
  expect first_to_follow(orders, today, [:explore, :go_home]) == 2
  expect first_to_follow(orders, today, [:go_home]) is none
}

expect json.try_decode<Order>(`{"do":"rest","outmatched":true}`) is none
