import ./chart { Sketch }
import ./grid { camp }

test "a map shows known rooms, and only the doorways of the rooms beyond" {
  var chart = Chart()
  chart.record(100, Sketch { name: "hall", open: [camp, 101], locked: [110] })
  chart.record(101, Sketch { name: "lair", open: [100, 102, 111], has_loot: true })
  chart.record(111, Sketch { name: "well", open: [101, 211] })
  expect draw(chart, 1).lines()[2..6] == ["[<]-[$]- ?", " #   |", " ?  [>]", ""]
}
