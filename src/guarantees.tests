import ./fixtures { blend, gauges, margins }

spec fn worst() -> Truth {
  Truth {
    air: 15.196,
    suction: 51,
    liquid: 222,
    dew_point: 26,
    bubble_point: 101.5,
    suction_line: 36,
    liquid_line: 91,
    drier_outlet: 90,
    ambient: 75,
    box: 38,
  }
}

// The proofs would say nothing if no system could explain a reading.
test "a system with every error at its worst explains the reading, and reaches the bounds" {
  (sent, chart) = (margins(12, 8), blend())
  seen = Evidence(sent, chart, gauges)
  claim worst().explains(seen)
  claim not Truth { ..worst(), dew_point: 26.01 }.explains(seen)
  claim worst().quantity(:superheat_f) == 10 and worst().quantity(:subcooling_f) == 10.5
  expect seen.quantity(:superheat_f) is :known(superheat) and superheat.low == 10
  expect seen.quantity(:subcooling_f) is :known(subcooling) and subcooling.high == 10.5
}
