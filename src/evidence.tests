import ./estimate { around }
import ./fixtures { blend, gauges, margins, unmeasured }

fn find(quantity: Quantity, sent: Reading) -> Finding {
  Evidence(sent, blend(), gauges).quantity(quantity)
}

test "vapor uses the dew table, liquid uses the bubble table, and their errors add up" {
  sent = Reading { ..margins(12, 8), ambient_f: 75, box_f: 38, drier_outlet_f: 91 }
  expect find(:superheat_f, sent) == :known(around(12, 2))
  expect find(:subcooling_f, sent) == :known(around(8, 2.5))
  expect find(:condenser_split_f, sent) == :known(around(25, 3))
  expect find(:evaporator_split_f, sent) == :known(around(13, 2.5))
  expect find(:drier_drop_f, sent) == :known(around(1, 2))
}

test "a gauge reads 2.468 psi high at 5000 feet" {
  sent = Reading { ..margins(12, 8), altitude_ft: 5000 }
  expect find(:superheat_f, sent) == :known(around(13.23, 2))
  expect find(:subcooling_f, sent) == :known(around(6.77, 2.5))
}

test "a pressure beyond its table spoils only its own margin" {
  sent = Reading { ..margins(12, 8), liquid_psig: each(19.999, 320.001) }
  expect find(:subcooling_f, sent) == :off_chart
  expect find(:superheat_f, sent) == :known(around(12, 2))
}

test "altitude can put a pressure beyond the table" {
  expect find(:superheat_f, Reading { ..margins(12, 8), suction_psig: 2, altitude_ft: 5000 })
    == :off_chart
}

test "a table's end comes back exactly, with no bound on its far side" {
  sent = Reading { ..margins(12, 8), suction_psig: 0, liquid_psig: 320 }
  expect find(:superheat_f, sent) == :known(Estimate { value: 37, low: 35, high: none })
  expect find(:subcooling_f, sent) == :known(Estimate { value: 58, low: 55.5, high: none })
}

test "a margin needs both of its measurements" {
  sent = Reading { ..unmeasured(), suction_psig: 50, liquid_line_f: 90 }
  expect find(each(Quantity.all), sent) == :not_measured
}
