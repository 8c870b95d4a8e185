// Why the server is no more cautious than it has to be. For each bound, this builds a system that
// could have given the reading and that reaches the bound.
import ./curve { Curve }
import ./evidence { Evidence, Quantity }
import ./guarantees { Truth, has_sign }
import ./rules { Fault, NormalRange, Rules, Sign }
import ./units { Degrees, Pressure, Psi, Temperature }

// Whether every system that could have given the reading has this fault. A pressure that's beyond
// its chart supports nothing, however far beyond it is, and nor does an impossible reading.
pub spec fn is_certain(rules: Rules, fault: Fault, evidence: Evidence) -> Bool {
  every truth: Truth {
    if truth.explains(evidence) { truth.has(fault, rules) }
  }
    and every quantity: Quantity {
      fault.when.get(quantity) is none or not guarantees.is_beyond_chart(evidence, quantity)
    }
    and guarantees.is_possible(evidence)
}

pub proof fn certain_fault_is_supported(rules: Rules, fault: Fault, evidence: Evidence) {
  require is_certain(rules, fault, evidence)
  claim rules.judge(fault, evidence) is :supported

  prove every quantity: Quantity {
    if fault.when.get(quantity) is some(sign) {
      guarantees.clearly_has_sign(evidence.quantity(quantity), sign, rules.normal.get(quantity))
    }
  } by {
    if fault.when.get(quantity) is some(asked) {
      certain_sign_is_clear(evidence, quantity, asked, rules.normal.get(quantity))
    }
  }

  guarantees.clear_fault_is_supported(rules, fault, evidence)
}

proof fn certain_sign_is_clear(
  evidence: Evidence,
  quantity: Quantity,
  sign: Sign,
  normal: NormalRange,
) {
  require every truth: Truth {
    if truth.explains(evidence) { has_sign(truth.quantity(quantity), sign, normal) }
  }

  require evidence.quantity(quantity) is not :off_chart
  claim guarantees.clearly_has_sign(evidence.quantity(quantity), sign, normal)

  spec distance = max(0, max(-normal.min, normal.max))
  worst_case_is_extreme(evidence, quantity, false, distance)
  worst_case_is_extreme(evidence, quantity, true, distance)
}

// No bound could be tightened, and one is left out only if the truth could be any distance away.
pub proof fn bounds_are_reached(evidence: Evidence, quantity: Quantity, distance: Degrees) {
  claim if evidence.quantity(quantity) is :known(found) {
    any truth: Truth {
      truth.explains(evidence)
        and if found.low is some(low) {
          truth.quantity(quantity) == low
        } else {
          truth.quantity(quantity) < -distance
        }
    }
  }

  claim if evidence.quantity(quantity) is :known(found) {
    any truth: Truth {
      truth.explains(evidence)
        and if found.high is some(high) {
          truth.quantity(quantity) == high
        } else {
          truth.quantity(quantity) > distance
        }
    }
  }

  worst_case_is_extreme(evidence, quantity, false, max(distance, 0))
  worst_case_is_extreme(evidence, quantity, true, max(distance, 0))
}

// Heat flows from the box into the evaporator, and from the condenser into the air. No fault is
// supported or ruled out if the charts put either coil over 15 degrees on the wrong side of its
// air.
pub proof fn no_verdict_has_heat_flowing_uphill(rules: Rules, fault: Fault, evidence: Evidence) {
  require rules.judge(fault, evidence) is not :undecided
  claim guarantees.is_beyond_chart(evidence, :evaporator_split_f) or any truth: Truth {
    truth.explains(evidence) and truth.dew_point <= truth.box + 15
  }

  claim guarantees.is_beyond_chart(evidence, :condenser_split_f) or any truth: Truth {
    truth.explains(evidence) and truth.bubble_point >= truth.ambient - 15
  }

  worst_case_is_extreme(evidence, :evaporator_split_f, true, 0)
  worst_case_is_extreme(evidence, :condenser_split_f, true, 0)
}

proof fn worst_case_is_extreme(
  evidence: Evidence,
  quantity: Quantity,
  is_high: Bool,
  distance: Degrees,
) {
  require distance >= 0

  // 100,000 is more than any temperature and its error, so the other side can't cancel it.
  spec truth = worst_case(evidence, quantity, is_high, distance + 100_000)
  spec amount = truth.quantity(quantity)
  spec is_far = if is_high { amount > distance } else { amount < -distance }
  claim truth.explains(evidence)
  claim match evidence.quantity(quantity) {
    :known(found) => match if is_high { found.high } else { found.low } {
      some(bound) => amount == bound
      none => is_far
    }
    :not_measured => is_far
    :off_chart => true
  }
}

// The system in which every error pushes this quantity the same way. What has no limit is `far`.
spec fn worst_case(evidence: Evidence, quantity: Quantity, is_high: Bool, far: Degrees) -> Truth {
  (measured, chart, error) = (evidence.reading, evidence.chart, evidence.accuracy)

  // The quantity's warmer measurement moves with it, and all of the others move against it.
  suction_up = (quantity.warmer == :suction_psig) == is_high
  liquid_up = (quantity.warmer == :liquid_psig) == is_high
  suction_line_up = (quantity.warmer == :suction_line_f) == is_high
  liquid_line_up = (quantity.warmer == :liquid_line_f) == is_high
  box_up = (quantity.warmer == :box_f) == is_high

  // No quantity has both pressures, and this is the suction's direction too if it has that one.
  air = pushed_psi(evidence.air, error.atmosphere_psi, liquid_up)
  offset = air - 14.696
  suction = worst_gauge(measured.suction_psig, error.suction_gauge_psi, suction_up)
  liquid = worst_gauge(measured.liquid_psig, error.liquid_gauge_psi, liquid_up)
  Truth {
    air,
    suction,
    liquid,
    dew_point: worst_saturation(chart.dew, suction + offset, error.chart_f, suction_up, far),
    bubble_point: worst_saturation(chart.bubble, liquid + offset, error.chart_f, liquid_up, far),
    suction_line: worst_probe(measured.suction_line_f, error.pipe_clamp_f, suction_line_up, far),
    liquid_line: worst_probe(measured.liquid_line_f, error.pipe_clamp_f, liquid_line_up, far),
    drier_outlet: worst_probe(measured.drier_outlet_f, error.pipe_clamp_f, not is_high, far),
    ambient: worst_probe(measured.ambient_f, error.air_probe_f, not is_high, far),
    box: worst_probe(measured.box_f, error.air_probe_f, box_up, far),
  }
}

spec fn pushed_psi(measured: Psi, error: Psi, is_up: Bool) -> Psi {
  if is_up { measured + error } else { measured - error }
}

spec fn worst_gauge(measured: Pressure?, error: Psi, is_up: Bool) -> Psi {
  gauge = measured else return if is_up { 100_000 } else { -100_000 }
  pushed_psi(gauge, error, is_up)
}

spec fn worst_probe(measured: Temperature?, error: Degrees, is_up: Bool, far: Degrees) -> Degrees {
  degrees = measured else return if is_up { far } else { -far }
  if is_up { degrees + error } else { degrees - error }
}

spec fn worst_saturation(
  line: Curve,
  pressure: Psi,
  error: Degrees,
  is_up: Bool,
  far: Degrees,
) -> Degrees {
  first = line.points[0]
  last = line.points[line.points.size - 1]
  if pressure < first.pressure {
    return if is_up { first.temperature + error } else { -far }
  }

  if pressure > last.pressure {
    return if is_up { far } else { last.temperature - error }
  }

  worst_probe(line.temperature_at(pressure), error, is_up, far)
}
