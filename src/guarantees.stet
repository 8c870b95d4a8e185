// What a reply means for the real system behind the gauges. This states the physics a second time
// on purpose: if it shared the code's arithmetic or its choice of table, it would share its
// mistakes.
import ./curve { Curve }
import ./evidence { Evidence, Finding, Quantity }
import ./handbook { Handbook }
import ./reading { Measurement, Sample }
import ./rules { Fault, NormalRange, Rules, Sign }
import ./units { Degrees, Pressure, Psi, Temperature }

// The system as perfect instruments would find it. It needn't be within what a gauge may send.
pub spec data Truth {
  air: Psi,
  suction: Psi,
  liquid: Psi,
  dew_point: Degrees,
  bubble_point: Degrees,
  suction_line: Degrees,
  liquid_line: Degrees,
  drier_outlet: Degrees,
  ambient: Degrees,
  box: Degrees,
}

pub spec fn Truth.quantity(self, quantity: Quantity) -> Degrees {
  match quantity {
    :superheat_f => @suction_line - @dew_point
    :subcooling_f => @bubble_point - @liquid_line
    :condenser_split_f => @bubble_point - @ambient
    :evaporator_split_f => @box - @dew_point
    :drier_drop_f => @liquid_line - @drier_outlet
  }
}

// Whether this system could have given the reading, with each source within its stated error.
pub spec fn Truth.explains(self, evidence: Evidence) -> Bool {
  measured = evidence.reading
  error = evidence.accuracy
  is_near_psi(evidence.air, @air, error.atmosphere_psi)
    and is_near_psi(measured.suction_psig else @suction, @suction, error.suction_gauge_psi)
    and is_near_psi(measured.liquid_psig else @liquid, @liquid, error.liquid_gauge_psi)
    and is_near(measured.suction_line_f, @suction_line, error.pipe_clamp_f)
    and is_near(measured.liquid_line_f, @liquid_line, error.pipe_clamp_f)
    and is_near(measured.drier_outlet_f, @drier_outlet, error.pipe_clamp_f)
    and is_near(measured.ambient_f, @ambient, error.air_probe_f)
    and is_near(measured.box_f, @box, error.air_probe_f)
    and fits_table(evidence.chart.dew, @suction + @air - 14.696, @dew_point, error.chart_f)
    and fits_table(evidence.chart.bubble, @liquid + @air - 14.696, @bubble_point, error.chart_f)
}

spec fn is_near_psi(measured: Psi, actual: Psi, error: Psi) -> Bool {
  -error <= measured - actual <= error
}

// What wasn't measured could be anything.
spec fn is_near(measured: Temperature?, actual: Degrees, error: Degrees) -> Bool {
  -error <= (measured else actual) - actual <= error
}

// Beyond a table's end, all that's known is that the temperature doesn't turn back.
spec fn fits_table(line: Curve, pressure: Psi, actual: Degrees, error: Degrees) -> Bool {
  first = line.points[0]
  last = line.points[line.points.size - 1]
  if pressure < first.pressure { return actual <= first.temperature + error }
  if pressure > last.pressure { return actual >= last.temperature - error }
  is_near(line.temperature_at(pressure), actual, error)
}

proof fn lookups_bound_the_truth(line: Curve, pressure: Psi, actual: Degrees, error: Degrees) {
  require fits_table(line, pressure, actual, error)
  claim every other: Psi {
    if line.temperature_at(other) is some(found) {
      (other > pressure or found - error <= actual)
        and (other < pressure or actual <= found + error)
    }
  } by {
    curve.higher_pressure_is_never_colder(line, min(other, pressure), max(other, pressure))
  }
}

pub proof fn saturation_is_within_bounds(evidence: Evidence, truth: Truth) {
  require truth.explains(evidence)
  claim if evidence.temperature(:suction_psig) is :known(found) { found.allows(truth.dew_point) }
  claim if evidence.temperature(:liquid_psig) is :known(found) { found.allows(truth.bubble_point) }

  offset = truth.air - 14.696
  error = evidence.accuracy.chart_f
  lookups_bound_the_truth(evidence.chart.dew, truth.suction + offset, truth.dew_point, error)
  lookups_bound_the_truth(evidence.chart.bubble, truth.liquid + offset, truth.bubble_point, error)
}

pub proof fn quantity_is_within_bounds(evidence: Evidence, truth: Truth, quantity: Quantity) {
  require truth.explains(evidence)
  claim if evidence.quantity(quantity) is :known(found) { found.allows(truth.quantity(quantity)) }

  saturation_is_within_bounds(evidence, truth)
}

// The value that takes the gauges at their word is between the bounds, so those never cross.
pub proof fn value_is_within_bounds(evidence: Evidence, quantity: Quantity) {
  claim if evidence.quantity(quantity) is :known(found) { found.allows(found.value) }

  lookups_never_fall(evidence.chart.dew)
  lookups_never_fall(evidence.chart.bubble)
}

proof fn lookups_never_fall(line: Curve) {
  claim every lower: Psi {
    every higher: Psi {
      if line.temperature_at(lower) is some(a) and line.temperature_at(higher) is some(b) {
        lower > higher or a <= b
      }
    }
  } by {
    curve.higher_pressure_is_never_colder(line, min(lower, higher), max(lower, higher))
  }
}

pub proof fn vapor_uses_the_dew_table(evidence: Evidence, gauge: Pressure, pipe: Temperature) {
  require evidence.reading.suction_psig == gauge, evidence.reading.suction_line_f == pipe
  claim if evidence.chart.dew.temperature_at(gauge + evidence.air - 14.696) is some(dew_point) {
    evidence.quantity(:superheat_f) is :known(found) and found.value == pipe - dew_point
  } else {
    evidence.quantity(:superheat_f) is :off_chart
  }
}

pub proof fn liquid_uses_the_bubble_table(evidence: Evidence, gauge: Pressure, pipe: Temperature) {
  require evidence.reading.liquid_psig == gauge, evidence.reading.liquid_line_f == pipe
  claim if evidence.chart.bubble.temperature_at(gauge + evidence.air - 14.696) is some(bubble) {
    evidence.quantity(:subcooling_f) is :known(found) and found.value == bubble - pipe
  } else {
    evidence.quantity(:subcooling_f) is :off_chart
  }
}

// A dew or bubble point is its own table's answer, even if no pipe has been measured.
pub proof fn saturation_is_looked_up(evidence: Evidence) {
  spec measured = evidence.reading
  spec chart = evidence.chart
  claim is_looked_up(
    evidence.temperature(:suction_psig),
    chart.dew,
    measured.suction_psig,
    evidence.air,
  )
  claim is_looked_up(
    evidence.temperature(:liquid_psig),
    chart.bubble,
    measured.liquid_psig,
    evidence.air,
  )
}

spec fn is_looked_up(finding: Finding, line: Curve, measured: Pressure?, air: Psi) -> Bool {
  gauge = measured else return finding is :not_measured
  if is_beyond(line, gauge, air) { return finding is :off_chart }
  finding is :known(found) and line.temperature_at(gauge + air - 14.696) == found.value
}

spec fn is_beyond(line: Curve, measured: Pressure?, air: Psi) -> Bool {
  gauge = measured else return false
  not (line.points[0].pressure
    <= gauge + air - 14.696
    <= line.points[line.points.size - 1].pressure)
}

pub spec fn is_beyond_chart(evidence: Evidence, quantity: Quantity) -> Bool {
  (measured, chart) = (evidence.reading, evidence.chart)
  match quantity {
    :superheat_f | :evaporator_split_f => is_beyond(chart.dew, measured.suction_psig, evidence.air)
    :subcooling_f | :condenser_split_f =>
      is_beyond(chart.bubble, measured.liquid_psig, evidence.air)
    :drier_drop_f => false
  }
}

pub proof fn off_chart_means_beyond_the_table(evidence: Evidence, quantity: Quantity) {
  claim (evidence.quantity(quantity) is :off_chart) == is_beyond_chart(evidence, quantity)
}

// No temperature is read across a wider step than the mechanic allowed.
pub proof fn no_lookup_crosses_a_gap(book: Handbook, line: Curve, pressure: Psi) {
  require any listed in book.charts { line == listed.dew or line == listed.bubble }
  claim if line.temperature_at(pressure) is some(found) {
    any below in line.points {
      any above in line.points {
        below.pressure <= pressure <= above.pressure
          and below.temperature <= found <= above.temperature
          and above.temperature - below.temperature <= book.accuracy.chart_step_f
      }
    }
  }
}

// Whether no running system could have this superheat, subcooling or split.
pub spec fn is_impossible(number: Finding) -> Bool {
  number is :known(found) and found.high is some(high) and high < -15
}

pub spec fn is_possible(evidence: Evidence) -> Bool {
  not is_impossible(evidence.quantity(:superheat_f))
    and not is_impossible(evidence.quantity(:subcooling_f))
    and not is_impossible(evidence.quantity(:condenser_split_f))
    and not is_impossible(evidence.quantity(:evaporator_split_f))
}

pub spec fn is_stopped(rules: Rules, evidence: Evidence) -> Bool {
  (measured, chart) = (evidence.reading, evidence.chart)
  measured.suction_psig is some(suction)
    and measured.liquid_psig is some(liquid)
    and -rules.stopped_psi <= liquid - suction <= rules.stopped_psi
    and (suction + evidence.air - 14.696 >= chart.dew.points[0].pressure
      or liquid + evidence.air - 14.696 >= chart.bubble.points[0].pressure)
}

pub proof fn stops_are_seen(rules: Rules, evidence: Evidence) {
  claim rules.is_stopped(evidence) == is_stopped(rules, evidence)
}

pub spec fn count_stopped(samples: [Sample], rules: Rules, request: Evidence) -> Int {
  samples.count(sample => is_stopped(rules, request.at(sample)))
}

pub spec fn counted_samples(samples: [Sample], rules: Rules, request: Evidence) -> [Evidence] {
  samples
    .filter(sample => counts(sample, samples, rules, request))
    .map(sample => request.at(sample))
}

pub spec fn counts(sample: Sample, samples: [Sample], rules: Rules, request: Evidence) -> Bool {
  not is_stopped(rules, request.at(sample)) and every other in samples {
    if is_stopped(rules, request.at(other)) {
      sample.at_s <= other.at_s - rules.settle_s or sample.at_s >= other.at_s + rules.settle_s
    }
  }
}

pub spec fn has_sign(amount: Degrees, sign: Sign, normal: NormalRange) -> Bool {
  match sign {
    :low => amount < normal.min
    :normal => normal.min <= amount <= normal.max
    :high => amount > normal.max
    :low_or_normal => amount <= normal.max
    :normal_or_high => amount >= normal.min
  }
}

pub spec fn Truth.has(self, fault: Fault, rules: Rules) -> Bool {
  every quantity: Quantity {
    if fault.when.get(quantity) is some(sign) {
      has_sign(@quantity(quantity), sign, rules.normal.get(quantity))
    }
  }
}

pub spec fn Truth.is_healthy(self, rules: Rules) -> Bool {
  every quantity: Quantity {
    has_sign(@quantity(quantity), :normal, rules.normal.get(quantity))
  }
}

// Whether the system is healthy if the gauges are taken at their word.
pub spec fn reads_as_normal(rules: Rules, evidence: Evidence) -> Bool {
  every quantity: Quantity {
    evidence.quantity(quantity) is :known(found)
      and has_sign(found.value, :normal, rules.normal.get(quantity))
  }
}

pub proof fn abnormal_values_are_seen(rules: Rules, evidence: Evidence) {
  claim reads_as_normal(rules, evidence)
    == (rules.first_abnormal_value(evidence) is none
      and every measurement: Measurement { evidence.temperature(measurement) is :known(_) })
}

// Gauge error can't be why a fault is supported, or why it's ruled out.
pub proof fn verdict_is_true(rules: Rules, fault: Fault, evidence: Evidence, truth: Truth) {
  require truth.explains(evidence)
  claim if rules.judge(fault, evidence) is :supported { truth.has(fault, rules) }
  claim if rules.judge(fault, evidence) is :ruled_out { not truth.has(fault, rules) }

  prove every quantity: Quantity {
    if evidence.quantity(quantity) is :known(found) { found.allows(truth.quantity(quantity)) }
  } by {
    quantity_is_within_bounds(evidence, truth, quantity)
  }
}

// Whatever the rules say, nobody is sent to repair a system that may be running normally.
pub proof fn healthy_system_is_never_blamed(rules: Rules, evidence: Evidence, truth: Truth) {
  require truth.explains(evidence)
  require truth.is_healthy(rules)
  claim every fault: Fault { rules.judge(fault, evidence) is not :supported } by {
    verdict_is_true(rules, fault, evidence, truth)
  }
}

// A sign needs only the bounds that face the levels that it rules out.
pub spec fn clearly_has_sign(finding: Finding, sign: Sign, normal: NormalRange) -> Bool {
  :known(found) = finding else return false
  holds_at_low = found.low is some(low) and has_sign(low, sign, normal)
  holds_at_high = found.high is some(high) and has_sign(high, sign, normal)
  match sign {
    :low | :low_or_normal => holds_at_high
    :normal => holds_at_low and holds_at_high
    :high | :normal_or_high => holds_at_low
  }
}

proof fn clear_sign_is_supported(rules: Rules, quantity: Quantity, sign: Sign, evidence: Evidence) {
  require clearly_has_sign(evidence.quantity(quantity), sign, rules.normal.get(quantity))
  claim rules.judge_sign(quantity, sign, evidence) is :supported

  value_is_within_bounds(evidence, quantity)
}

// Caution doesn't hide a fault whose signs hold throughout their bounds, even at a table's end.
pub proof fn clear_fault_is_supported(rules: Rules, fault: Fault, evidence: Evidence) {
  require is_possible(evidence)
  require every quantity: Quantity {
    if fault.when.get(quantity) is some(sign) {
      clearly_has_sign(evidence.quantity(quantity), sign, rules.normal.get(quantity))
    }
  }

  claim rules.judge(fault, evidence) is :supported

  prove every quantity: Quantity {
    if fault.when.get(quantity) is some(sign) {
      rules.judge_sign(quantity, sign, evidence) is :supported
    }
  } by {
    if fault.when.get(quantity) is some(asked) {
      clear_sign_is_supported(rules, quantity, asked, evidence)
    }
  }
}
