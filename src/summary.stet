// Sums up a run's numbers over its counted samples.
import ./estimate
import ./evidence { Evidence, Finding, Quantity }
import ./reading { Measurement }
import ./rules { Rules }
import ./run { Run }

pub fn temperature(run: Run, measurement: Measurement) -> Finding {
  claim run.counted.is_empty() or sums_up(result, temperatures(run.counted, measurement))

  sum_up(run, sample => sample.temperature(measurement))
}

pub fn quantity(run: Run, quantity: Quantity) -> Finding {
  claim run.counted.is_empty() or sums_up(result, quantities(run.counted, quantity))

  sum_up(run, sample => sample.quantity(quantity))
}

fn sum_up(run: Run, number_in: fn(Evidence) -> Finding) -> Finding {
  match run.counted[..] {
    [] => number_in(run.last)
    // `combine` would give the same, but this spares a single reading the lists that it builds.
    [only] => number_in(only)
    else => combine(run.counted.map(sample => number_in(sample)))
  }
}

fn combine(findings: [Finding]) -> Finding {
  claim sums_up(result, findings)

  if findings.has(:off_chart) { return :off_chart }
  if findings.has(:not_measured) { return :not_measured }
  prove if not findings.is_empty() { findings[0].estimate() is not none }
  :known(estimate.covering(findings.filter_map(finding => finding.estimate())))
}

// Returns the quantities that moved by more than `steady_f`, beyond gauge error.
pub fn unsteady(run: Run, rules: Rules) -> List<Quantity> {
  if not run.can_decide() { return [] }
  Quantity.all.filter(quantity => {
    found = run.counted.filter_map(sample => sample.quantity(quantity).estimate())
    found.any(one => found.any(another => one.is_above(another, rules.steady_f)))
  })
}

// A number is off_chart if any sample's is. If they all have it, it covers theirs.
pub spec fn sums_up(whole: Finding, parts: [Finding]) -> Bool {
  (whole is :off_chart) == parts.has(:off_chart)
    and (whole is :known(_)) == every part in parts { part is :known(_) }
    and if whole is :known(found) { found.covers(parts.filter_map(part => part.estimate())) }
}

pub spec fn temperatures(samples: [Evidence], measurement: Measurement) -> [Finding] {
  samples.map(sample => sample.temperature(measurement))
}

pub spec fn quantities(samples: [Evidence], quantity: Quantity) -> [Finding] {
  samples.map(sample => sample.quantity(quantity))
}

pub proof fn sample_has_the_runs_measurements(run: Run, sample: Evidence) {
  require run.counted.has(sample)
  claim every measurement: Measurement {
    temperature(run, measurement) is :off_chart
      or (sample.temperature(measurement) is :known(_))
        == (temperature(run, measurement) is :known(_))
  }
}
