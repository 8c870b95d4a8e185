// Several minutes of samples, and what they show together.
import ./estimate { Estimate }
import ./evidence { Evidence, Finding, Quantity }
import ./reading { Measurement, Sample }
import ./rules { Rules }

pub type Run {
  pub readonly stopped: Size,
  pub readonly settling: Size,
  pub readonly counted: List<Evidence>,
  pub readonly last: Evidence,
}

// `request` has the measurements that hold for every sample.
pub fn Run.new(rules: Rules, request: Evidence, samples: [Sample]) -> Run {
  require not samples.is_empty()

  stops = samples.filter(sample => rules.is_stopped(request.at(sample)))
  running = samples.filter(sample => not rules.is_stopped(request.at(sample)))
  settled = running.filter(sample => not stops.any(stop => is_soon_after(sample, stop, rules)))
  Run {
    stopped: stops.size,
    settling: running.size - settled.size,
    counted: settled.map(sample => request.at(sample)),
    last: request.at(samples[samples.size - 1]),
  }
}

fn is_soon_after(sample: Sample, stop: Sample, rules: Rules) -> Bool {
  0 < sample.at_s - stop.at_s < rules.settle_s
}

pub fn Run.temperature(self, measurement: Measurement) -> Finding {
  if @counted.is_empty() { return @last.temperature(measurement) }
  combine(@counted.map(sample => sample.temperature(measurement)))
}

pub fn Run.quantity(self, quantity: Quantity) -> Finding {
  if @counted.is_empty() { return @last.quantity(quantity) }
  combine(@counted.map(sample => sample.quantity(quantity)))
}

fn combine(findings: [Finding]) -> Finding {
  if findings.has(:off_chart) { return :off_chart }
  if findings.has(:not_measured) { return :not_measured }
  :known(estimate.covering(findings.filter_map(finding => finding.estimate())))
}

// Returns the quantities that moved by more than `steady_f`, beyond gauge error.
pub fn Run.unsteady(self, rules: Rules) -> List<Quantity> {
  Quantity.all.filter(quantity => {
    found = @counted.filter_map(sample => sample.quantity(quantity).estimate())
    found.any(one => found.any(another => one.is_above(another, rules.steady_f)))
  })
}
