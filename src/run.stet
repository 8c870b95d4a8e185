// Several minutes of samples, and what they show together.
import ./evidence { Evidence }
import ./reading { Sample }
import ./rules { Rules }

pub type Run {
  pub readonly stopped: Size,
  pub readonly settling: Size,
  pub readonly counted: List<Evidence>,
}

// `request` has the measurements that hold for every sample.
pub fn Run.new(rules: Rules, request: Evidence, samples: [Sample]) -> Run {
  stops = samples.filter(sample => rules.is_stopped(request.at(sample)))
  running = samples.filter(sample => not rules.is_stopped(request.at(sample)))
  settled = running.filter(sample => not stops.any(stop => is_soon_after(sample, stop, rules)))
  Run {
    stopped: stops.size,
    settling: running.size - settled.size,
    counted: settled.map(sample => request.at(sample)),
  }
}

fn is_soon_after(sample: Sample, stop: Sample, rules: Rules) -> Bool {
  0 < sample.at_s - stop.at_s < rules.settle_s
}
