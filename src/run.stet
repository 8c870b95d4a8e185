// Picks the samples that count, which are those that are neither stopped nor settling.
import ./evidence { Evidence }
import ./guarantees
import ./reading { Measurement, Sample, Samples, max_samples }
import ./rules { Rules }

pub type Run {
  pub readonly stopped: Int,
  pub readonly settling: Int,
  pub readonly counted: List<Evidence>,
  pub readonly last: Evidence,
  pub readonly impossible_pressure: Measurement?,  // in the first counted sample that has one
}
  claim @counted.size <= max_samples
  claim @impossible_pressure
    == @counted
      .first_where(sample => sample.impossible_pressure() is not none)
      ?.impossible_pressure()
  claim every sample in @counted { have_same_measurements(sample, @last) }
  claim if @counted.is_empty() { @last.temperature(:suction_psig) is not :not_measured }

// A single reading is a run of one sample, whose measurements are all outside the list.
pub fn Run.new(rules: Rules, request: Evidence) -> Run {
  claim if request.reading.samples is some(listed) {
    result.counted == guarantees.counted_samples(listed, rules, request)
      and result.stopped == guarantees.count_stopped(listed, rules, request)
      and result.stopped + result.settling + result.counted.size == listed.size
      and result.last == request.at(listed[listed.size - 1])
  }

  samples = request.reading.samples else [Sample { at_s: 0 }]
  (stopped, settled) = sort_out(samples, rules, request)
  counted = settled.map(sample => request.at(sample))
  impossible_pressure =
    counted.first_where(sample => sample.impossible_pressure() is not none)?.impossible_pressure()
  last = request.at(samples[samples.size - 1])
  prove every sample in samples { have_same_measurements(request.at(sample), last) } by {
    if request.reading.samples is some(listed) {
      samples_match(request, listed, sample, samples[samples.size - 1])
    }
  }

  prove every sample in counted { have_same_measurements(sample, last) }
  Run {
    stopped,
    settling: samples.size - stopped - settled.size,
    counted,
    last,
    impossible_pressure,
  }
}

// Returns how many samples are stopped, and the samples that count.
fn sort_out(samples: [Sample], rules: Rules, request: Evidence) -> (Size, List<Sample>) {
  claim result.0 == guarantees.count_stopped(samples, rules, request)
  claim result.1 == samples.filter(sample => guarantees.counts(sample, samples, rules, request))

  stops = samples.filter(sample => rules.is_stopped(request.at(sample)))
  prove every sample in samples {
    rules.is_stopped(request.at(sample)) == guarantees.is_stopped(rules, request.at(sample))
  } by {
    guarantees.stops_are_seen(rules, request.at(sample))
  }

  prove every sample in samples {
    is_counted(sample, stops, rules, request) == guarantees.counts(sample, samples, rules, request)
  }

  (stops.size, samples.filter(sample => is_counted(sample, stops, rules, request)))
}

fn is_counted(sample: Sample, stops: [Sample], rules: Rules, request: Evidence) -> Bool {
  not rules.is_stopped(request.at(sample)) and not is_near_a_stop(sample, stops, rules)
}

// This looks ahead too. The pressures take time to meet, so a stop is only seen some way in.
fn is_near_a_stop(sample: Sample, stops: [Sample], rules: Rules) -> Bool {
  stops.any(stop => (sample.at_s - stop.at_s).abs() < rules.settle_s)
}

spec fn have_same_measurements(a: Evidence, b: Evidence) -> Bool {
  every measurement: Measurement {
    (a.temperature(measurement) is :not_measured) == (b.temperature(measurement) is :not_measured)
  }
}

proof fn samples_match(request: Evidence, samples: Samples, a: Sample, b: Sample) {
  require samples.has(a), samples.has(b)
  claim have_same_measurements(request.at(a), request.at(b))
}

pub fn Run.can_decide(self) -> Bool { not @counted.is_empty() and @impossible_pressure is none }
