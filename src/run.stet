// Several minutes of samples, and what they show together.
import ./evidence { Evidence }
import ./guarantees
import ./reading { Measurement, Sample, Samples, max_samples }
import ./rules { Fault, Rules, abnormal_numbers }

pub type Run {
  pub readonly stopped: Int,
  pub readonly settling: Int,
  pub readonly counted: List<Evidence>,
  pub readonly last: Evidence,
  pub readonly impossible_pressure: Measurement?,  // in the first counted sample that has one
}
  claim @counted.size <= max_samples
  claim @impossible_pressure
    == @counted
      .first_where(sample => sample.impossible_pressure() is not none)
      ?.impossible_pressure()
  claim every sample in @counted { have_same_measurements(sample, @last) }
  claim if @counted.is_empty() { @last.temperature(:suction_psig) is not :not_measured }

// A single reading is a run of one sample, whose measurements are all outside the list.
pub fn Run.new(rules: Rules, request: Evidence) -> Run {
  claim if request.reading.samples is some(listed) {
    result.counted == guarantees.counted_samples(listed, rules, request)
      and result.stopped == guarantees.count_stopped(listed, rules, request)
      and result.stopped + result.settling + result.counted.size == listed.size
      and result.last == request.at(listed[listed.size - 1])
  }

  samples = request.reading.samples else [Sample { at_s: 0 }]
  (stopped, settled) = sort_out(samples, rules, request)
  counted = settled.map(sample => request.at(sample))
  impossible_pressure =
    counted.first_where(sample => sample.impossible_pressure() is not none)?.impossible_pressure()
  last = request.at(samples[samples.size - 1])
  prove every sample in samples { have_same_measurements(request.at(sample), last) } by {
    if request.reading.samples is some(listed) {
      samples_match(request, listed, sample, samples[samples.size - 1])
    }
  }

  prove every sample in counted { have_same_measurements(sample, last) }
  Run {
    stopped,
    settling: samples.size - stopped - settled.size,
    counted,
    last,
    impossible_pressure,
  }
}

// Returns how many samples are stopped, and the samples that count.
fn sort_out(samples: [Sample], rules: Rules, request: Evidence) -> (Size, List<Sample>) {
  claim result.0 == guarantees.count_stopped(samples, rules, request)
  claim result.1 == samples.filter(sample => guarantees.counts(sample, samples, rules, request))

  stops = samples.filter(sample => rules.is_stopped(request.at(sample)))
  prove every sample in samples {
    rules.is_stopped(request.at(sample)) == guarantees.is_stopped(rules, request.at(sample))
  } by {
    guarantees.stops_are_seen(rules, request.at(sample))
  }

  prove every sample in samples {
    is_counted(sample, stops, rules, request) == guarantees.counts(sample, samples, rules, request)
  }

  (stops.size, samples.filter(sample => is_counted(sample, stops, rules, request)))
}

fn is_counted(sample: Sample, stops: [Sample], rules: Rules, request: Evidence) -> Bool {
  not rules.is_stopped(request.at(sample)) and not is_near_a_stop(sample, stops, rules)
}

// This looks ahead too. The pressures take time to meet, so a stop is only seen some way in.
fn is_near_a_stop(sample: Sample, stops: [Sample], rules: Rules) -> Bool {
  stops.any(stop => (sample.at_s - stop.at_s).abs() < rules.settle_s)
}

spec fn have_same_measurements(a: Evidence, b: Evidence) -> Bool {
  every measurement: Measurement {
    (a.temperature(measurement) is :not_measured) == (b.temperature(measurement) is :not_measured)
  }
}

proof fn samples_match(request: Evidence, samples: Samples, a: Sample, b: Sample) {
  require samples.has(a), samples.has(b)
  claim have_same_measurements(request.at(a), request.at(b))
}

pub fn Run.can_decide(self) -> Bool { not @counted.is_empty() and @impossible_pressure is none }

// A fault is at_times if some of the counted samples support it, and not all.
pub type Outcome = throughout | at_times | undecided | ruled_out

pub fn Run.judge(self, fault: Fault, rules: Rules) -> Outcome {
  claim (result is :throughout)
    == (@can_decide() and every sample in @counted { rules.judge(fault, sample) is :supported })
  claim (result is :throughout | :at_times)
    == (@can_decide() and any sample in @counted { rules.judge(fault, sample) is :supported })
  claim (result is :ruled_out)
    == (@can_decide() and every sample in @counted { rules.judge(fault, sample) is :ruled_out })

  if not @can_decide() { return :undecided }

  var always_supported = true, ever_supported = false, ever_undecided = false
  for at, sample in @counted {
    invariant always_supported
      == every done in @counted[..at] { rules.judge(fault, done) is :supported }
    invariant ever_supported
      == any done in @counted[..at] { rules.judge(fault, done) is :supported }
    invariant ever_undecided
      == any done in @counted[..at] { rules.judge(fault, done) is :undecided }

    verdict = rules.judge_signs(fault, sample)
    if verdict is :supported { ever_supported = true } else { always_supported = false }
    if verdict is :undecided { ever_undecided = true }
  }

  if always_supported { return :throughout }
  if ever_supported { :at_times } else if ever_undecided { :undecided } else { :ruled_out }
}

pub fn Run.faults_that_are(self, outcome: Outcome, rules: Rules) -> List<Fault> {
  claim every fault: Fault {
    result.has(fault) == (rules.faults.has(fault) and @judge(fault, rules) == outcome)
  }

  rules.faults.filter(fault => @judge(fault, rules) == outcome)
}

pub data ShownFaults { throughout: List<Fault>, at_times: List<Fault> }

pub fn ShownFaults.is_empty(self) -> Bool { @throughout.is_empty() and @at_times.is_empty() }

// Returns the handbook's faults that the run shows, or its abnormal numbers if there are none.
pub fn Run.faults_to_tell(self, rules: Rules) -> ShownFaults {
  claim result.throughout == @candidates(rules).filter(fault => @judge(fault, rules) is :throughout)
  claim result.at_times == @candidates(rules).filter(fault => @judge(fault, rules) is :at_times)

  causes = @shown_among(rules.faults, rules)
  has_cause = not causes.is_empty()
  prove if not causes.throughout.is_empty() {
    rules.faults.has(causes.throughout[0]) and @judge(causes.throughout[0], rules) is :throughout
  }

  prove if not causes.at_times.is_empty() {
    rules.faults.has(causes.at_times[0]) and @judge(causes.at_times[0], rules) is :at_times
  }

  prove has_cause == @supports_a_cause(rules)
  if has_cause { return causes }
  @shown_among(abnormal_numbers.filter(number => not @has_undecided(number.name, rules)), rules)
}

pub spec fn Run.supports_a_cause(self, rules: Rules) -> Bool {
  any fault in rules.faults { @judge(fault, rules) is :throughout | :at_times }
}

pub spec fn Run.candidates(self, rules: Rules) -> [Fault] {
  opaque

  if @supports_a_cause(rules) { return rules.faults }
  abnormal_numbers.filter(number => not @has_undecided(number.name, rules))
}

pub proof fn candidates_are_as_listed(run: Run, rules: Rules) {
  spec candidates = run.candidates(rules)
  claim candidates.all_distinct(fault => fault.name)
  claim if run.supports_a_cause(rules) { candidates == rules.faults }
  claim if not run.supports_a_cause(rules) {
    every number in candidates {
      abnormal_numbers.has(number) and every fault in rules.faults {
        fault.name != number.name or run.judge(fault, rules) is not :undecided
      }
    }
  }

  claim if not run.supports_a_cause(rules) {
    every number in abnormal_numbers {
      candidates.has(number) or any fault in rules.faults {
        fault.name == number.name and run.judge(fault, rules) is :undecided
      }
    }
  }
}

// The handbook may give a fault an abnormal number's name, and no reply may list a name twice.
fn Run.has_undecided(self, name: Str, rules: Rules) -> Bool {
  rules.faults.any(fault => fault.name == name and @judge(fault, rules) is :undecided)
}

fn Run.shown_among(self, faults: [Fault], rules: Rules) -> ShownFaults {
  claim result.throughout == faults.filter(fault => @judge(fault, rules) is :throughout)
  claim result.at_times == faults.filter(fault => @judge(fault, rules) is :at_times)

  var shown = ShownFaults { throughout: [], at_times: [] }
  for fault in faults {
    match @judge(fault, rules) {
      :throughout => shown.throughout.push(fault)
      :at_times => shown.at_times.push(fault)
      :undecided | :ruled_out => {}
    }
  }

  shown
}

pub fn Run.times_supported(self, fault: Fault, rules: Rules) -> Int {
  @counted.count(sample => rules.judge(fault, sample) is :supported)
}
