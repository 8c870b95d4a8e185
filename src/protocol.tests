// Checks a run's report against a plain model, which puts it together from the reports that its
// samples get as single readings.
import ./estimate { Estimate }
import ./fixtures { blend, cooler_rules, gauges, unmeasured }
import ./reading { Sample }
import ./units { Degrees, Pressure, Temperature }

// Each of these is near a limit of the blend's chart or of the rules, or is just past one.
const gaps = [1, 60, 240, 299, 300]
const suctions: [Pressure] = [50, 50.02, 40, 20, 0, -1, 205, 220]
const suction_lines: [Temperature] = [37, 37.01, 27, 22, 45, 55, 5]
const liquids: [Pressure] = [220, 220.02, 200, 65, 320, 321]
const liquid_lines: [Temperature] = [90, 89.99, 96, 99, 80, 104, 125]

// These are places in the lists above.
data Draw { gap: u8, suction: u8, suction_line: u8, liquid: u8, liquid_line: u8 }

fn report_of(sent: Reading) -> Report { report(cooler_rules(), Evidence(sent, blend(), gauges)) }

fn is_waited_for(single: Report) -> Bool { single.next?.action == :wait }

fn is_impossible(single: Report) -> Bool {
  margins = [
    single.superheat_f,
    single.subcooling_f,
    single.condenser_split_f,
    single.evaporator_split_f,
  ]
  margins.any(margin => margin is :known(found) and found.high is some(high) and high < -15)
}

fn numbers(sent: Report) -> List<Finding> {
  [
    sent.superheat_f,
    sent.subcooling_f,
    sent.condenser_split_f,
    sent.evaporator_split_f,
    sent.drier_drop_f,
    sent.dew_point_f,
    sent.bubble_point_f,
  ]
}

fn model_number(findings: [Finding]) -> Finding {
  if findings.has(:off_chart) { return :off_chart }
  :known(first) = findings[0] else return :not_measured
  var low = first.low, high = first.high, total = 0
  for finding in findings {
    :known(found) = finding else panic("every sample has the same measurements")
    low = if low is some(a) and found.low is some(b) { min(a, b) } else { none }
    high = if high is some(a) and found.high is some(b) { max(a, b) } else { none }
    total += found.value.units
  }

  mean = total.sign() * ((2 * total.abs() + findings.size) / (2 * findings.size))
  :known(Estimate { value: Degrees.units(mean), low, high })
}

fn model_is_unsteady(findings: [Finding]) -> Bool {
  lows = findings.filter_map(finding => if finding is :known(found) { found.low } else { none })
  highs = findings.filter_map(finding => if finding is :known(found) { found.high } else { none })
  lows.max() is some(low) and highs.min() is some(high) and low > high + 5
}

// Returns each abnormal number's name, and how many samples support it beyond gauge error.
fn model_abnormal_numbers(columns: [List<Finding>]) -> List<(Text, Int)> {
  normal_ranges: List<(Text, Degrees, Degrees)> = [
    ("superheat", 6, 20),
    ("subcooling", 5, 15),
    ("condenser split", 15, 30),
    ("evaporator split", 7, 20),
    ("drier drop", -3, 3),
  ]

  var counts = List<(Text, Int)>()
  for at, (name, least, greatest) in normal_ranges {
    found = columns[at].filter_map(finding => finding.estimate())
    counts.push(("low {name}", found.count(one => one.high is some(high) and high < least)))
    counts.push(("high {name}", found.count(one => one.low is some(low) and low > greatest)))
  }

  counts
}

test "a run's report follows from its samples' own" (first: Draw, rest: [Draw], has_drier: Bool) {
  outside = Reading {
    ..unmeasured(),
    ambient_f: 78,
    drier_outlet_f: if has_drier { 90 } else { none },
  }

  var taken = List<Sample>(), singles = List<Report>(), counted = Map<Int, Report>()
  var at_s = 0, settled_at = 0
  for draw in [first][..] + rest.first_items(59) {
    at_s += gaps[draw.gap % gaps.size]
    suction_psig = suctions[draw.suction % suctions.size]
    suction_line_f = suction_lines[draw.suction_line % suction_lines.size]
    liquid_psig = liquids[draw.liquid % liquids.size]
    liquid_line_f = liquid_lines[draw.liquid_line % liquid_lines.size]
    taken.push(Sample { at_s, suction_psig, suction_line_f, liquid_psig, liquid_line_f })
    single =
      report_of(Reading { ..outside, suction_psig, suction_line_f, liquid_psig, liquid_line_f })
    singles.push(single)
    if is_waited_for(single) {
      counted.retain((taken_at, _) => taken_at <= at_s - 300)
      settled_at = at_s + 300
    } else if at_s >= settled_at {
      counted[at_s] = single
    }

    // Every beginning of the run is checked, since most long runs have an impossible sample.
    expect_run(report_of(Reading { ..outside, samples: taken }), singles, counted.values())
  }
}

fn expect_run(sent: Report, singles: [Report], counted: [Report]) {
  stopped = singles.count(single => is_waited_for(single))
  expect sent.stopped == stopped and sent.counted == counted.size
  expect sent.settling == singles.size - stopped - counted.size

  covered = if counted.is_empty() { singles.last_items(1) } else { counted }
  columns = List.filled_by(7, i => covered.map(single => numbers(single)[i]))
  expect numbers(sent) == columns.map(column => model_number(column))

  names = cooler_rules().faults.map(fault => fault.name)
  impossible = counted.first_where(single => is_impossible(single))
  at_times = sent.at_times else panic("a run has at_times")
  if counted.is_empty() or impossible is not none {
    expect sent.faults == [] and at_times == [] and sent.unsteady == [] and sent.undecided == names
    wait = Step { action: :wait, measurement: :suction_psig, bears_on: names }
    expect sent.next == if impossible is some(single) { single.next } else { wait }
    return
  }

  expect sent.unsteady == Quantity.all.filter(quantity => model_is_unsteady(columns[Int(quantity)]))
  var faults = List<Diagnosis>(), intermittent = List<Intermittent>(), undecided = List<FaultName>()
  for fault in cooler_rules().faults {
    entry = Diagnosis { name: fault.name, advice: fault.advice }
    times = counted.count(single => single.faults.has(entry))
    if times == counted.size {
      faults.push(entry)
    } else if times > 0 {
      intermittent.push(Intermittent { name: fault.name, advice: fault.advice, samples: times })
    } else if counted.any(single => single.undecided.has(fault.name)) {
      undecided.push(fault.name)
    }
  }

  if faults.is_empty() and intermittent.is_empty() {
    for (name, times) in model_abnormal_numbers(columns) {
      advice = "Outside its normal range. No cause found."
      if times == counted.size {
        faults.push(Diagnosis { name, advice })
      } else if times > 0 {
        intermittent.push(Intermittent { name, advice, samples: times })
      }
    }
  }

  expect sent.faults == faults and at_times == intermittent and sent.undecided == undecided
  expect (sent.next?.action == :recheck) == counted.any(single => single.next?.action == :recheck)
  if counted.size == 1 { expect sent.next == counted[0].next }
}
