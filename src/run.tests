import ./estimate { Estimate, around }
import ./fixtures { blend, cooler_rules, gauges, margins, unmeasured }
import ./reading { Reading, SampleTime }
import ./units { Pressure, Psi, Temperature }

fn is_stopped(suction_psig: Pressure?, liquid_psig: Pressure?) -> Bool {
  (sent, chart) = (Reading { ..unmeasured(), suction_psig, liquid_psig }, blend())
  Run(cooler_rules(), Evidence(sent, chart, gauges)).stopped == 1
}

// The dew table runs from 0 to 300 psig, and the bubble table from 20 to 320.
test is_stopped {
  100, 115     => true
  100, 115.001 => false
  115, 100     => true
  115.001, 100 => false
  300, 300     => true
  300.001, 300 => true
  400, 400     => true
  20, 20       => true
  20, 19.999   => true
  0, 0         => true
  -0.001, 0    => false
  100, none    => false
  none, 100    => false
}

test "whether both pressures are below their tables allows for the altitude" {
  // A gauge reads 2.468 psi high at 5000 feet.
  (suction_psig, liquid_psig, stopped) =
    each((Psi(2.467), Psi(22.467), 0), (2.468, 22.467, 1), (2.467, 22.468, 1))
  (sent, chart) =
    (Reading { ..unmeasured(), altitude_ft: 5000, suction_psig, liquid_psig }, blend())
  rules = Rules { ..cooler_rules(), stopped_psi: 25 }
  expect Run(rules, Evidence(sent, chart, gauges)).stopped == stopped
}

// Returns how many samples are stopped, settling and counted.
fn phases(stopped_at: [SampleTime], running_at: [SampleTime]) -> (Int, Int, Int) {
  taken = stopped_at.map(at_s => Sample { at_s, liquid_psig: 50 })
    + running_at.map(at_s => Sample { at_s, liquid_psig: 220 })
  in_order = taken.sorted_by(sample => sample.at_s)
  (sent, chart) = (Reading { ..margins(12, 10), liquid_psig: none, samples: in_order }, blend())
  run = Run(cooler_rules(), Evidence(sent, chart, gauges))
  (run.stopped, run.settling, run.counted.size)
}

test phases {
  [], [0, 1]                     => (0, 0, 2)
  [1], [0]                       => (1, 1, 0)
  [300], [0, 1, 299]             => (1, 2, 1)
  [0, 1], []                     => (2, 0, 0)
  [0], [1, 299, 300]             => (1, 2, 1)
  [0, 200], [100, 300, 499, 500] => (2, 3, 1)
  [0, 400], [300, 401, 86_400]   => (2, 2, 1)
  [0, 600], [299, 300, 301]      => (2, 2, 1)
}

type NearStop = Int where -300 < it < 300, it != 0

test "nothing that's read near a stop gives a healthy cooler a fault" (
  offset_s: NearStop,
  suction_line_f: Temperature,
) {
  taken: List<Sample> = [
    Sample { at_s: 0, liquid_psig: 220, suction_line_f: 37 },
    Sample { at_s: 300, liquid_psig: 50, suction_line_f: 37 },
    Sample { at_s: 300 + offset_s, liquid_psig: 220, suction_line_f },
    Sample { at_s: 600, liquid_psig: 220, suction_line_f: 37 },
  ]
  outside = Reading {
    ..unmeasured(),
    suction_psig: 50,
    liquid_line_f: 90,
    ambient_f: 78,
    box_f: 37,
  }

  sent = Reading { ..outside, samples: taken.sorted_by(sample => sample.at_s) }
  (rules, chart) = (cooler_rules(), blend())
  run = Run(rules, Evidence(sent, chart, gauges))
  expect run.faults_to_tell(rules) == ShownFaults { throughout: [], at_times: [] }
  expect run.faults_that_are(:ruled_out, rules) == rules.faults
}

// Calls `check` with a run of these suction pressures, a minute apart. The vapor is at 40 degrees,
// and the system is stopped at 220 psig.
fn with_suctions(pressures: [Pressure], check: fn(Run)) {
  taken = List.filled_by(pressures.size, i => Sample { at_s: 60 * i, suction_psig: pressures[i] })
  (sent, chart) = (Reading { ..margins(15, 10), suction_psig: none, samples: taken }, blend())
  check(Run(cooler_rules(), Evidence(sent, chart, gauges)))
}

test "the numbers cover the counted samples, and no others" {
  with_suctions([50, 60, 10, 10, 10, 10, 220, 10], run => {
    expect run.temperature(:suction_psig) == :known(around(27.5, 3.5))
    expect run.quantity(:superheat_f) == :known(around(12.5, 4.5))
    expect run.quantity(:evaporator_split_f) == :not_measured
    expect run.unsteady(cooler_rules()) == []
  })
}

test "if no sample counts, the numbers are the last one's" {
  with_suctions([220, 10, 50], run => {
    expect run.temperature(:suction_psig) == :known(around(25, 1))
    expect run.quantity(:superheat_f) == :known(around(15, 2))
    expect run.unsteady(cooler_rules()) == []
  })
}

test "one sample beyond the chart puts the run there, but the others can still be unsteady" {
  with_suctions([50, -1, 10], run => {
    expect run.quantity(each(:superheat_f, :evaporator_split_f)) == :off_chart
    expect run.quantity(:subcooling_f) == :known(around(10, 2.5))
    expect run.unsteady(cooler_rules()) == [:superheat_f]
  })
}

fn is_unsteady(first: Pressure, second: Pressure) -> Bool {
  var found = false
  with_suctions([first, second], run => found = run.unsteady(cooler_rules()) == [:superheat_f])
  found
}

// Superheat is good to 2, and has no high at 0 psig.
test is_unsteady {
  50, 68    => false
  50, 68.02 => true
  68.02, 50 => true
  0, 18     => false
  0, 18.02  => true
  0, 0      => false
}

// Superheat is high at 20 psig, too close to call at 40, normal at 50 and impossible at 150.
fn judge_high_superheat(pressures: [Pressure]) -> (Outcome, Int) {
  var fault = copy cooler_rules().faults[0], found = (Outcome.undecided, 0)
  fault.when.subcooling_f = none
  with_suctions(pressures, run => {
    found = (run.judge(fault, cooler_rules()), run.times_supported(fault, cooler_rules()))
  })

  found
}

test judge_high_superheat {
  [20, 20]                        => (:throughout, 2)
  [20, 40]                        => (:at_times, 1)
  [20, 50, 20]                    => (:at_times, 2)
  [50, 40]                        => (:undecided, 0)
  [50, 50]                        => (:ruled_out, 0)
  [20, 150]                       => (:undecided, 1)
  [50, 150]                       => (:undecided, 0)
  [220, 20]                       => (:undecided, 0)
  [220, 50]                       => (:undecided, 0)
  [20, 220, 150]                  => (:undecided, 0)
  [50, 220, 20]                   => (:undecided, 0)
  [20, 50, 50, 50, 150, 220, 150] => (:throughout, 1)
  [50, 20, 20, 20, 20, 220, 20]   => (:ruled_out, 0)
}

test "nothing is unsteady in a run with an impossible sample" {
  with_suctions([20, 50, 150], run => { expect run.unsteady(cooler_rules()) == [] })
}
