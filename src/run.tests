import ./fixtures { blend, cooler_rules, gauges, margins, unmeasured, with_suctions }
import ./reading { Reading, SampleTime }
import ./units { Pressure, Psi, Temperature }

fn is_stopped(suction_psig: Pressure?, liquid_psig: Pressure?) -> Bool {
  (sent, chart) = (Reading { ..unmeasured(), suction_psig, liquid_psig }, blend())
  Run(cooler_rules(), Evidence(sent, chart, gauges)).stopped == 1
}

// The dew table runs from 0 to 300 psig, and the bubble table from 20 to 320.
test is_stopped {
  100, 115     => true
  100, 115.001 => false
  115, 100     => true
  115.001, 100 => false
  300, 300     => true
  300.001, 300 => true
  400, 400     => true
  20, 20       => true
  20, 19.999   => true
  0, 0         => true
  -0.001, 0    => false
  100, none    => false
  none, 100    => false
}

test "whether both pressures are below their tables allows for the altitude" {
  // A gauge reads 2.468 psi high at 5000 feet.
  (suction_psig, liquid_psig, stopped) =
    each((Psi(2.467), Psi(22.467), 0), (2.468, 22.467, 1), (2.467, 22.468, 1))
  (sent, chart) =
    (Reading { ..unmeasured(), altitude_ft: 5000, suction_psig, liquid_psig }, blend())
  rules = Rules { ..cooler_rules(), stopped_psi: 25 }
  expect Run(rules, Evidence(sent, chart, gauges)).stopped == stopped
}

// Returns how many samples are stopped, settling and counted.
fn phases(stopped_at: [SampleTime], running_at: [SampleTime]) -> (Int, Int, Int) {
  taken = stopped_at.map(at_s => Sample { at_s, liquid_psig: 50 })
    + running_at.map(at_s => Sample { at_s, liquid_psig: 220 })
  in_order = taken.sorted_by(sample => sample.at_s)
  (sent, chart) = (Reading { ..margins(12, 10), liquid_psig: none, samples: in_order }, blend())
  run = Run(cooler_rules(), Evidence(sent, chart, gauges))
  (run.stopped, run.settling, run.counted.size)
}

test phases {
  [], [0, 1]                     => (0, 0, 2)
  [1], [0]                       => (1, 1, 0)
  [300], [0, 1, 299]             => (1, 2, 1)
  [0, 1], []                     => (2, 0, 0)
  [0], [1, 299, 300]             => (1, 2, 1)
  [0, 200], [100, 300, 499, 500] => (2, 3, 1)
  [0, 400], [300, 401, 86_400]   => (2, 2, 1)
  [0, 600], [299, 300, 301]      => (2, 2, 1)
}

type NearStop = Int where -300 < it < 300, it != 0

test "nothing that's read near a stop gives a healthy cooler a fault" (
  offset_s: NearStop,
  suction_line_f: Temperature,
) {
  taken: List<Sample> = [
    Sample { at_s: 0, liquid_psig: 220, suction_line_f: 37 },
    Sample { at_s: 300, liquid_psig: 50, suction_line_f: 37 },
    Sample { at_s: 300 + offset_s, liquid_psig: 220, suction_line_f },
    Sample { at_s: 600, liquid_psig: 220, suction_line_f: 37 },
  ]
  outside = Reading {
    ..unmeasured(),
    suction_psig: 50,
    liquid_line_f: 90,
    ambient_f: 78,
    box_f: 37,
  }

  sent = Reading { ..outside, samples: taken.sorted_by(sample => sample.at_s) }
  (rules, chart) = (cooler_rules(), blend())
  run = Run(rules, Evidence(sent, chart, gauges))
  expect run.faults_to_tell(rules) == ShownFaults { throughout: [], at_times: [] }
  expect run.faults_that_are(:ruled_out, rules) == rules.faults
}

// Superheat is high at 20 psig, too close to call at 40, normal at 50 and impossible at 150.
fn judge_high_superheat(pressures: [Pressure]) -> (Outcome, Int) {
  var fault = copy cooler_rules().faults[0], found = (Outcome.undecided, 0)
  fault.when.subcooling_f = none
  with_suctions(pressures, run => {
    found = (run.judge(fault, cooler_rules()), run.times_supported(fault, cooler_rules()))
  })

  found
}

test judge_high_superheat {
  [20, 20]                        => (:throughout, 2)
  [20, 40]                        => (:at_times, 1)
  [20, 50, 20]                    => (:at_times, 2)
  [50, 40]                        => (:undecided, 0)
  [50, 50]                        => (:ruled_out, 0)
  [20, 150]                       => (:undecided, 1)
  [50, 150]                       => (:undecided, 0)
  [220, 20]                       => (:undecided, 0)
  [220, 50]                       => (:undecided, 0)
  [20, 220, 150]                  => (:undecided, 0)
  [50, 220, 20]                   => (:undecided, 0)
  [20, 50, 50, 50, 150, 220, 150] => (:throughout, 1)
  [50, 20, 20, 20, 20, 220, 20]   => (:ruled_out, 0)
}
