import ./fixtures { blend, cooler_rules, gauges, margins, unmeasured }
import ./reading { Reading, SampleTime }
import ./units { Pressure, Psi }

fn is_stopped(suction_psig: Pressure?, liquid_psig: Pressure?) -> Bool {
  (sent, chart) = (Reading { ..unmeasured(), suction_psig, liquid_psig }, blend())
  Run(cooler_rules(), Evidence(sent, chart, gauges)).stopped == 1
}

// The dew table runs from 0 to 300 psig, and the bubble table from 20 to 320.
test is_stopped {
  100, 115     => true
  100, 115.001 => false
  115, 100     => true
  115.001, 100 => false
  300, 300     => true
  300.001, 300 => true
  400, 400     => true
  20, 20       => true
  20, 19.999   => true
  0, 0         => true
  -0.001, 0    => false
  100, none    => false
  none, 100    => false
}

test "whether both pressures are below their tables allows for the altitude" {
  // A gauge reads 2.468 psi high at 5000 feet.
  (suction_psig, liquid_psig, stopped) =
    each((Psi(2.467), Psi(22.467), 0), (2.468, 22.467, 1), (2.467, 22.468, 1))
  (sent, chart) =
    (Reading { ..unmeasured(), altitude_ft: 5000, suction_psig, liquid_psig }, blend())
  rules = Rules { ..cooler_rules(), stopped_psi: 25 }
  expect Run(rules, Evidence(sent, chart, gauges)).stopped == stopped
}

// Returns how many samples are stopped, settling and counted.
fn phases(stopped_at: [SampleTime], running_at: [SampleTime]) -> (Int, Int, Int) {
  taken = stopped_at.map(at_s => Sample { at_s, liquid_psig: 50 })
    + running_at.map(at_s => Sample { at_s, liquid_psig: 220 })
  in_order = taken.sorted_by(sample => sample.at_s)
  (sent, chart) = (Reading { ..margins(12, 10), liquid_psig: none, samples: in_order }, blend())
  run = Run(cooler_rules(), Evidence(sent, chart, gauges))
  (run.stopped, run.settling, run.counted.size)
}

test phases {
  [], [0, 1]                     => (0, 0, 2)
  [1], [0]                       => (1, 1, 0)
  [300], [0, 1, 299]             => (1, 2, 1)
  [0, 1], []                     => (2, 0, 0)
  [0], [1, 299, 300]             => (1, 2, 1)
  [0, 200], [100, 300, 499, 500] => (2, 3, 1)
  [0, 400], [300, 401, 86_400]   => (2, 2, 1)
  [0, 600], [299, 300, 301]      => (2, 2, 1)
}
