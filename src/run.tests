import ./reading { Reading, SampleTime }
import ./samples { blend, cooler_rules, gauges, margins, unmeasured }
import ./units { Pressure }

fn is_stopped(suction_psig: Pressure?, liquid_psig: Pressure?) -> Bool {
  (sent, chart) = (Reading { ..unmeasured(), suction_psig, liquid_psig }, blend())
  Run(cooler_rules(), Evidence(sent, chart, gauges), [Sample { at_s: 0 }]).stopped == 1
}

// The dew table runs from 0 to 300 psig, and the bubble table from 20 to 320.
test is_stopped {
  100, 115     => true
  100, 115.001 => false
  115, 100     => true
  115.001, 100 => false
  300, 300     => true
  300.001, 300 => false
  20, 20       => true
  20, 19.999   => false
  100, none    => false
  none, 100    => false
}

// Returns how many samples are stopped, settling and counted.
fn phases(stopped_at: [SampleTime], running_at: [SampleTime]) -> (Int, Int, Int) {
  (sent, chart) = (Reading { ..margins(12, 10), liquid_psig: none }, blend())
  taken = stopped_at.map(at_s => Sample { at_s, liquid_psig: 50 })
    + running_at.map(at_s => Sample { at_s, liquid_psig: 220 })
  run = Run(cooler_rules(), Evidence(sent, chart, gauges), taken.sorted_by(sample => sample.at_s))
  (run.stopped, run.settling, run.counted.size)
}

test phases {
  [], [0, 1]                     => (0, 0, 2)
  [1], [0]                       => (1, 0, 1)
  [0, 1], []                     => (2, 0, 0)
  [0], [1, 299, 300]             => (1, 2, 1)
  [0, 200], [100, 300, 499, 500] => (2, 3, 1)
  [0, 400], [300, 401, 86_400]   => (2, 1, 2)
}
