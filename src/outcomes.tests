import ./evidence { Evidence }
import ./fixtures { blend, cooler_rules, gauges, unmeasured, with_suctions }
import ./reading { Reading, Sample }
import ./units { Pressure, Temperature }

// Superheat is high at 20 psig, too close to call at 40, normal at 50 and impossible at 150.
fn judge_high_superheat(pressures: [Pressure]) -> (Outcome, Int) {
  var fault = copy cooler_rules().faults[0], found = (Outcome.undecided, 0)
  fault.when.subcooling_f = none
  with_suctions(pressures, run => {
    found = (outcome_of(fault, cooler_rules(), run), times_supported(fault, cooler_rules(), run))
  })

  found
}

test judge_high_superheat {
  [20, 20]                        => (:throughout, 2)
  [20, 40]                        => (:at_times, 1)
  [20, 50, 20]                    => (:at_times, 2)
  [50, 40]                        => (:undecided, 0)
  [50, 50]                        => (:ruled_out, 0)
  [20, 150]                       => (:undecided, 1)
  [50, 150]                       => (:undecided, 0)
  [220, 20]                       => (:undecided, 0)
  [220, 50]                       => (:undecided, 0)
  [20, 220, 150]                  => (:undecided, 0)
  [50, 220, 20]                   => (:undecided, 0)
  [20, 50, 50, 50, 150, 220, 150] => (:throughout, 1)
  [50, 20, 20, 20, 20, 220, 20]   => (:ruled_out, 0)
}

type NearStop = Int where -300 < it < 300, it != 0

test "nothing that's read near a stop gives a healthy cooler a fault" (
  offset_s: NearStop,
  suction_line_f: Temperature,
) {
  taken: List<Sample> = [
    Sample { at_s: 0, liquid_psig: 220, suction_line_f: 37 },
    Sample { at_s: 300, liquid_psig: 50, suction_line_f: 37 },
    Sample { at_s: 300 + offset_s, liquid_psig: 220, suction_line_f },
    Sample { at_s: 600, liquid_psig: 220, suction_line_f: 37 },
  ]
  outside = Reading {
    ..unmeasured(),
    suction_psig: 50,
    liquid_line_f: 90,
    ambient_f: 78,
    box_f: 37,
  }

  sent = Reading { ..outside, samples: taken.sorted_by(sample => sample.at_s) }
  (rules, chart) = (cooler_rules(), blend())
  run = Run(rules, Evidence(sent, chart, gauges))
  expect Outcomes(rules, run) == Outcomes { throughout: [], at_times: [], undecided: [] }
  expect rules.faults.all(fault => outcome_of(fault, rules, run) is :ruled_out)
}
