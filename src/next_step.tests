import ./fixtures { blend, cooler_rules, gauges, margins, unmeasured }
import ./reading { Accuracy, Reading, Sample }
import ./units { Degrees, Psi }

fn step_after(sent: Reading, accuracy: Accuracy = gauges) -> Text {
  (rules, chart) = (cooler_rules(), blend())
  run = Run(rules, Evidence(sent, chart, accuracy))
  step = choose(rules, run, Outcomes(rules, run)) else return "nothing"
  "{step.action.name} {step.measurement.name}: {step.bears_on.map(name => "{name}").join(", ")}"
}

test "following the steps leads from no readings to a diagnosis" {
  var sent = unmeasured()
  expect step_after(sent).starts_with("measure suction_psig:")
  sent.suction_psig = 50
  expect step_after(sent).starts_with("measure suction_line_f:")
  sent.suction_line_f = 55
  expect step_after(sent).starts_with("measure liquid_psig:")
  sent.liquid_psig = 220
  expect step_after(sent).starts_with("measure liquid_line_f:")
  sent.liquid_line_f = 90
  expect step_after(sent) == "measure drier_outlet_f: clogged drier, expansion valve underfeeding"
  sent.drier_outlet_f = 82
  expect step_after(sent) == "measure ambient_f: dirty condenser"
  sent.ambient_f = 78
  expect step_after(sent) == "nothing"
}

test "a close call asks for the less certain measurement, once nothing is missing" {
  expect step_after(margins(5, 10)).starts_with("measure box_f:")
  expect step_after(Reading { ..margins(30, 4), ambient_f: 78, drier_outlet_f: 96 })
    == "refine liquid_psig: low charge, expansion valve underfeeding"
  expect step_after(Reading { ..margins(2, 10), ambient_f: 78, box_f: 45 })
    == "refine box_f: expansion valve overfeeding, low evaporator airflow"
}

test "the less certain measurement is the one with the wider range, or with a bound missing" {
  // Superheat is too close to call in each of these, and nothing else is left to decide.
  starved = Reading { ..margins(20, 2), ambient_f: 78 }
  coarse_gauge = Accuracy { ..gauges, suction_gauge_psi: 1.04 }
  coarse_clamp = Accuracy { ..gauges, pipe_clamp_f: 1.01 }
  expect step_after(starved, coarse_gauge) == "refine suction_psig: low charge"
  expect step_after(starved, coarse_clamp) == "refine suction_line_f: low charge"

  // On a tie, it's the warmer one.
  expect step_after(starved) == "refine suction_line_f: low charge"

  // At a table's end, the pressure is less certain than even a coarse clamp.
  at_dew_end = Reading { ..starved, suction_psig: 0, suction_line_f: 20 }
  expect step_after(at_dew_end, coarse_clamp) == "refine suction_psig: low charge"
  at_bubble_end = Reading { ..margins(12, 0), liquid_psig: 20, liquid_line_f: -10, ambient_f: -40 }
  expect step_after(at_bubble_end, coarse_clamp) == "refine liquid_psig: dirty condenser"
}

test "of several close calls that no fault waits for, the first in the reply is refined" {
  // Both splits are a degree low, and the drier drop is a degree high.
  var sent = Reading { ..margins(12, 10), ambient_f: 86, box_f: 31, drier_outlet_f: 86 }
  expect step_after(sent) == "refine liquid_psig: "
  expect step_after(sent, Accuracy { ..gauges, air_probe_f: 1.51 }) == "refine ambient_f: "
  sent.ambient_f = 85
  expect step_after(sent) == "refine box_f: "
  sent.box_f = 32
  expect step_after(sent) == "refine liquid_line_f: "
  sent.drier_outlet_f = 87
  expect step_after(sent) == "nothing"
}

test "a step names every fault that waits for it" {
  expect step_after(unmeasured())
    == "measure suction_psig: low charge, clogged drier, expansion valve underfeeding, "
      + "expansion valve overfeeding, low evaporator airflow"
}

test "a fault that lacks one measurement isn't waiting for the other" {
  expect step_after(margins(-3, 10)) == "recheck suction_psig: "
  expect step_after(margins(12, -3)) == "recheck liquid_psig: "
}

test "a pressure beyond the chart is rechecked before anything else" {
  expect step_after(Reading { ..unmeasured(), liquid_psig: 400 })
    .starts_with("recheck liquid_psig:")
}

test "a margin that's negative beyond gauge error is rechecked" {
  expect step_after(margins(-3, 10)).starts_with("recheck suction_psig:")
  expect step_after(margins(12, -3)).starts_with("recheck liquid_psig:")
  expect step_after(margins(-2, -2)).starts_with("measure")
  expect step_after(Reading { ..margins(0, 10), suction_line_f: 22.99 })
    .starts_with("recheck suction_psig:")
}

test "a margin that's negative in one sample is rechecked, though the mean is normal" {
  taken: List<Sample> = [
    Sample { at_s: 0, suction_line_f: 45 },
    Sample { at_s: 1, suction_line_f: 22 },
  ]
  expect step_after(Reading { ..margins(0, 10), suction_line_f: none, samples: taken })
    == "recheck suction_psig: "
}

test "a fault doesn't wait for a close call in a sample that rules it out" {
  // The first sample's subcooling is too close to call, but its superheat rules out a low charge.
  // In the second, it's the superheat that's too close to call.
  sent = Reading { ..unmeasured(), suction_psig: 50, liquid_psig: 220, ambient_f: 78 }
  taken: List<Sample> = [
    Sample { at_s: 0, suction_line_f: 37, liquid_line_f: 95 },
    Sample { at_s: 1, suction_line_f: 45, liquid_line_f: 98 },
  ]
  (rules, chart) = (cooler_rules(), blend())
  run = Run(rules, Evidence(Reading { ..sent, samples: taken }, chart, gauges))
  expect Measurement.all.filter(one => is_waiting_for(one, rules.faults[0], rules, run))
    == [:suction_line_f]
}

test "the first impossible sample is the one that's rechecked" {
  sent = Reading { ..unmeasured(), suction_psig: 50, liquid_psig: 220 }
  taken: List<Sample> = [
    Sample { at_s: 0, suction_line_f: 37, liquid_line_f: 130 },
    Sample { at_s: 1, suction_line_f: 0, liquid_line_f: 90 },
  ]
  expect step_after(Reading { ..sent, samples: taken })
    .starts_with("recheck liquid_psig: low charge, overcharge")
}

test "an undecided fault always leaves a step to take" (psig: [u8?; 2], degrees: [u8?; 5]) {
  sent = Reading {
    ..unmeasured(),
    suction_psig: psig[0].map(n => Psi(n)),
    liquid_psig: psig[1].map(n => Psi(n)),
    suction_line_f: degrees[0].map(n => Degrees(n)),
    liquid_line_f: degrees[1].map(n => Degrees(n)),
    ambient_f: degrees[2].map(n => Degrees(n)),
    box_f: degrees[3].map(n => Degrees(n)),
    drier_outlet_f: degrees[4].map(n => Degrees(n)),
  }

  rules = cooler_rules()
  undecided = Outcomes(rules, Run(rules, Evidence(sent, blend(), gauges))).undecided
  expect undecided.is_empty() or step_after(sent) != "nothing"
}
