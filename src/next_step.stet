// Chooses the most useful measurement to take next.
import json { Json }
import ./estimate { Estimate }
import ./evidence { Evidence, Quantity }
import ./reading { Measurement }
import ./rules { Fault, FaultName, Rules }

// The most pressing comes first.
pub type Action =
  | recheck  // The reading can't be right, or the chart doesn't reach it.
  | measure  // It hasn't been taken yet.
  | refine   // It's too close to call, and needs a more accurate instrument.

// `bears_on` names the undecided faults that are waiting for this measurement.
pub data Step is Json { action: Action, measurement: Measurement, bears_on: List<FaultName> }

// Of the steps with the most pressing action, returns the first that bears on the most faults.
pub fn choose(rules: Rules, evidence: Evidence) -> Step? {
  undecided = rules.faults_that_are(:undecided, evidence)
  var steps = List<Step>()
  for measurement in Measurement.all {
    action = action_for(measurement, evidence)
    waiting = undecided.filter(fault => is_waiting_for(measurement, fault, rules, evidence))
    if action is :recheck or not waiting.is_empty() {
      steps.push(Step { action, measurement, bears_on: waiting.map(fault => fault.name) })
    }
  }

  steps.min_by(step => (Int(step.action), -step.bears_on.size))
}

fn action_for(measurement: Measurement, evidence: Evidence) -> Action {
  match evidence.temperature(measurement) {
    :off_chart => :recheck
    :not_measured => :measure
    :known(_) => if has_impossible_margin(measurement, evidence) { :recheck } else { :refine }
  }
}

// Vapor can't be colder than its dew point, nor liquid warmer than its bubble point. The usual
// cause is a gauge that's set to the wrong refrigerant, or is on the wrong port.
fn has_impossible_margin(measurement: Measurement, evidence: Evidence) -> Bool {
  margin: Quantity = match measurement {
    :suction_psig => :superheat_f
    :liquid_psig => :subcooling_f
    else => return false
  }

  evidence.quantity(margin) is :known(found) and found.high is some(high) and high < 0
}

fn is_waiting_for(
  measurement: Measurement,
  fault: Fault,
  rules: Rules,
  evidence: Evidence,
) -> Bool {
  Quantity.all.any(quantity => {
    sign = fault.when.get(quantity) else return false
    rules.judge_sign(quantity, sign, evidence) is :undecided
      and weakest_measurements(quantity, evidence).has(measurement)
  })
}

// Returns whichever of a quantity's two measurements it lacks, or else the less certain one.
fn weakest_measurements(quantity: Quantity, evidence: Evidence) -> List<Measurement> {
  (warmer, colder) = (quantity.warmer, quantity.colder)
  match (evidence.temperature(warmer), evidence.temperature(colder)) {
    (:known(a), :known(b)) => [if is_narrower(a, b) { colder } else { warmer }]
    (:known(_), _) => [colder]
    (_, :known(_)) => [warmer]
    else => [warmer, colder]
  }
}

fn is_narrower(a: Estimate, b: Estimate) -> Bool {
  a.width() is some(width) and width < (b.width() else return true)
}
