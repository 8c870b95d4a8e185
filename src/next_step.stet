// Chooses the most useful measurement to take next.
part next_step_proofs

import json { Json }
import ./estimate { Estimate }
import ./evidence { Evidence, Quantity }
import ./guarantees { reads_as_normal }
import ./outcomes { Outcomes, outcome_of, undecided_faults }
import ./reading { Measurement }
import ./rules { Fault, FaultName, Rules }
import ./run { Run }
import ./summary { sample_has_the_runs_measurements }

// The most pressing comes first.
pub type Action =
  | wait     // Every sample is stopped or settling.
  | recheck  // The reading can't be right, or the chart doesn't reach it.
  | measure  // It hasn't been taken yet.
  | refine   // It's too close to call, and needs a more accurate instrument.

// `bears_on` names the undecided faults that are waiting for this measurement.
pub data Step is Json { action: Action, measurement: Measurement, bears_on: List<FaultName> }

fn Step.new(action: Action, measurement: Measurement, waiting: [Fault]) -> Step {
  Step { action, measurement, bears_on: waiting.map(fault => fault.name) }
}

// Returns the first of these steps that applies. src/next_step_proofs.stet has the claims about it.
pub fn choose(rules: Rules, run: Run, found: Outcomes) -> Step? {
  undecided = found.undecided
  if run.counted.is_empty() { return Step(:wait, :suction_psig, undecided) }
  if run.impossible_pressure is some(pressure) { return Step(:recheck, pressure, undecided) }
  if most_useful_step(undecided, rules, run) is some(step) { return step }
  if found.has_fault() { return none }

  // Ruling out the handbook's faults isn't enough for an all-clear.
  measure_first_missing(run) else refine_first_abnormal(rules, run)
}

// Of the steps with the most pressing action, returns the first that bears on the most faults.
fn most_useful_step(undecided: [Fault], rules: Rules, run: Run) -> Step? {
  claim if result is some(step) { step_for(step.measurement, undecided, rules, run) == step }
  claim every measurement: Measurement {
    if step_for(measurement, undecided, rules, run) is some(other) {
      result is some(step) and is_as_useful(step, other)
    }
  }

  steps = Measurement.all.filter_map(measurement => step_for(measurement, undecided, rules, run))
  prove every measurement: Measurement {
    if step_for(measurement, undecided, rules, run) is some(step) { steps.has(step) }
  }

  steps.min_by(step => (Int(step.action), -step.bears_on.size))
}

fn measure_first_missing(run: Run) -> Step? {
  missing = try Measurement.all.first_where(each => summary.temperature(run, each) is :not_measured)
  Step(:measure, missing, [])
}

fn refine_first_abnormal(rules: Rules, run: Run) -> Step? {
  claim (result is none)
    == every sample in run.counted { rules.first_abnormal_value(sample) is none }
  claim if result is some(step) { step.action is :refine and step.bears_on.is_empty() }

  for sample in run.counted {
    quantity = rules.first_abnormal_value(sample) else continue
    return Step(:refine, weakest_measurements(quantity, sample)[0], [])
  }

  none
}

// Returns none if this measurement looks right and wouldn't help to decide a fault.
fn step_for(measurement: Measurement, undecided: [Fault], rules: Rules, run: Run) -> Step? {
  claim (result is not none)
    == (action_for(measurement, run) is :recheck
      or any fault in undecided { is_waiting_for(measurement, fault, rules, run) })
  claim if result is some(step) {
    step.measurement == measurement
      and step.action == action_for(measurement, run)
      and (step.action is :recheck or not step.bears_on.is_empty())
      and every name in step.bears_on {
        any fault in undecided { fault.name == name }
      }
  }

  action = action_for(measurement, run)
  waiting = undecided.filter(fault => is_waiting_for(measurement, fault, rules, run))
  if action is not :recheck and waiting.is_empty() { return none }
  Step(action, measurement, waiting)
}

fn action_for(measurement: Measurement, run: Run) -> Action {
  match summary.temperature(run, measurement) {
    :off_chart => :recheck
    :not_measured => :measure
    // Vapor shouldn't be colder than its dew point, nor liquid warmer than its bubble point.
    :known(_) => if run.counted.any(sample => sample.has_negative_margin(measurement)) {
      :recheck
    } else {
      :refine
    }
  }
}

// A sample that has ruled the fault out leaves it nothing to wait for.
fn is_waiting_for(measurement: Measurement, fault: Fault, rules: Rules, run: Run) -> Bool {
  run.counted.any(sample => {
    has_sign_waiting_for(measurement, fault, rules, sample)
      and rules.judge(fault, sample) is :undecided
  })
}

fn has_sign_waiting_for(
  measurement: Measurement,
  fault: Fault,
  rules: Rules,
  evidence: Evidence,
) -> Bool {
  Quantity.all.any(quantity => {
    sign = fault.when.get(quantity) else return false
    rules.judge_sign(quantity, sign, evidence) is :undecided
      and weakest_measurements(quantity, evidence).has(measurement)
  })
}

// Returns whichever of a quantity's two measurements it lacks, or else the less certain one.
fn weakest_measurements(quantity: Quantity, evidence: Evidence) -> List<Measurement> {
  (warmer, colder) = (quantity.warmer, quantity.colder)
  match (evidence.temperature(warmer), evidence.temperature(colder)) {
    (:known(a), :known(b)) => [if is_narrower(a, b) { colder } else { warmer }]
    (:known(_), _) => [colder]
    (_, :known(_)) => [warmer]
    else => [warmer, colder]
  }
}

fn is_narrower(a: Estimate, b: Estimate) -> Bool {
  a.width() is some(width) and width < (b.width() else return true)
}
