// Chooses the most useful measurement to take next.
import json { Json }
import ./estimate { Estimate }
import ./evidence { Evidence, Quantity }
import ./guarantees { reads_as_normal }
import ./outcomes { Outcomes, outcome_of, undecided_faults }
import ./reading { Measurement }
import ./rules { Fault, FaultName, Rules }
import ./run { Run }
import ./summary { sample_has_the_runs_measurements }

// The most pressing comes first.
pub type Action =
  | wait     // Every sample is stopped or settling.
  | recheck  // The reading can't be right, or the chart doesn't reach it.
  | measure  // It hasn't been taken yet.
  | refine   // It's too close to call, and needs a more accurate instrument.

// `bears_on` names the undecided faults that are waiting for this measurement.
pub data Step is Json { action: Action, measurement: Measurement, bears_on: List<FaultName> }

// Every fault waits for a sample that counts, and for an impossible one to be rechecked. Otherwise,
// of the steps with the most pressing action, this returns the first that bears on the most faults.
// If there's no such step and no fault is supported, it asks for what an all-clear would need.
pub fn choose(rules: Rules, run: Run, found: Outcomes) -> Step? {
  proved require found.undecided == undecided_faults(rules, run)

  // The mechanic is never left with an undecided fault and nothing to do.
  claim if result is none { found.undecided.is_empty() }

  // Nor is he left with no fault and nothing to do, unless every sample reads as normal.
  spec is_all_normal = every sample in run.counted { reads_as_normal(rules, sample) }
  claim if result is none and not found.has_fault() { is_all_normal }

  // He isn't asked to take what he already has, or to refine what he hasn't.
  claim if result is some(step) {
    (step.action is :measure) == (summary.temperature(run, step.measurement) is :not_measured)
  }

  // He's told to wait exactly when no sample counts.
  claim (result is some(step) and step.action is :wait) == run.counted.is_empty()

  // If nothing can be decided, every fault waits for the reason to be put right.
  claim if not run.can_decide() {
    result is some(step)
      and step.bears_on == rules.faults.map(fault => fault.name)
      and if run.impossible_pressure is some(suspect) {
        step.action is :recheck and step.measurement == suspect
      } else {
        step.action is :wait and step.measurement is :suction_psig
      }
  }

  // A measure or a refine bears on nothing only if the reply would otherwise be a false all-clear.
  claim if result is some(step) and step.action is :measure | :refine and step.bears_on.is_empty() {
    not found.has_fault() and found.undecided.is_empty() and not is_all_normal
  }

  // No step names a fault that's been decided.
  claim if result is some(step) {
    every name in step.bears_on {
      any fault in rules.faults {
        fault.name == name and outcome_of(fault, rules, run) is :undecided
      }
    }
  }

  // A pressure that's beyond its chart in a counted sample comes before all else.
  claim every measurement: Measurement {
    if any sample in run.counted { sample.temperature(measurement) is :off_chart } {
      result is some(step) and step.action is :recheck
    }
  }

  // No other step is more pressing, or is as pressing and bears on more faults.
  claim every measurement: Measurement {
    if step_for(measurement, found.undecided, rules, run) is some(other) {
      result is some(step)
        and (Int(step.action) < Int(other.action)
          or step.action == other.action and step.bears_on.size >= other.bears_on.size)
    }
  }

  undecided = found.undecided
  if run.counted.is_empty() {
    bears_on = undecided.map(fault => fault.name)
    return Step { action: :wait, measurement: :suction_psig, bears_on }
  }

  if run.impossible_pressure is some(measurement) {
    return Step { action: :recheck, measurement, bears_on: undecided.map(fault => fault.name) }
  }

  steps = Measurement.all.filter_map(measurement => step_for(measurement, undecided, rules, run))
  prove every measurement: Measurement {
    if step_for(measurement, undecided, rules, run) is some(step) { steps.has(step) }
  }

  prove if not undecided.is_empty() { not steps.is_empty() } by {
    prove undecided.has(undecided[0])
    undecided_fault_waits_for_something(undecided[0], rules, run)
  }

  prove every fault in undecided {
    rules.faults.has(fault) and outcome_of(fault, rules, run) is :undecided
  }

  prove every step in steps {
    every name in step.bears_on {
      any fault in undecided { fault.name == name }
    }
  }

  prove every step in steps { step.action is not :wait }
  prove every measurement: Measurement {
    if any sample in run.counted { sample.temperature(measurement) is :off_chart } {
      action_for(measurement, run) is :recheck
    }
  }

  if steps.is_empty() and not found.has_fault() { return step_to_all_clear(rules, run) }
  steps.min_by(step => (Int(step.action), -step.bears_on.size))
}

// Ruling out the handbook's faults doesn't show that a system is healthy.
fn step_to_all_clear(rules: Rules, run: Run) -> Step? {
  proved require not run.counted.is_empty()
  proved require every measurement: Measurement {
    summary.temperature(run, measurement) is not :off_chart
  }

  claim (result is none) == every sample in run.counted { reads_as_normal(rules, sample) }
  claim if result is some(step) {
    step.bears_on.is_empty()
      and step.action
        == if summary.temperature(run, step.measurement) is :not_measured {
          :measure
        } else {
          :refine
        }
  }

  prove every sample in run.counted {
    reads_as_normal(rules, sample)
      == (rules.first_abnormal_value(sample) is none
        and every measurement: Measurement { summary.temperature(run, measurement) is :known(_) })
  } by {
    sample_has_the_runs_measurements(run, sample)
    guarantees.abnormal_values_are_seen(rules, sample)
  }

  if Measurement.all.first_where(each => summary.temperature(run, each) is :not_measured)
      is some(missing) {
    return Step { action: :measure, measurement: missing, bears_on: [] }
  }

  for sample in run.counted {
    quantity = rules.first_abnormal_value(sample) else continue
    measurement = weakest_measurements(quantity, sample)[0]
    return Step { action: :refine, measurement, bears_on: [] }
  }

  none
}

// Returns none if this measurement looks right and wouldn't help to decide a fault.
fn step_for(measurement: Measurement, undecided: [Fault], rules: Rules, run: Run) -> Step? {
  claim (result is not none)
    == (action_for(measurement, run) is :recheck
      or any fault in undecided { is_waiting_for(measurement, fault, rules, run) })
  claim if result is some(step) {
    step.measurement == measurement
      and step.action == action_for(measurement, run)
      and (step.action is :recheck or not step.bears_on.is_empty())
      and every name in step.bears_on {
        any fault in undecided { fault.name == name }
      }
  }

  action = action_for(measurement, run)
  waiting = undecided.filter(fault => is_waiting_for(measurement, fault, rules, run))
  if action is not :recheck and waiting.is_empty() { return none }
  Step { action, measurement, bears_on: waiting.map(fault => fault.name) }
}

proof fn undecided_fault_waits_for_something(fault: Fault, rules: Rules, run: Run) {
  require outcome_of(fault, rules, run) is :undecided, run.can_decide()
  claim any measurement: Measurement { is_waiting_for(measurement, fault, rules, run) }

  prove every sample in run.counted {
    every quantity: Quantity {
      if fault.when.get(quantity) is some(sign)
          and rules.judge_sign(quantity, sign, sample) is :undecided {
        has_sign_waiting_for(quantity.warmer, fault, rules, sample)
          or has_sign_waiting_for(quantity.colder, fault, rules, sample)
      }
    }
  }
}

fn action_for(measurement: Measurement, run: Run) -> Action {
  match summary.temperature(run, measurement) {
    :off_chart => :recheck
    :not_measured => :measure
    // Vapor shouldn't be colder than its dew point, nor liquid warmer than its bubble point.
    :known(_) => if run.counted.any(sample => sample.has_negative_margin(measurement)) {
      :recheck
    } else {
      :refine
    }
  }
}

// A sample that has ruled the fault out leaves it nothing to wait for.
fn is_waiting_for(measurement: Measurement, fault: Fault, rules: Rules, run: Run) -> Bool {
  run.counted.any(sample => {
    has_sign_waiting_for(measurement, fault, rules, sample)
      and rules.judge(fault, sample) is :undecided
  })
}

fn has_sign_waiting_for(
  measurement: Measurement,
  fault: Fault,
  rules: Rules,
  evidence: Evidence,
) -> Bool {
  Quantity.all.any(quantity => {
    sign = fault.when.get(quantity) else return false
    rules.judge_sign(quantity, sign, evidence) is :undecided
      and weakest_measurements(quantity, evidence).has(measurement)
  })
}

// Returns whichever of a quantity's two measurements it lacks, or else the less certain one.
fn weakest_measurements(quantity: Quantity, evidence: Evidence) -> List<Measurement> {
  (warmer, colder) = (quantity.warmer, quantity.colder)
  match (evidence.temperature(warmer), evidence.temperature(colder)) {
    (:known(a), :known(b)) => [if is_narrower(a, b) { colder } else { warmer }]
    (:known(_), _) => [colder]
    (_, :known(_)) => [warmer]
    else => [warmer, colder]
  }
}

fn is_narrower(a: Estimate, b: Estimate) -> Bool {
  a.width() is some(width) and width < (b.width() else return true)
}
