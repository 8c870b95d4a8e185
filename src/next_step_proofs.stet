// What's proved of the step that `choose` returns.
part of next_step

pub proof fn step_is_well_chosen(rules: Rules, run: Run, found: Outcomes) {
  require found.undecided == undecided_faults(rules, run)

  spec next = choose(rules, run, found)

  // The mechanic is never left with an undecided fault and nothing to do.
  claim if next is none { found.undecided.is_empty() }

  // Nor is he left with no fault and nothing to do, unless every sample reads as normal.
  spec is_all_normal = every sample in run.counted { reads_as_normal(rules, sample) }
  claim if next is none and not found.has_fault() { is_all_normal }

  // He isn't asked to take what he already has, or to refine what he hasn't.
  claim if next is some(step) {
    (step.action is :measure) == (summary.temperature(run, step.measurement) is :not_measured)
  }

  // He's told to wait exactly when no sample counts.
  claim (next is some(step) and step.action is :wait) == run.counted.is_empty()

  // If nothing can be decided, every fault waits for the reason to be put right.
  claim if not run.can_decide() {
    next is some(step)
      and step.bears_on == rules.faults.map(fault => fault.name)
      and if run.impossible_pressure is some(suspect) {
        step.action is :recheck and step.measurement == suspect
      } else {
        step.action is :wait and step.measurement is :suction_psig
      }
  }

  // A measure or a refine bears on nothing only if the reply would otherwise be a false all-clear.
  claim if next is some(step) and step.action is :measure | :refine and step.bears_on.is_empty() {
    not found.has_fault() and found.undecided.is_empty() and not is_all_normal
  }

  // No step names a fault that's been decided.
  claim if next is some(step) {
    every name in step.bears_on {
      any fault in rules.faults {
        fault.name == name and outcome_of(fault, rules, run) is :undecided
      }
    }
  }

  // A pressure that's beyond its chart in a counted sample comes before all else.
  claim every measurement: Measurement {
    if any sample in run.counted { sample.temperature(measurement) is :off_chart } {
      next is some(step) and step.action is :recheck
    }
  }

  // No other step is more pressing, or is as pressing and bears on more faults.
  claim every measurement: Measurement {
    if step_for(measurement, found.undecided, rules, run) is some(other) {
      next is some(step) and is_as_useful(step, other)
    }
  }

  prove if run.can_decide() and not found.undecided.is_empty() {
    most_useful_step(found.undecided, rules, run) is not none
  } by {
    prove found.undecided.has(found.undecided[0])
    undecided_fault_waits_for_something(found.undecided[0], rules, run)
  }

  prove if next is some(step) {
    every name in step.bears_on {
      any fault in found.undecided { fault.name == name }
    }
  }

  prove if run.impossible_pressure is some(pressure) {
    summary.temperature(run, pressure) is not :not_measured
  } by {
    if run.counted.first_where(sample => sample.impossible_pressure() is not none) is some(first) {
      sample_has_the_runs_measurements(run, first)
    }
  }

  prove if most_useful_step(found.undecided, rules, run) is some(step) {
    (step.action is :measure) == (summary.temperature(run, step.measurement) is :not_measured)
  }

  prove every fault in found.undecided {
    rules.faults.has(fault) and outcome_of(fault, rules, run) is :undecided
  }

  if every measurement: Measurement { summary.temperature(run, measurement) is not :off_chart } {
    prove every sample in run.counted {
      reads_as_normal(rules, sample)
        == (rules.first_abnormal_value(sample) is none
          and every measurement: Measurement { summary.temperature(run, measurement) is :known(_) })
    } by {
      // A sample needs all of its measurements to read as normal, and it has those that the run
      // has.
      guarantees.abnormal_values_are_seen(rules, sample)
      sample_has_the_runs_measurements(run, sample)
    }
  }
}

spec fn is_as_useful(step: Step, other: Step) -> Bool {
  Int(step.action) < Int(other.action)
    or step.action == other.action and step.bears_on.size >= other.bears_on.size
}

proof fn undecided_fault_waits_for_something(fault: Fault, rules: Rules, run: Run) {
  require outcome_of(fault, rules, run) is :undecided, run.can_decide()
  claim any measurement: Measurement { is_waiting_for(measurement, fault, rules, run) }

  prove every sample in run.counted {
    every quantity: Quantity {
      if fault.when.get(quantity) is some(sign)
          and rules.judge_sign(quantity, sign, sample) is :undecided {
        has_sign_waiting_for(quantity.warmer, fault, rules, sample)
          or has_sign_waiting_for(quantity.colder, fault, rules, sample)
      }
    }
  }
}
