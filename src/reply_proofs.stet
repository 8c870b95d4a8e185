// Why a report keeps each promise in src/reply_guarantees.stet. Nothing here adds to them.
part of reply_guarantees

proof fn report_keeps_the_rules(rules: Rules, request: Evidence) {
  claim keeps_the_rules(protocol.report(rules, request), rules, request)

  run_has_the_right_samples(rules, request)
  report_has_the_numbers(rules, request)
  report_is_true(rules, request)
  report_spares_the_healthy(rules, request)
  report_is_complete(rules, request)
  report_names_abnormal_numbers(rules, request)
  report_lists_one_kind(rules, request)
  report_is_unambiguous(rules, request)
  undecidable_run_decides_nothing(rules, request)
  report_doubts_the_impossible(rules, request)
  report_earns_its_all_clear(rules, request)
  report_has_a_fitting_step(rules, request)
}

proof fn run_has_the_right_samples(rules: Rules, request: Evidence) {
  spec run = Run(rules, request)
  spec covered = covered_readings(rules, request)
  claim run.counted == counted_readings(rules, request)
  claim if run.counted.is_empty() { covered == [run.last] } else { covered == run.counted }
}

proof fn report_has_the_numbers(rules: Rules, request: Evidence) {
  claim has_the_numbers(protocol.report(rules, request), covered_readings(rules, request))

  run_has_the_right_samples(rules, request)
  prove every finding: Finding { sums_up(finding, [finding]) }
}

proof fn report_is_true(rules: Rules, request: Evidence) {
  spec sent = protocol.report(rules, request)
  spec covered = covered_readings(rules, request)
  claim is_true(sent, rules, covered)

  run_has_the_right_samples(rules, request)
  report_follows_the_verdicts(rules, request)
  prove every sample in covered {
    every truth: Truth {
      if truth.explains(sample) { describes(sent, rules, truth) }
    }
  } by {
    report_describes(rules, request, sample, truth)
  }

  prove every fault: Fault {
    every sample in covered {
      if rules.judge(fault, sample) is :supported { is_beyond_doubt(fault, rules, sample) }
    }
  } by {
    supported_fault_is_beyond_doubt(rules, fault, sample)
  }
}

proof fn supported_fault_is_beyond_doubt(rules: Rules, fault: Fault, sample: Evidence) {
  require rules.judge(fault, sample) is :supported
  claim every truth: Truth {
    if truth.explains(sample) { truth.has(fault, rules) }
  } by {
    guarantees.verdict_is_true(rules, fault, sample, truth)
  }
}

proof fn report_describes(rules: Rules, request: Evidence, sample: Evidence, truth: Truth) {
  require covered_readings(rules, request).has(sample), truth.explains(sample)

  spec sent = protocol.report(rules, request)
  spec run = Run(rules, request)
  claim describes(sent, rules, truth)

  report_follows_the_verdicts(rules, request)
  report_has_the_numbers(rules, request)
  ranges_hold_the_truth(sent, covered_readings(rules, request), sample, truth)
  prove run.counted.is_empty() or run.counted.has(sample) by {
    run_has_the_right_samples(rules, request)
  }

  prove every fault: Fault {
    if truth.has(fault, rules) {
      outcome_of(fault, rules, run) is not :ruled_out
    } else {
      outcome_of(fault, rules, run) is not :throughout
    }
  } by {
    guarantees.verdict_is_true(rules, fault, sample, truth)
  }
}

proof fn ranges_hold_the_truth(sent: Report, covered: [Evidence], sample: Evidence, truth: Truth) {
  require has_the_numbers(sent, covered), covered.has(sample), truth.explains(sample)
  claim contains(sent.dew_point_f, truth.dew_point)
  claim contains(sent.bubble_point_f, truth.bubble_point)
  claim every quantity: Quantity {
    contains(sent.quantity(quantity), truth.quantity(quantity))
  } by {
    // The truth is in this sample's own range, and that's inside the run's.
    guarantees.quantity_is_within_bounds(sample, truth, quantity)
    whole_contains_its_parts(
      sent.quantity(quantity),
      quantities(covered, quantity),
      sample.quantity(quantity),
      truth.quantity(quantity),
    )
  }

  guarantees.saturation_is_within_bounds(sample, truth)
}

proof fn whole_contains_its_parts(
  whole: Finding,
  parts: [Finding],
  part: Finding,
  actual: Degrees,
) {
  require sums_up(whole, parts), parts.has(part), contains(part, actual)
  claim contains(whole, actual)
}

proof fn report_spares_the_healthy(rules: Rules, request: Evidence) {
  spec run = Run(rules, request)
  claim spares_the_healthy(protocol.report(rules, request), rules, run.counted)

  prove every sample in run.counted {
    every truth: Truth {
      if truth.explains(sample) and truth.is_healthy(rules) {
        every fault: Fault { rules.judge(fault, sample) is not :supported }
      }
    }
  } by {
    guarantees.healthy_system_is_never_blamed(rules, sample, truth)
  }

  spec sent = protocol.report(rules, request)
  if every sample in run.counted { could_be_healthy(rules, sample) } {
    prove every fault: Fault { outcome_of(fault, rules, run) is not :throughout | :at_times }
    prove sent.faults.is_empty()
    prove Outcomes(rules, run).at_times.is_empty()
  }
}

proof fn report_is_complete(rules: Rules, request: Evidence) {
  spec sent = protocol.report(rules, request)
  spec run = Run(rules, request)
  claim is_complete(sent, rules, run.counted)

  report_follows_the_verdicts(rules, request)
  prove every fault in rules.faults { has_if_certain(sent, fault, rules, run.counted) } by {
    certain_fault_is_listed(sent, fault, rules, run)
  }
}

proof fn report_names_abnormal_numbers(rules: Rules, request: Evidence) {
  spec sent = protocol.report(rules, request)
  spec run = Run(rules, request)
  claim names_abnormal_numbers(sent, rules, run.counted)

  candidates_are_as_listed(rules, run)
  faults_are_listed(rules, request)
  at_times_are_listed(rules, request)
  undecided_are_listed(rules, request)
  prove if supports_a_cause(rules, run) {
    any fault in rules.faults { has_fault(sent, fault) }
  }

  prove if not supports_a_cause(rules, run) {
    every number in abnormal_numbers {
      sent.undecided.has(number.name) or candidates(rules, run).has(number)
    }
  }

  prove every fault in candidates(rules, run) {
    has_if_certain(sent, fault, rules, run.counted)
  } by {
    certain_fault_is_listed(sent, fault, rules, run)
  }
}

proof fn certain_fault_is_listed(sent: Report, fault: Fault, rules: Rules, run: Run) {
  require if outcome_of(fault, rules, run) is :throughout { sent.faults.has(diagnosis_of(fault)) }
  require if outcome_of(fault, rules, run) is :at_times { is_at_times(sent, fault) }
  claim has_if_certain(sent, fault, rules, run.counted)

  prove every sample in run.counted {
    if is_certain(rules, fault, sample) { rules.judge(fault, sample) is :supported }
  } by {
    worst_cases.certain_fault_is_supported(rules, fault, sample)
  }
}

// If there's a cause, the claims on `report` give the rest with no mention of abnormal numbers.
proof fn report_lists_one_kind(rules: Rules, request: Evidence) {
  spec sent = protocol.report(rules, request)
  spec run = Run(rules, request)
  claim if supports_a_cause(rules, run) {
    lists_only(sent, rules.faults)
  } else {
    lists_only(sent, abnormal_numbers)
  }

  candidates_are_as_listed(rules, run)
  faults_are_listed(rules, request)
  at_times_are_listed(rules, request)
}

proof fn report_is_unambiguous(rules: Rules, request: Evidence) {
  spec sent = protocol.report(rules, request)
  spec run = Run(rules, request)
  claim is_unambiguous(sent)

  candidates_are_as_listed(rules, run)
  prove every one in candidates(rules, run) {
    every other in candidates(rules, run) {
      if one.name == other.name { one == other }
    }
  }

  prove every one in candidates(rules, run) {
    every other in rules.faults {
      if one.name == other.name and outcome_of(other, rules, run) is :undecided { one == other }
    }
  }

  faults_are_listed(rules, request)
  at_times_are_listed(rules, request)
  undecided_are_listed(rules, request)
}

proof fn undecidable_run_decides_nothing(rules: Rules, request: Evidence) {
  spec sent = protocol.report(rules, request)
  spec run = Run(rules, request)
  claim if run.counted.is_empty() { decides_nothing(sent, rules, :wait, :suction_psig) }
  claim if run.impossible_pressure is some(suspect) {
    decides_nothing(sent, rules, :recheck, suspect)
  }

  if not run.can_decide() {
    prove sent.faults.is_empty()
    prove sent.undecided == rules.faults.map(fault => fault.name)
    prove Outcomes(rules, run).at_times.is_empty()
  }
}

proof fn report_doubts_the_impossible(rules: Rules, request: Evidence) {
  claim doubts_the_impossible(protocol.report(rules, request), rules, Run(rules, request).counted)

  spec run = Run(rules, request)
  prove every sample in run.counted {
    is_possible(sample) == (sample.impossible_pressure() is none)
  }

  undecidable_run_decides_nothing(rules, request)
}

proof fn report_earns_its_all_clear(rules: Rules, request: Evidence) {
  spec sent = protocol.report(rules, request)
  spec run = Run(rules, request)
  claim earns_its_all_clear(sent, rules, run.counted)

  next_step.step_is_well_chosen(rules, run, Outcomes(rules, run))
  report_has_a_fault_if_the_run_does(rules, request)
  if has_no_fault(sent) and sent.next is none {
    prove every sample in run.counted { reads_as_normal(rules, sample) }
    prove every quantity: Quantity { summary.quantity(run, quantity) is :known(_) }
  }
}

proof fn report_has_a_fitting_step(rules: Rules, request: Evidence) {
  spec sent = protocol.report(rules, request)
  spec run = Run(rules, request)
  spec covered = covered_readings(rules, request)
  claim has_a_fitting_step(sent, rules, run.counted, covered)
  claim rechecks_what_is_off_chart(sent, run.counted)

  prove every sample in covered {
    every measurement: Measurement {
      (sample.temperature(measurement) is :not_measured)
        == (summary.temperature(run, measurement) is :not_measured)
    }
  } by {
    run_has_the_right_samples(rules, request)
  }

  next_step.step_is_well_chosen(rules, run, Outcomes(rules, run))
  report_has_a_fault_if_the_run_does(rules, request)
  undecided_are_listed(rules, request)
}

proof fn report_has_a_fault_if_the_run_does(rules: Rules, request: Evidence) {
  spec run = Run(rules, request)
  claim has_no_fault(protocol.report(rules, request)) == not Outcomes(rules, run).has_fault()

  if request.reading.samples is none {
    at_times_are_listed(rules, request)
    prove every fault in candidates(rules, run) { outcome_of(fault, rules, run) is not :at_times }
  }
}

// The report lists only what's known and is supported, and leaves out none of the handbook's faults
// unless it's ruled out.
proof fn report_follows_the_verdicts(rules: Rules, request: Evidence) {
  spec sent = protocol.report(rules, request)
  spec run = Run(rules, request)
  claim every entry in sent.faults {
    any fault in known_faults(rules) {
      entry == diagnosis_of(fault) and outcome_of(fault, rules, run) is :throughout
    }
  }

  claim if sent.at_times is some(intermittent) {
    every entry in intermittent {
      any fault in known_faults(rules) {
        entry.name == fault.name
          and entry.advice == fault.advice
          and outcome_of(fault, rules, run) is :at_times
      }
    }
  }

  claim every fault in rules.faults {
    match outcome_of(fault, rules, run) {
      :throughout => sent.faults.has(diagnosis_of(fault))
      :at_times => is_at_times(sent, fault)
      :undecided => sent.undecided.has(fault.name)
      :ruled_out => true
    }
  }

  candidates_are_as_listed(rules, run)
  faults_are_listed(rules, request)
  at_times_are_listed(rules, request)
  undecided_are_listed(rules, request)
}

// These three say what's in each of a report's lists, for the proofs that don't need its order.
proof fn faults_are_listed(rules: Rules, request: Evidence) {
  spec sent = protocol.report(rules, request)
  spec run = Run(rules, request)
  claim sent.faults.all_distinct(entry => entry.name)
  claim every entry in sent.faults {
    any fault in candidates(rules, run) {
      entry == diagnosis_of(fault) and outcome_of(fault, rules, run) is :throughout
    }
  }

  claim every fault in candidates(rules, run) {
    if outcome_of(fault, rules, run) is :throughout { sent.faults.has(diagnosis_of(fault)) }
  }

  prove candidates(rules, run).all_distinct(fault => fault.name) by {
    candidates_are_as_listed(rules, run)
  }

  spec supported =
    candidates(rules, run).filter(fault => outcome_of(fault, rules, run) is :throughout)
  prove sent.faults == supported.map(fault => diagnosis_of(fault))
  prove every fault in supported { sent.faults.has(diagnosis_of(fault)) }
}

proof fn at_times_are_listed(rules: Rules, request: Evidence) {
  spec sent = protocol.report(rules, request)
  spec run = Run(rules, request)
  claim if sent.at_times is some(intermittent) { intermittent.all_distinct(entry => entry.name) }
  claim if sent.at_times is some(intermittent) {
    every entry in intermittent {
      any fault in candidates(rules, run) {
        entry.name == fault.name
          and entry.advice == fault.advice
          and outcome_of(fault, rules, run) is :at_times
      }
    }
  }

  claim every fault in candidates(rules, run) {
    if outcome_of(fault, rules, run) is :at_times { is_at_times(sent, fault) }
  }

  if request.reading.samples is none {
    prove every fault: Fault { outcome_of(fault, rules, run) is not :at_times } by {
      run_has_the_right_samples(rules, request)
    }
  } else {
    spec supported = Outcomes(rules, run).at_times
    prove candidates(rules, run).all_distinct(fault => fault.name) by {
      candidates_are_as_listed(rules, run)
    }

    prove supported.all_distinct(fault => fault.name)
    prove every fault in supported {
      candidates(rules, run).has(fault) and outcome_of(fault, rules, run) is :at_times
    }

    prove every fault in candidates(rules, run) {
      if outcome_of(fault, rules, run) is :at_times { supported.has(fault) }
    }

    prove sent.at_times == protocol.intermittent_faults(supported, rules, run)
    prove every fault in supported { is_at_times(sent, fault) }
  }
}

proof fn undecided_are_listed(rules: Rules, request: Evidence) {
  spec sent = protocol.report(rules, request)
  spec run = Run(rules, request)
  claim sent.undecided.all_distinct(name => name)
  claim every name in sent.undecided {
    any fault in rules.faults {
      fault.name == name and outcome_of(fault, rules, run) is :undecided
    }
  }

  claim every fault in rules.faults {
    if outcome_of(fault, rules, run) is :undecided { sent.undecided.has(fault.name) }
  }
}
