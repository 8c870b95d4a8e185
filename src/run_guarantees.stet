// What rules 4 to 9 of NOTES.md mean for a run.
// src/reply_guarantees.stet carries these to the bytes of a request and its reply.
import ./abnormal_guarantees
import ./evidence { Evidence, Finding, Quantity }
import ./guarantees { Truth, count_stopped, counted_samples, is_possible, is_impossible }
import ./protocol { Intermittent, Report }
import ./reading { Measurement, Sample }
import ./reply_guarantees { contains, decides_nothing, describes, diagnosis_of, known_faults }
import ./rules { Fault, Rules }
import ./run { Run, quantities, sums_up, temperatures }
import ./units { Degrees }
import ./worst_cases { is_certain }

pub spec fn keeps_the_rules(
  sent: Report,
  rules: Rules,
  request: Evidence,
  samples: [Sample],
) -> Bool {
  counted = counted_samples(samples, rules, request)
  stopped = count_stopped(samples, rules, request)
  sent.stopped == stopped
    and sent.counted == counted.size
    and sent.settling == samples.size - stopped - counted.size
    and reply_guarantees.is_unambiguous(sent)
    and if counted.is_empty() {
      decides_nothing(sent, rules, :wait, :suction_psig)
        and samples.last() is some(last)
        and reply_guarantees.has_the_numbers_of(sent, request.at(last))
    } else {
      is_true(sent, rules, counted)
        and has_every_number(sent, counted)
        and is_complete(sent, rules, counted)
        and doubts_the_impossible(sent, rules, counted)
        and abnormal_guarantees.keeps_the_rules(sent, rules, counted)
    }
}

// Rules 4 to 6: the report holds for every system that could have given any counted sample, and
// a fault that it gives as at_times is beyond doubt in one of them.
spec fn is_true(sent: Report, rules: Rules, counted: [Evidence]) -> Bool {
  every sample in counted {
    every truth: Truth {
      if truth.explains(sample) { describes(sent, rules, truth) }
    }
  }
    and sent.at_times is some(intermittent)
    and every entry in intermittent {
      any fault in known_faults(rules) {
        entry.name == fault.name
          and entry.advice == fault.advice
          and any sample in counted { is_beyond_doubt(fault, rules, sample) }
      }
    }
}

spec fn is_beyond_doubt(fault: Fault, rules: Rules, sample: Evidence) -> Bool {
  every truth: Truth {
    if truth.explains(sample) { truth.has(fault, rules) }
  }
}

spec fn has_every_number(sent: Report, counted: [Evidence]) -> Bool {
  sums_up(sent.dew_point_f, temperatures(counted, :suction_psig))
    and sums_up(sent.bubble_point_f, temperatures(counted, :liquid_psig))
    and every quantity: Quantity {
      sums_up(sent.quantity(quantity), quantities(counted, quantity))
    }
}

// Rule 6: a fault that's certain in every sample is asserted. If it's certain in only some, it's
// still told of, unless another sample is impossible.
spec fn is_complete(sent: Report, rules: Rules, counted: [Evidence]) -> Bool {
  every fault in rules.faults {
    is_in_faults = sent.faults.has(diagnosis_of(fault))
    (is_in_faults or not every sample in counted { is_certain(rules, fault, sample) })
      and if every sample in counted { is_possible(sample) }
          and any sample in counted { is_certain(rules, fault, sample) } {
            is_in_faults or reply_guarantees.is_at_times(sent, fault)
          }
  }
}

// Rule 8: nothing is decided until the first impossible sample has been rechecked.
spec fn doubts_the_impossible(sent: Report, rules: Rules, counted: [Evidence]) -> Bool {
  first = counted.first_where(sample => not is_possible(sample)) else return true
  is_suction = is_impossible(first.quantity(:superheat_f))
    or is_impossible(first.quantity(:evaporator_split_f))
  decides_nothing(sent, rules, :recheck, if is_suction { :suction_psig } else { :liquid_psig })
}

pub proof fn report_keeps_the_rules(rules: Rules, request: Evidence, samples: [Sample]) {
  require request.reading.samples is some(listed) and listed == samples

  spec sent = protocol.report(rules, request)
  spec run = Run(rules, request)
  claim keeps_the_rules(sent, rules, request, samples)

  reply_guarantees.report_is_unambiguous(rules, request)
  reply_guarantees.undecidable_run_decides_nothing(rules, request)
  if not run.counted.is_empty() {
    report_is_true(rules, request)
    report_is_complete(rules, request)
    report_doubts_the_impossible(rules, request)
    abnormal_guarantees.report_keeps_the_rules(rules, request)
  }
}

proof fn report_is_true(rules: Rules, request: Evidence) {
  require request.reading.samples is not none

  spec sent = protocol.report(rules, request)
  spec run = Run(rules, request)
  claim is_true(sent, rules, run.counted)

  reply_guarantees.report_follows_the_verdicts(rules, request)
  prove every sample in run.counted {
    every truth: Truth {
      if truth.explains(sample) { describes(sent, rules, truth) }
    }
  } by {
    report_describes(rules, request, sample, truth)
  }

  prove every fault: Fault {
    every sample in run.counted {
      if rules.judge(fault, sample) is :supported { is_beyond_doubt(fault, rules, sample) }
    }
  } by {
    supported_fault_is_beyond_doubt(rules, fault, sample)
  }
}

proof fn supported_fault_is_beyond_doubt(rules: Rules, fault: Fault, sample: Evidence) {
  require rules.judge(fault, sample) is :supported
  claim every truth: Truth {
    if truth.explains(sample) { truth.has(fault, rules) }
  } by {
    guarantees.verdict_is_true(rules, fault, sample, truth)
  }
}

proof fn report_describes(rules: Rules, request: Evidence, sample: Evidence, truth: Truth) {
  spec run = Run(rules, request)

  require request.reading.samples is not none, run.counted.has(sample), truth.explains(sample)

  claim describes(protocol.report(rules, request), rules, truth)

  reply_guarantees.report_follows_the_verdicts(rules, request)
  ranges_hold_the_truth(run, sample, truth)
  prove every fault: Fault {
    if truth.has(fault, rules) {
      run.judge(fault, rules) is not :ruled_out
    } else {
      run.judge(fault, rules) is not :throughout
    }
  } by {
    guarantees.verdict_is_true(rules, fault, sample, truth)
  }
}

proof fn ranges_hold_the_truth(run: Run, sample: Evidence, truth: Truth) {
  require run.counted.has(sample), truth.explains(sample)
  claim contains(run.temperature(:suction_psig), truth.dew_point)
  claim contains(run.temperature(:liquid_psig), truth.bubble_point)
  claim every quantity: Quantity { contains(run.quantity(quantity), truth.quantity(quantity)) } by {
    // The truth is in this sample's own range, and that's inside the run's.
    guarantees.quantity_is_within_bounds(sample, truth, quantity)
    whole_contains_its_parts(
      run.quantity(quantity),
      quantities(run.counted, quantity),
      sample.quantity(quantity),
      truth.quantity(quantity),
    )
  }

  guarantees.saturation_is_within_bounds(sample, truth)
}

proof fn whole_contains_its_parts(
  whole: Finding,
  parts: [Finding],
  part: Finding,
  actual: Degrees,
) {
  require sums_up(whole, parts), parts.has(part), contains(part, actual)
  claim contains(whole, actual)
}

proof fn report_is_complete(rules: Rules, request: Evidence) {
  spec run = Run(rules, request)

  require request.reading.samples is not none, not run.counted.is_empty()

  claim is_complete(protocol.report(rules, request), rules, run.counted)

  reply_guarantees.report_follows_the_verdicts(rules, request)
  prove every fault in rules.faults {
    every sample in run.counted {
      if is_certain(rules, fault, sample) { rules.judge(fault, sample) is :supported }
    }
  } by {
    worst_cases.certain_fault_is_supported(rules, fault, sample)
  }

  spec sent = protocol.report(rules, request)
  prove every sample in run.counted {
    is_possible(sample) == (sample.impossible_pressure() is none)
  }

  prove run.can_decide() == every sample in run.counted { is_possible(sample) }
  prove every fault in rules.faults {
    if run.judge(fault, rules) is :throughout { sent.faults.has(diagnosis_of(fault)) }
  }

  prove every fault in rules.faults {
    if run.judge(fault, rules) is :at_times { reply_guarantees.is_at_times(sent, fault) }
  }

  prove every fault in rules.faults {
    if every sample in run.counted { is_certain(rules, fault, sample) } {
      run.judge(fault, rules) is :throughout
    }
  }
}

proof fn report_doubts_the_impossible(rules: Rules, request: Evidence) {
  claim doubts_the_impossible(protocol.report(rules, request), rules, Run(rules, request).counted)

  spec run = Run(rules, request)
  prove every sample in run.counted {
    is_possible(sample) == (sample.impossible_pressure() is none)
  }

  reply_guarantees.undecidable_run_decides_nothing(rules, request)
}
