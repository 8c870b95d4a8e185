// When a reply names an abnormal number, and rules 5 and 10 of NOTES.md.
// src/reply_guarantees.stet carries these to the bytes of a request and its reply.
import ./evidence { Evidence, Quantity }
import ./guarantees { Truth, is_possible, reads_as_normal }
import ./protocol { Report }
import ./reply_guarantees { diagnosis_of, is_at_times }
import ./rules { Fault, Rules, abnormal_numbers }
import ./run { Run, candidates_are_as_listed }
import ./worst_cases { is_certain }

// A system has an abnormal number exactly when the quantity that it names is low or high.
pub proof fn abnormal_numbers_are_as_named(rules: Rules, truth: Truth) {
  claim abnormal_numbers.map(number => number.name) == [
    "low superheat",
    "high superheat",
    "low subcooling",
    "high subcooling",
    "low condenser split",
    "high condenser split",
    "low evaporator split",
    "high evaporator split",
    "low drier drop",
    "high drier drop",
  ]
  claim every number in abnormal_numbers {
    number.advice == "Outside its normal range. No cause found."
  }

  claim every quantity: Quantity {
    (amount, normal) = (truth.quantity(quantity), rules.normal.get(quantity))
    truth.has(abnormal_numbers[2 * Int(quantity)], rules) == (amount < normal.min)
      and truth.has(abnormal_numbers[2 * Int(quantity) + 1], rules) == (amount > normal.max)
  }
}

// A single reading that isn't stopped is the only counted sample.
pub spec fn keeps_the_rules(sent: Report, rules: Rules, counted: [Evidence]) -> Bool {
  (lists_only(sent, rules.faults) or lists_only(sent, abnormal_numbers))
    and hides_no_sickness(sent, rules, counted)
    and spares_the_healthy(sent, rules, counted)
    and earns_its_all_clear(sent, rules, counted)
}

spec fn lists_only(sent: Report, faults: [Fault]) -> Bool {
  every entry in sent.faults {
    any fault in faults { entry == diagnosis_of(fault) }
  }
    and if sent.at_times is some(intermittent) {
      every entry in intermittent {
        any fault in faults { entry.name == fault.name and entry.advice == fault.advice }
      }
    }
}

spec fn tells_of(sent: Report, fault: Fault) -> Bool {
  sent.faults.has(diagnosis_of(fault)) or is_at_times(sent, fault)
}

// A number that's certainly abnormal is named, unless a cause is or its name is already undecided.
spec fn hides_no_sickness(sent: Report, rules: Rules, counted: [Evidence]) -> Bool {
  any fault in rules.faults { tells_of(sent, fault) }
    or any sample in counted { not is_possible(sample) }
    or every number in abnormal_numbers {
      if not sent.undecided.has(number.name)
          and any sample in counted { is_certain(rules, number, sample) } {
        if every sample in counted { is_certain(rules, number, sample) } {
          sent.faults.has(diagnosis_of(number))
        } else {
          tells_of(sent, number)
        }
      }
    }
}

// Rule 5: there's no fault if each sample could have come from a healthy system.
spec fn spares_the_healthy(sent: Report, rules: Rules, counted: [Evidence]) -> Bool {
  if every sample in counted { could_be_healthy(rules, sample) } {
    tells_of_no_fault(sent)
  } else {
    true
  }
}

spec fn could_be_healthy(rules: Rules, sample: Evidence) -> Bool {
  any truth: Truth { truth.explains(sample) and truth.is_healthy(rules) }
}

// Rule 10: a mechanic who's told of no fault and no next step will walk away.
spec fn earns_its_all_clear(sent: Report, rules: Rules, counted: [Evidence]) -> Bool {
  if not tells_of_no_fault(sent) or sent.next is not none { return true }
  every quantity: Quantity { sent.quantity(quantity) is :known(_) }
    and every sample in counted { reads_as_normal(rules, sample) }
}

spec fn tells_of_no_fault(sent: Report) -> Bool {
  sent.faults.is_empty() and if sent.at_times is some(intermittent) { intermittent.is_empty() }
}

pub proof fn report_keeps_the_rules(rules: Rules, request: Evidence) {
  claim keeps_the_rules(protocol.report(rules, request), rules, Run(rules, request).counted)

  report_lists_one_kind(rules, request)
  report_hides_no_sickness(rules, request)
  report_spares_the_healthy(rules, request)
  report_earns_its_all_clear(rules, request)
}

// A reply with a handbook fault has no abnormal number. The claims on `report` give the rest of it.
proof fn report_lists_one_kind(rules: Rules, request: Evidence) {
  spec sent = protocol.report(rules, request)
  spec run = Run(rules, request)
  claim if run.supports_a_cause(rules) {
    lists_only(sent, rules.faults)
  } else {
    lists_only(sent, abnormal_numbers)
  }

  candidates_are_as_listed(run, rules)
  reply_guarantees.faults_are_listed(rules, request)
  reply_guarantees.at_times_are_listed(rules, request)
}

proof fn report_hides_no_sickness(rules: Rules, request: Evidence) {
  spec sent = protocol.report(rules, request)
  spec run = Run(rules, request)
  claim hides_no_sickness(sent, rules, run.counted)

  prove every fault: Fault {
    every sample in run.counted {
      if is_certain(rules, fault, sample) { rules.judge(fault, sample) is :supported }
    }
  } by {
    worst_cases.certain_fault_is_supported(rules, fault, sample)
  }

  prove if not run.counted.is_empty() {
    run.can_decide() == every sample in run.counted { is_possible(sample) }
  }

  candidates_are_as_listed(run, rules)
  reply_guarantees.faults_are_listed(rules, request)
  reply_guarantees.at_times_are_listed(rules, request)
  reply_guarantees.undecided_are_listed(rules, request)
  prove if run.supports_a_cause(rules) {
    any fault in rules.faults { tells_of(sent, fault) }
  }

  prove if not run.supports_a_cause(rules) {
    every number in abnormal_numbers {
      sent.undecided.has(number.name) or run.candidates(rules).has(number)
    }
  }

  // A candidate that's certain in any sample is told of. This saves a long search.
  prove every fault in run.candidates(rules) {
    if run.can_decide() and any sample in run.counted { is_certain(rules, fault, sample) } {
      tells_of(sent, fault)
        and if every sample in run.counted { is_certain(rules, fault, sample) } {
          sent.faults.has(diagnosis_of(fault))
        }
    }
  }
}

proof fn report_spares_the_healthy(rules: Rules, request: Evidence) {
  spec run = Run(rules, request)
  claim spares_the_healthy(protocol.report(rules, request), rules, run.counted)

  prove every sample in run.counted {
    every truth: Truth {
      if truth.explains(sample) and truth.is_healthy(rules) {
        every fault: Fault { rules.judge(fault, sample) is not :supported }
      }
    }
  } by {
    guarantees.healthy_system_is_never_blamed(rules, sample, truth)
  }

  spec sent = protocol.report(rules, request)
  if every sample in run.counted { could_be_healthy(rules, sample) } {
    prove every fault: Fault { run.judge(fault, rules) is not :throughout | :at_times }
    prove sent.faults.is_empty()
    prove run.faults_to_tell(rules).at_times.is_empty()
  }
}

proof fn report_earns_its_all_clear(rules: Rules, request: Evidence) {
  spec sent = protocol.report(rules, request)
  spec run = Run(rules, request)
  claim earns_its_all_clear(sent, rules, run.counted)

  if tells_of_no_fault(sent) and sent.next is none {
    spec shown = run.faults_to_tell(rules)
    prove shown.is_empty() by {
      reply_guarantees.at_times_are_listed(rules, request)
      prove every fault in run.candidates(rules) { run.judge(fault, rules) is not :at_times }
    }

    prove every sample in run.counted { reads_as_normal(rules, sample) }
    prove every quantity: Quantity { run.quantity(quantity) is :known(_) }
  }
}
