// Rules 4 to 8 of NOTES.md, from the bytes that a gauge sends to the text that it gets back.
import json
import ./abnormal_guarantees
import ./atmosphere
import ./chart { Chart }
import ./evidence { Evidence, Finding, Quantity }
import ./guarantees { Truth, is_impossible, is_stopped }
import ./handbook { Handbook, spelling }
import ./next_step { Action }
import ./protocol { Diagnosis, Reply, Report }
import ./reading { Measurement, Reading }
import ./rules { Fault, Rules, Sign, abnormal_numbers }
import ./run { Run, candidates_are_as_listed }
import ./run_guarantees
import ./units { Degrees }
import ./worst_cases

// Whichever of the handbook's charts the reading names, that's the one that its reply is true of.
pub proof fn reply_keeps_the_rules(book: Handbook, datagram: [u8], named: Chart) {
  require book.charts.has(named)
  claim if Reading.parse(datagram) returns reading
      and spelling(reading.refrigerant) == spelling(named.name)
      and atmosphere.pressure_at(reading.altitude_ft) returns air
      and protocol.reply_to(book, datagram) returns reply {
    evidence = Evidence { reading, chart: named, accuracy: book.accuracy, air }
    reply is some(text)
      and if json.try_decode<Reply>(text) returns decoded {
        decoded is some(:ok(sent)) and keeps_the_rules(sent, book.rules, evidence)
      }
  }

  prove every evidence: Evidence {
    keeps_the_rules(protocol.report(book.rules, evidence), book.rules, evidence)
  } by {
    match evidence.reading.samples {
      some(samples) => run_guarantees.report_keeps_the_rules(book.rules, evidence, samples)
      none => report_keeps_the_rules(book.rules, evidence)
    }
  }
}

spec fn keeps_the_rules(sent: Report, rules: Rules, evidence: Evidence) -> Bool {
  if evidence.reading.samples is some(samples) {
    return run_guarantees.keeps_the_rules(sent, rules, evidence, samples)
  }

  has_the_numbers_of(sent, evidence)
    and is_true(sent, rules, evidence)
    and is_unambiguous(sent)
    and sent.has_no_run_fields()
    and if is_stopped(rules, evidence) {
      decides_nothing(sent, rules, :wait, :suction_psig)
    } else {
      is_complete(sent, rules, evidence)
        and doubts_the_impossible(sent, rules)
        and abnormal_guarantees.keeps_the_rules(sent, rules, [evidence])
    }
}

// So what src/guarantees.stet and src/worst_cases.stet show of these numbers holds of the report.
pub spec fn has_the_numbers_of(sent: Report, evidence: Evidence) -> Bool {
  sent.dew_point_f == evidence.temperature(:suction_psig)
    and sent.bubble_point_f == evidence.temperature(:liquid_psig)
    and every quantity: Quantity { sent.quantity(quantity) == evidence.quantity(quantity) }
}

// Rules 4 to 6: what the report says holds for every system that could have given the reading.
spec fn is_true(sent: Report, rules: Rules, evidence: Evidence) -> Bool {
  every truth: Truth {
    if truth.explains(evidence) { describes(sent, rules, truth) }
  }
}

pub spec fn describes(sent: Report, rules: Rules, truth: Truth) -> Bool {
  contains(sent.dew_point_f, truth.dew_point)
    and contains(sent.bubble_point_f, truth.bubble_point)
    and every quantity: Quantity { contains(sent.quantity(quantity), truth.quantity(quantity)) }
    and every entry in sent.faults {
      any fault in known_faults(rules) { entry == diagnosis_of(fault) and truth.has(fault, rules) }
    }
    and every fault in rules.faults {
      if truth.has(fault, rules) {
        sent.faults.has(diagnosis_of(fault))
          or is_at_times(sent, fault)
          or sent.undecided.has(fault.name)
      }
    }
}

pub spec fn known_faults(rules: Rules) -> [Fault] {
  opaque

  rules.faults[..] + abnormal_numbers[..]
}

pub spec fn is_at_times(sent: Report, fault: Fault) -> Bool {
  sent.at_times is some(intermittent)
    and any entry in intermittent { entry.name == fault.name and entry.advice == fault.advice }
}

pub spec fn contains(finding: Finding, actual: Degrees) -> Bool {
  :known(found) = finding else return true
  found.allows(actual)
}

// Rule 6: the report asserts each fault that all of those systems have.
spec fn is_complete(sent: Report, rules: Rules, evidence: Evidence) -> Bool {
  every fault in rules.faults {
    if worst_cases.is_certain(rules, fault, evidence) { sent.faults.has(diagnosis_of(fault)) }
  }
}

// Rule 7: a fault is known only by its name, so no name is listed twice or has two verdicts.
pub spec fn is_unambiguous(sent: Report) -> Bool {
  sent.faults.all_distinct(entry => entry.name)
    and sent.undecided.all_distinct(name => name)
    and every entry in sent.faults { not sent.undecided.has(entry.name) }
    and if sent.at_times is some(intermittent) {
      intermittent.all_distinct(entry => entry.name) and every entry in intermittent {
        not sent.undecided.has(entry.name)
          and every other in sent.faults { other.name != entry.name }
      }
    }
}

// Rule 8: a report that shows an impossible number decides nothing until that's been rechecked.
spec fn doubts_the_impossible(sent: Report, rules: Rules) -> Bool {
  if is_impossible(sent.superheat_f) or is_impossible(sent.evaporator_split_f) {
    decides_nothing(sent, rules, :recheck, :suction_psig)
  } else if is_impossible(sent.subcooling_f) or is_impossible(sent.condenser_split_f) {
    decides_nothing(sent, rules, :recheck, :liquid_psig)
  } else {
    true
  }
}

// Every fault is undecided, and is waiting for this step.
pub spec fn decides_nothing(
  sent: Report,
  rules: Rules,
  action: Action,
  measurement: Measurement,
) -> Bool {
  names = rules.faults.map(fault => fault.name)
  sent.faults.is_empty()
    and (if sent.at_times is some(intermittent) { intermittent.is_empty() })
    and (if sent.unsteady is some(quantities) { quantities.is_empty() })
    and sent.undecided == names
    and sent.next is some(step)
    and step.action == action
    and step.measurement == measurement
    and step.bears_on == names
}

pub spec fn diagnosis_of(fault: Fault) -> Diagnosis {
  Diagnosis { name: fault.name, advice: fault.advice }
}

proof fn report_keeps_the_rules(rules: Rules, evidence: Evidence) {
  require evidence.reading.samples is none

  spec sent = protocol.report(rules, evidence)
  claim has_the_numbers_of(sent, evidence) and sent.has_no_run_fields()
  claim is_true(sent, rules, evidence) by {
    prove every truth: Truth {
      if truth.explains(evidence) { describes(sent, rules, truth) }
    } by {
      report_describes(rules, evidence, truth)
    }
  }

  claim if not is_stopped(rules, evidence) { is_complete(sent, rules, evidence) } by {
    prove every fault in rules.faults {
      if worst_cases.is_certain(rules, fault, evidence) {
        rules.judge(fault, evidence) is :supported
      }
    } by {
      worst_cases.certain_fault_is_supported(rules, fault, evidence)
    }
  }

  claim is_unambiguous(sent)
  claim if is_stopped(rules, evidence) { decides_nothing(sent, rules, :wait, :suction_psig) }
  claim if not is_stopped(rules, evidence) { doubts_the_impossible(sent, rules) }
  claim if not is_stopped(rules, evidence) {
    abnormal_guarantees.keeps_the_rules(sent, rules, [evidence])
  }

  abnormal_guarantees.report_keeps_the_rules(rules, evidence)
  reading_is_a_run_of_one(rules, evidence)
  report_follows_the_verdicts(rules, evidence)
  report_is_unambiguous(rules, evidence)
  undecidable_run_decides_nothing(rules, evidence)
}

// These three say what's in each of a report's lists, for the proofs that don't need its order.
pub proof fn faults_are_listed(rules: Rules, request: Evidence) {
  spec sent = protocol.report(rules, request)
  spec run = Run(rules, request)
  claim sent.faults.all_distinct(entry => entry.name)
  claim every entry in sent.faults {
    any fault in run.candidates(rules) {
      entry == diagnosis_of(fault) and run.judge(fault, rules) is :throughout
    }
  }

  claim every fault in run.candidates(rules) {
    if run.judge(fault, rules) is :throughout { sent.faults.has(diagnosis_of(fault)) }
  }

  prove run.candidates(rules).all_distinct(fault => fault.name) by {
    candidates_are_as_listed(run, rules)
  }

  spec shown = run.candidates(rules).filter(fault => run.judge(fault, rules) is :throughout)
  prove sent.faults == shown.map(fault => diagnosis_of(fault))
  prove every fault in shown { sent.faults.has(diagnosis_of(fault)) }
}

pub proof fn at_times_are_listed(rules: Rules, request: Evidence) {
  spec sent = protocol.report(rules, request)
  spec run = Run(rules, request)
  claim if sent.at_times is some(intermittent) { intermittent.all_distinct(entry => entry.name) }
  claim if sent.at_times is some(intermittent) {
    every entry in intermittent {
      any fault in run.candidates(rules) {
        entry.name == fault.name
          and entry.advice == fault.advice
          and run.judge(fault, rules) is :at_times
      }
    }
  }

  claim every fault in run.candidates(rules) {
    if run.judge(fault, rules) is :at_times { is_at_times(sent, fault) }
  }

  if request.reading.samples is none {
    prove every fault: Fault { run.judge(fault, rules) is not :at_times } by {
      reading_is_a_run_of_one(rules, request)
    }
  } else {
    spec shown = run.faults_to_tell(rules).at_times
    prove run.candidates(rules).all_distinct(fault => fault.name) by {
      candidates_are_as_listed(run, rules)
    }

    prove shown.all_distinct(fault => fault.name)
    prove every fault in shown {
      run.candidates(rules).has(fault) and run.judge(fault, rules) is :at_times
    }

    prove every fault in run.candidates(rules) {
      if run.judge(fault, rules) is :at_times { shown.has(fault) }
    }

    prove sent.at_times == protocol.intermittent_faults(shown, rules, run)
    prove every fault in shown { is_at_times(sent, fault) }
  }
}

pub proof fn undecided_are_listed(rules: Rules, request: Evidence) {
  spec sent = protocol.report(rules, request)
  spec run = Run(rules, request)
  claim sent.undecided.all_distinct(name => name)
  claim every name in sent.undecided {
    any fault in rules.faults { fault.name == name and run.judge(fault, rules) is :undecided }
  }

  claim every fault in rules.faults {
    if run.judge(fault, rules) is :undecided { sent.undecided.has(fault.name) }
  }
}

// The report lists only what's known and is shown, and leaves out none of the handbook's faults
// unless it's ruled out.
pub proof fn report_follows_the_verdicts(rules: Rules, request: Evidence) {
  spec sent = protocol.report(rules, request)
  spec run = Run(rules, request)
  claim every entry in sent.faults {
    any fault in known_faults(rules) {
      entry == diagnosis_of(fault) and run.judge(fault, rules) is :throughout
    }
  }

  claim if sent.at_times is some(intermittent) {
    every entry in intermittent {
      any fault in known_faults(rules) {
        entry.name == fault.name
          and entry.advice == fault.advice
          and run.judge(fault, rules) is :at_times
      }
    }
  }

  claim every fault in rules.faults {
    match run.judge(fault, rules) {
      :throughout => sent.faults.has(diagnosis_of(fault))
      :at_times => is_at_times(sent, fault)
      :undecided => sent.undecided.has(fault.name)
      :ruled_out => true
    }
  }

  candidates_are_as_listed(run, rules)
  faults_are_listed(rules, request)
  at_times_are_listed(rules, request)
  undecided_are_listed(rules, request)
}

pub proof fn report_is_unambiguous(rules: Rules, request: Evidence) {
  spec sent = protocol.report(rules, request)
  spec run = Run(rules, request)
  claim is_unambiguous(sent)

  candidates_are_as_listed(run, rules)
  prove every one in run.candidates(rules) {
    every other in run.candidates(rules) {
      if one.name == other.name { one == other }
    }
  }

  prove every one in run.candidates(rules) {
    every other in rules.faults {
      if one.name == other.name and run.judge(other, rules) is :undecided { one == other }
    }
  }

  faults_are_listed(rules, request)
  at_times_are_listed(rules, request)
  undecided_are_listed(rules, request)
}

pub proof fn undecidable_run_decides_nothing(rules: Rules, request: Evidence) {
  spec sent = protocol.report(rules, request)
  spec run = Run(rules, request)
  claim if run.counted.is_empty() { decides_nothing(sent, rules, :wait, :suction_psig) }
  claim if run.impossible_pressure is some(suspect) {
    decides_nothing(sent, rules, :recheck, suspect)
  }

  if not run.can_decide() {
    prove sent.faults.is_empty()
    prove sent.undecided == rules.faults.map(fault => fault.name)
    prove run.faults_to_tell(rules).at_times.is_empty()
  }
}

// Whatever the charts cover, pressures that have met are no sign of a fault, or of its absence.
pub proof fn idle_pressures_are_never_judged(rules: Rules, request: Evidence, sample: Evidence) {
  require Run(rules, request).counted.has(sample)
  require sample.reading.suction_psig is some(suction)
    and sample.reading.liquid_psig is some(liquid)
    and -rules.stopped_psi <= liquid - suction <= rules.stopped_psi
  claim every quantity: Quantity {
    quantity is :drier_drop_f
      or every sign: Sign { rules.judge_sign(quantity, sign, sample) is :undecided }
  }

  if request.reading.samples is none { reading_is_a_run_of_one(rules, request) }
  prove not is_stopped(rules, sample)
}

proof fn reading_is_a_run_of_one(rules: Rules, evidence: Evidence) {
  require evidence.reading.samples is none

  spec run = Run(rules, evidence)
  claim run.last == evidence
  claim if is_stopped(rules, evidence) { run.counted.is_empty() } else { run.counted == [evidence] }
  claim if not is_stopped(rules, evidence) {
    run.impossible_pressure == evidence.impossible_pressure()
  }

  claim every fault: Fault {
    run.judge(fault, rules)
      == if is_stopped(rules, evidence) {
        :undecided
      } else {
        match rules.judge(fault, evidence) {
          :supported => :throughout
          :undecided => :undecided
          :ruled_out => :ruled_out
        }
      }
  }
}

proof fn report_describes(rules: Rules, evidence: Evidence, truth: Truth) {
  require evidence.reading.samples is none, truth.explains(evidence)
  claim describes(protocol.report(rules, evidence), rules, truth)

  report_follows_the_verdicts(rules, evidence)
  reading_is_a_run_of_one(rules, evidence)
  guarantees.saturation_is_within_bounds(evidence, truth)
  prove every quantity: Quantity {
    contains(evidence.quantity(quantity), truth.quantity(quantity))
  } by {
    guarantees.quantity_is_within_bounds(evidence, truth, quantity)
  }

  prove every fault: Fault {
    if truth.has(fault, rules) {
      rules.judge(fault, evidence) is not :ruled_out
    } else {
      rules.judge(fault, evidence) is not :supported
    }
  } by {
    guarantees.verdict_is_true(rules, fault, evidence, truth)
  }

  spec sent = protocol.report(rules, evidence)
  spec run = Run(rules, evidence)
  prove has_the_numbers_of(sent, evidence)
  prove every fault: Fault {
    if truth.has(fault, rules) {
      run.judge(fault, rules) is :throughout | :undecided
    } else {
      run.judge(fault, rules) is not :throughout
    }
  }
}
