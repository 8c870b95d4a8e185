// Rules 4 to 7 and 9 of NOTES.md, from the bytes that a gauge sends to the text that it gets back.
import json
import ./atmosphere
import ./chart { Chart }
import ./evidence { Evidence, Finding, Quantity }
import ./guarantees { Truth, is_impossible }
import ./handbook { Handbook, spelling }
import ./protocol { Diagnosis, Reply, Report }
import ./reading { Measurement, Reading }
import ./rules { Fault, Rules }
import ./units { Degrees }
import ./worst_cases

// Whichever of the handbook's charts the reading names, that's the one that its reply is true of.
pub proof fn reply_keeps_the_rules(book: Handbook, datagram: [u8], named: Chart) {
  require book.charts.has(named)
  claim if Reading.parse(datagram) returns reading
      and spelling(reading.refrigerant) == spelling(named.name)
      and atmosphere.pressure_at(reading.altitude_ft) returns air
      and protocol.reply_to(book, datagram) returns reply {
    evidence = Evidence { reading, chart: named, accuracy: book.accuracy, air }
    reply is some(text)
      and if json.try_decode<Reply>(text) returns decoded {
        decoded is some(:ok(sent))
          and is_true(sent, book.rules, evidence)
          and is_complete(sent, book.rules, evidence)
          and is_unambiguous(sent)
          and doubts_the_impossible(sent, book.rules)
      }
  }

  prove every evidence: Evidence {
    is_true(protocol.report(book.rules, evidence), book.rules, evidence)
      and is_complete(protocol.report(book.rules, evidence), book.rules, evidence)
      and is_unambiguous(protocol.report(book.rules, evidence))
      and doubts_the_impossible(protocol.report(book.rules, evidence), book.rules)
  } by {
    report_keeps_the_rules(book.rules, evidence)
  }
}

// Rules 4 and 5: what the report says holds for every system that could have given the reading.
spec fn is_true(sent: Report, rules: Rules, evidence: Evidence) -> Bool {
  every truth: Truth {
    if truth.explains(evidence) { describes(sent, rules, truth) }
  }
}

spec fn describes(sent: Report, rules: Rules, truth: Truth) -> Bool {
  contains(sent.dew_point_f, truth.dew_point)
    and contains(sent.bubble_point_f, truth.bubble_point)
    and every quantity: Quantity { contains(sent.quantity(quantity), truth.quantity(quantity)) }
    and every told in sent.faults {
      any fault in rules.faults { told == diagnosis_of(fault) and truth.has(fault, rules) }
    }
    and every fault in rules.faults {
      if truth.has(fault, rules) {
        sent.faults.has(diagnosis_of(fault)) or sent.undecided.has(fault.name)
      }
    }
}

spec fn contains(finding: Finding, actual: Degrees) -> Bool {
  :known(found) = finding else return true
  found.allows(actual)
}

// Rule 6: the report asserts each fault that all of those systems have.
spec fn is_complete(sent: Report, rules: Rules, evidence: Evidence) -> Bool {
  every fault in rules.faults {
    if worst_cases.is_certain(rules, fault, evidence) { sent.faults.has(diagnosis_of(fault)) }
  }
}

// Rule 7: a fault is known only by its name, so no name is listed twice or has two verdicts.
spec fn is_unambiguous(sent: Report) -> Bool {
  sent.faults.all_distinct(told => told.name)
    and sent.undecided.all_distinct(name => name)
    and every told in sent.faults { not sent.undecided.has(told.name) }
}

// Rule 9: a report that shows an impossible margin decides nothing until that's been rechecked.
spec fn doubts_the_impossible(sent: Report, rules: Rules) -> Bool {
  names = rules.faults.map(fault => fault.name)
  suspect: Measurement = if is_impossible(sent.superheat_f) { :suction_psig } else { :liquid_psig }
  if not is_impossible(sent.superheat_f) and not is_impossible(sent.subcooling_f) { return true }

  sent.faults.is_empty()
    and sent.undecided == names
    and sent.next is some(step)
    and step.action is :recheck
    and step.measurement == suspect
    and step.bears_on == names
}

spec fn diagnosis_of(fault: Fault) -> Diagnosis {
  Diagnosis { name: fault.name, advice: fault.advice }
}

proof fn report_keeps_the_rules(rules: Rules, evidence: Evidence) {
  spec sent = protocol.report(rules, evidence)
  claim is_true(sent, rules, evidence) by {
    prove every truth: Truth {
      if truth.explains(evidence) { describes(sent, rules, truth) }
    } by {
      report_describes(rules, evidence, truth)
    }
  }

  claim is_complete(sent, rules, evidence) by {
    prove every fault in rules.faults {
      if worst_cases.is_certain(rules, fault, evidence) {
        rules.judge(fault, evidence) is :supported
      }
    } by {
      worst_cases.certain_fault_is_asserted(rules, fault, evidence)
    }
  }

  claim is_unambiguous(sent)
  claim doubts_the_impossible(sent, rules)
}

proof fn report_describes(rules: Rules, evidence: Evidence, truth: Truth) {
  require truth.explains(evidence)
  claim describes(protocol.report(rules, evidence), rules, truth)

  guarantees.saturation_is_within_bounds(evidence, truth)
  prove every quantity: Quantity {
    contains(evidence.quantity(quantity), truth.quantity(quantity))
  } by {
    guarantees.quantity_is_within_bounds(evidence, truth, quantity)
  }

  prove every fault in rules.faults {
    if truth.has(fault, rules) {
      rules.judge(fault, evidence) is not :ruled_out
    } else {
      rules.judge(fault, evidence) is not :supported
    }
  } by {
    guarantees.verdict_is_true(rules, fault, evidence, truth)
  }
}
