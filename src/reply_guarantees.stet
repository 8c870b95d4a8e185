// What a reply promises, from the bytes that a gauge sends to the text that it gets back. The rules
// are numbered as in NOTES.md. src/guarantees.stet defines the terms, and has rules 1 to 3.
part reply_proofs

import json
import ./atmosphere
import ./chart { Chart }
import ./evidence { Evidence, Finding, Quantity }
import ./guarantees {
  Truth, count_stopped, counted_samples, is_impossible, is_possible, is_stopped, reads_as_normal,
}
import ./handbook { Handbook, spelling }
import ./next_step { Action }
import ./outcomes { Outcomes, candidates, candidates_are_as_listed, outcome_of, supports_a_cause }
import ./protocol { Diagnosis, Reply, Report }
import ./reading { Measurement, Reading }
import ./rules { Fault, Rules, Sign, abnormal_numbers }
import ./run { Run }
import ./summary { quantities, sums_up, temperatures }
import ./units { Degrees }
import ./worst_cases { is_certain }

// Whichever of the handbook's charts the reading names, that's the one that its reply is true of.
pub proof fn reply_keeps_the_rules(book: Handbook, datagram: [u8], named: Chart) {
  require book.charts.has(named)
  claim if Reading.parse(datagram) returns reading
      and spelling(reading.refrigerant) == spelling(named.name)
      and atmosphere.pressure_at(reading.altitude_ft) returns air
      and protocol.reply_to(book, datagram) returns reply {
    evidence = Evidence { reading, chart: named, accuracy: book.accuracy, air }
    reply is some(text)
      and if json.try_decode<Reply>(text) returns decoded {
        decoded is some(:ok(sent)) and keeps_the_rules(sent, book.rules, evidence)
      }
  }

  prove every evidence: Evidence {
    keeps_the_rules(protocol.report(book.rules, evidence), book.rules, evidence)
  } by {
    report_keeps_the_rules(book.rules, evidence)
  }
}

spec fn keeps_the_rules(sent: Report, rules: Rules, request: Evidence) -> Bool {
  counted = counted_readings(rules, request)
  covered = covered_readings(rules, request)
  has_the_counts(sent, rules, request)
    and has_the_numbers(sent, covered)
    and is_true(sent, rules, covered)
    and spares_the_healthy(sent, rules, counted)
    and is_complete(sent, rules, counted)
    and names_abnormal_numbers(sent, rules, counted)
    and lists_one_kind(sent, rules)
    and is_unambiguous(sent)
    and waits_for_a_counted_sample(sent, rules, counted)
    and doubts_the_impossible(sent, rules, counted)
    and earns_its_all_clear(sent, rules, counted)
    and has_a_fitting_step(sent, rules, counted, covered)
    and rechecks_what_is_off_chart(sent, counted)
}

// Rule 9. A single reading is a run of one.
spec fn counted_readings(rules: Rules, request: Evidence) -> [Evidence] {
  if request.reading.samples is some(samples) { return counted_samples(samples, rules, request) }
  if is_stopped(rules, request) { [] } else { [request] }
}

// The numbers are those of the counted samples, or of the last sample if none counts.
spec fn covered_readings(rules: Rules, request: Evidence) -> [Evidence] {
  samples = request.reading.samples else return [request]
  counted = counted_samples(samples, rules, request)
  if counted.is_empty() { [request.at(samples[samples.size - 1])] } else { counted }
}

spec fn has_the_counts(sent: Report, rules: Rules, request: Evidence) -> Bool {
  samples = request.reading.samples else return sent.has_no_run_fields()
  stopped = count_stopped(samples, rules, request)
  counted = counted_samples(samples, rules, request).size
  sent.stopped == stopped
    and sent.counted == counted
    and sent.settling == samples.size - stopped - counted
    and sent.at_times is not none
}

// A lone sample's numbers are sent unchanged, so what src/guarantees.stet and src/worst_cases.stet
// prove of them holds of the report.
spec fn has_the_numbers(sent: Report, covered: [Evidence]) -> Bool {
  sums_up(sent.dew_point_f, temperatures(covered, :suction_psig))
    and sums_up(sent.bubble_point_f, temperatures(covered, :liquid_psig))
    and every quantity: Quantity {
      sums_up(sent.quantity(quantity), quantities(covered, quantity))
    }
    and if covered is [only] {
      sent.dew_point_f == only.temperature(:suction_psig)
        and sent.bubble_point_f == only.temperature(:liquid_psig)
        and every quantity: Quantity { sent.quantity(quantity) == only.quantity(quantity) }
    }
}

// Rules 4 to 6: the report holds for every system that could have given any of these samples, and
// a fault that it gives as at_times is beyond doubt in one of them.
spec fn is_true(sent: Report, rules: Rules, covered: [Evidence]) -> Bool {
  every sample in covered {
    every truth: Truth {
      if truth.explains(sample) { describes(sent, rules, truth) }
    }
  }
    and if sent.at_times is some(intermittent) {
      every entry in intermittent {
        any fault in known_faults(rules) {
          entry.name == fault.name
            and entry.advice == fault.advice
            and any sample in covered { is_beyond_doubt(fault, rules, sample) }
        }
      }
    }
}

spec fn describes(sent: Report, rules: Rules, truth: Truth) -> Bool {
  contains(sent.dew_point_f, truth.dew_point)
    and contains(sent.bubble_point_f, truth.bubble_point)
    and every quantity: Quantity { contains(sent.quantity(quantity), truth.quantity(quantity)) }
    and every entry in sent.faults {
      any fault in known_faults(rules) { entry == diagnosis_of(fault) and truth.has(fault, rules) }
    }
    and every fault in rules.faults {
      if truth.has(fault, rules) {
        sent.faults.has(diagnosis_of(fault))
          or is_at_times(sent, fault)
          or sent.undecided.has(fault.name)
      }
    }
}

spec fn contains(finding: Finding, actual: Degrees) -> Bool {
  :known(found) = finding else return true
  found.allows(actual)
}

spec fn is_beyond_doubt(fault: Fault, rules: Rules, sample: Evidence) -> Bool {
  every truth: Truth {
    if truth.explains(sample) { truth.has(fault, rules) }
  }
}

// Rule 5: there's no fault if each sample could have come from a healthy system.
spec fn spares_the_healthy(sent: Report, rules: Rules, counted: [Evidence]) -> Bool {
  if every sample in counted { could_be_healthy(rules, sample) } {
    has_no_fault(sent)
  } else {
    true
  }
}

spec fn could_be_healthy(rules: Rules, sample: Evidence) -> Bool {
  any truth: Truth { truth.explains(sample) and truth.is_healthy(rules) }
}

// Rule 6: no handbook fault is held back if it's certain.
spec fn is_complete(sent: Report, rules: Rules, counted: [Evidence]) -> Bool {
  every fault in rules.faults { has_if_certain(sent, fault, rules, counted) }
}

// A number that's certainly abnormal is named, unless a cause is or its name is already undecided.
spec fn names_abnormal_numbers(sent: Report, rules: Rules, counted: [Evidence]) -> Bool {
  any fault in rules.faults { has_fault(sent, fault) } or every number in abnormal_numbers {
    sent.undecided.has(number.name) or has_if_certain(sent, number, rules, counted)
  }
}

// A fault that's certain in every sample is in `faults`. If it's certain in only some, it's there
// or in `at_times`, unless another sample is impossible.
spec fn has_if_certain(sent: Report, fault: Fault, rules: Rules, counted: [Evidence]) -> Bool {
  if any sample in counted { not is_possible(sample) } { return true }
  if not any sample in counted { is_certain(rules, fault, sample) } { return true }
  if every sample in counted { is_certain(rules, fault, sample) } {
    sent.faults.has(diagnosis_of(fault))
  } else {
    has_fault(sent, fault)
  }
}

// A system has an abnormal number exactly when the quantity that it names is low or high.
pub proof fn abnormal_numbers_are_as_named(rules: Rules, truth: Truth) {
  claim abnormal_numbers.map(number => number.name) == [
    "low superheat",
    "high superheat",
    "low subcooling",
    "high subcooling",
    "low condenser split",
    "high condenser split",
    "low evaporator split",
    "high evaporator split",
    "low drier drop",
    "high drier drop",
  ]
  claim every number in abnormal_numbers {
    number.advice == "Outside its normal range. No cause found."
  }

  claim every quantity: Quantity {
    (amount, normal) = (truth.quantity(quantity), rules.normal.get(quantity))
    truth.has(abnormal_numbers[2 * Int(quantity)], rules) == (amount < normal.min)
      and truth.has(abnormal_numbers[2 * Int(quantity) + 1], rules) == (amount > normal.max)
  }
}

// A report with one of the handbook's faults has no abnormal number.
spec fn lists_one_kind(sent: Report, rules: Rules) -> Bool {
  lists_only(sent, rules.faults) or lists_only(sent, abnormal_numbers)
}

spec fn lists_only(sent: Report, faults: [Fault]) -> Bool {
  every entry in sent.faults {
    any fault in faults { entry == diagnosis_of(fault) }
  }
    and if sent.at_times is some(intermittent) {
      every entry in intermittent {
        any fault in faults { entry.name == fault.name and entry.advice == fault.advice }
      }
    }
}

// Rule 7: a fault is known only by its name, so no name is listed twice or has two verdicts.
spec fn is_unambiguous(sent: Report) -> Bool {
  sent.faults.all_distinct(entry => entry.name)
    and sent.undecided.all_distinct(name => name)
    and every entry in sent.faults { not sent.undecided.has(entry.name) }
    and if sent.at_times is some(intermittent) {
      intermittent.all_distinct(entry => entry.name) and every entry in intermittent {
        not sent.undecided.has(entry.name)
          and every other in sent.faults { other.name != entry.name }
      }
    }
}

// Rule 8: nothing is decided while every sample is stopped or settling.
spec fn waits_for_a_counted_sample(sent: Report, rules: Rules, counted: [Evidence]) -> Bool {
  not counted.is_empty() or decides_nothing(sent, rules, :wait, :suction_psig)
}

// Whatever the charts cover, pressures that have met are no sign of a fault, or of its absence.
pub proof fn idle_pressures_are_never_judged(rules: Rules, request: Evidence, sample: Evidence) {
  require Run(rules, request).counted.has(sample)
  require sample.reading.suction_psig is some(suction)
    and sample.reading.liquid_psig is some(liquid)
    and -rules.stopped_psi <= liquid - suction <= rules.stopped_psi
  claim every quantity: Quantity {
    quantity is :drier_drop_f
      or every sign: Sign { rules.judge_sign(quantity, sign, sample) is :undecided }
  }

  run_has_the_right_samples(rules, request)
}

// Rule 8: nothing is decided until the first impossible sample has been rechecked.
spec fn doubts_the_impossible(sent: Report, rules: Rules, counted: [Evidence]) -> Bool {
  first = counted.first_where(sample => not is_possible(sample)) else return true
  is_suction = is_impossible(first.quantity(:superheat_f))
    or is_impossible(first.quantity(:evaporator_split_f))
  decides_nothing(sent, rules, :recheck, if is_suction { :suction_psig } else { :liquid_psig })
}

// Every fault is undecided, and is waiting for this step.
spec fn decides_nothing(
  sent: Report,
  rules: Rules,
  action: Action,
  measurement: Measurement,
) -> Bool {
  names = rules.faults.map(fault => fault.name)
  sent.faults.is_empty()
    and (if sent.at_times is some(intermittent) { intermittent.is_empty() })
    and (if sent.unsteady is some(quantities) { quantities.is_empty() })
    and sent.undecided == names
    and sent.next is some(step)
    and step.action == action
    and step.measurement == measurement
    and step.bears_on == names
}

// Rule 10: a mechanic who gets no fault and no next step will walk away.
spec fn earns_its_all_clear(sent: Report, rules: Rules, counted: [Evidence]) -> Bool {
  if not has_no_fault(sent) or sent.next is not none { return true }
  every quantity: Quantity { sent.quantity(quantity) is :known(_) }
    and every sample in counted { reads_as_normal(rules, sample) }
}

// There's a step whenever a fault is undecided, and it asks only for what's needed.
spec fn has_a_fitting_step(
  sent: Report,
  rules: Rules,
  counted: [Evidence],
  covered: [Evidence],
) -> Bool {
  step = sent.next else return sent.undecided.is_empty()
  every name in step.bears_on { sent.undecided.has(name) }
    and (step.action is :wait) == counted.is_empty()
    and every sample in covered {
      (step.action is :measure) == (sample.temperature(step.measurement) is :not_measured)
    }
    and if step.action is :measure | :refine and step.bears_on.is_empty() {
      has_no_fault(sent)
        and sent.undecided.is_empty()
        and any sample in counted { not reads_as_normal(rules, sample) }
    }
}

spec fn rechecks_what_is_off_chart(sent: Report, counted: [Evidence]) -> Bool {
  sent.next is some(step) and step.action is :recheck or every sample in counted {
    every measurement: Measurement { sample.temperature(measurement) is not :off_chart }
  }
}

spec fn has_fault(sent: Report, fault: Fault) -> Bool {
  sent.faults.has(diagnosis_of(fault)) or is_at_times(sent, fault)
}

spec fn has_no_fault(sent: Report) -> Bool {
  sent.faults.is_empty() and if sent.at_times is some(intermittent) { intermittent.is_empty() }
}

spec fn is_at_times(sent: Report, fault: Fault) -> Bool {
  sent.at_times is some(intermittent)
    and any entry in intermittent { entry.name == fault.name and entry.advice == fault.advice }
}

spec fn diagnosis_of(fault: Fault) -> Diagnosis {
  Diagnosis { name: fault.name, advice: fault.advice }
}

spec fn known_faults(rules: Rules) -> [Fault] {
  opaque

  rules.faults[..] + abnormal_numbers[..]
}
