// Judges each fault over a run's counted samples, and chooses those that the reply lists.
import ./rules { Fault, Rules, abnormal_numbers }
import ./run { Run }

pub data Outcomes { throughout: List<Fault>, at_times: List<Fault>, undecided: List<Fault> }

// If none of the handbook's faults is supported, any abnormal numbers are listed instead.
pub fn Outcomes.new(rules: Rules, run: Run) -> Outcomes {
  claim result.throughout
    == candidates(rules, run).filter(fault => outcome_of(fault, rules, run) is :throughout)
  claim result.at_times
    == candidates(rules, run).filter(fault => outcome_of(fault, rules, run) is :at_times)
  claim result.undecided == undecided_faults(rules, run)

  prove rules.faults.filter(fault => not has_name([], fault.name)) == rules.faults
  causes = by_outcome(rules.faults, rules, run, listed: [])
  if causes.has_fault() { return causes }

  prove every number in abnormal_numbers {
    has_name(causes.undecided, number.name) == is_undecided(number.name, rules, run)
  }

  prove abnormal_numbers.filter(fault => not has_name(causes.undecided, fault.name))
    == candidates(rules, run)
  numbers = by_outcome(abnormal_numbers, rules, run, listed: causes.undecided)
  Outcomes { ..numbers, undecided: causes.undecided }
}

pub fn Outcomes.has_fault(self) -> Bool { not @throughout.is_empty() or not @at_times.is_empty() }

// Leaves out a fault whose name is already `listed`, as the handbook may use an abnormal number's.
fn by_outcome(faults: [Fault], rules: Rules, run: Run, listed: [Fault]) -> Outcomes {
  spec others = faults.filter(fault => not has_name(listed, fault.name))
  claim result.throughout == others.filter(fault => outcome_of(fault, rules, run) is :throughout)
  claim result.at_times == others.filter(fault => outcome_of(fault, rules, run) is :at_times)
  claim result.undecided == others.filter(fault => outcome_of(fault, rules, run) is :undecided)
  claim result.has_fault()
    == any fault in others { outcome_of(fault, rules, run) is :throughout | :at_times }

  var sorted = Outcomes { throughout: [], at_times: [], undecided: [] }
  for at, fault in faults {
    spec done = faults[..at].filter(each => not has_name(listed, each.name))

    invariant sorted.throughout == done.filter(each => outcome_of(each, rules, run) is :throughout)
    invariant sorted.at_times == done.filter(each => outcome_of(each, rules, run) is :at_times)
    invariant sorted.undecided == done.filter(each => outcome_of(each, rules, run) is :undecided)

    if has_name(listed, fault.name) { continue }
    match outcome_of(fault, rules, run) {
      :throughout => sorted.throughout.push(fault)
      :at_times => sorted.at_times.push(fault)
      :undecided => sorted.undecided.push(fault)
      :ruled_out => {}
    }
  }

  sorted
}

fn has_name(faults: [Fault], name: Str) -> Bool { faults.any(fault => fault.name == name) }

// A fault is at_times if some of the counted samples support it, and not all.
pub type Outcome = throughout | at_times | undecided | ruled_out

pub fn outcome_of(fault: Fault, rules: Rules, run: Run) -> Outcome {
  claim (result is :throughout)
    == (run.can_decide()
      and every sample in run.counted { rules.judge(fault, sample) is :supported })
  claim (result is :throughout | :at_times)
    == (run.can_decide() and any sample in run.counted { rules.judge(fault, sample) is :supported })
  claim (result is :ruled_out)
    == (run.can_decide()
      and every sample in run.counted { rules.judge(fault, sample) is :ruled_out })

  if not run.can_decide() { return :undecided }

  var always_supported = true, ever_supported = false, ever_undecided = false
  for at, sample in run.counted {
    invariant always_supported
      == every done in run.counted[..at] { rules.judge(fault, done) is :supported }
    invariant ever_supported
      == any done in run.counted[..at] { rules.judge(fault, done) is :supported }
    invariant ever_undecided
      == any done in run.counted[..at] { rules.judge(fault, done) is :undecided }

    verdict = rules.judge_signs(fault, sample)
    if verdict is :supported { ever_supported = true } else { always_supported = false }
    if verdict is :undecided { ever_undecided = true }
  }

  if always_supported { return :throughout }
  if ever_supported { :at_times } else if ever_undecided { :undecided } else { :ruled_out }
}

pub fn times_supported(fault: Fault, rules: Rules, run: Run) -> Int {
  run.counted.count(sample => rules.judge(fault, sample) is :supported)
}

// An abnormal number is never undecided.
pub spec fn undecided_faults(rules: Rules, run: Run) -> [Fault] {
  claim every fault: Fault {
    result.has(fault) == (rules.faults.has(fault) and outcome_of(fault, rules, run) is :undecided)
  }

  rules.faults.filter(fault => outcome_of(fault, rules, run) is :undecided)
}

// A cause is one of the handbook's faults.
pub spec fn supports_a_cause(rules: Rules, run: Run) -> Bool {
  any fault in rules.faults { outcome_of(fault, rules, run) is :throughout | :at_times }
}

// The faults that the reply lists if they're supported.
pub spec fn candidates(rules: Rules, run: Run) -> [Fault] {
  opaque

  if supports_a_cause(rules, run) { return rules.faults }
  abnormal_numbers.filter(number => not is_undecided(number.name, rules, run))
}

spec fn is_undecided(name: Str, rules: Rules, run: Run) -> Bool {
  any fault in rules.faults {
    fault.name == name and outcome_of(fault, rules, run) is :undecided
  }
}

pub proof fn candidates_are_as_listed(rules: Rules, run: Run) {
  spec listable = candidates(rules, run)
  claim listable.all_distinct(fault => fault.name)
  claim if supports_a_cause(rules, run) { listable == rules.faults }
  claim if not supports_a_cause(rules, run) {
    every number in listable {
      abnormal_numbers.has(number) and every fault in rules.faults {
        fault.name != number.name or outcome_of(fault, rules, run) is not :undecided
      }
    }
  }

  claim if not supports_a_cause(rules, run) {
    every number in abnormal_numbers {
      listable.has(number) or any fault in rules.faults {
        fault.name == number.name and outcome_of(fault, rules, run) is :undecided
      }
    }
  }

  names_stay_distinct(abnormal_numbers, rules, run)
}

proof fn names_stay_distinct(faults: [Fault], rules: Rules, run: Run) {
  require faults.all_distinct(fault => fault.name)
  claim faults
    .filter(fault => not is_undecided(fault.name, rules, run))
    .all_distinct(fault => fault.name)
}
