// Turns a request's datagram into its reply. Each is one JSON object.
import json { Json }
import ./atmosphere
import ./evidence { Evidence, Finding, Quantity }
import ./handbook { Handbook }
import ./next_step { Step }
import ./outcomes { Outcomes, candidates, outcome_of, times_supported }
import ./reading { Reading }
import ./rules { Advice, Fault, FaultName, Rules }
import ./run { Run }
import ./summary
import ./units { Psi }

pub type Reply = ok(Report) | error(Refusal)
pub Reply is Json { tag = :member("status") }

// Only a run's report has the three counts, `unsteady` and `at_times`.
pub data Report {
  id: Int?,
  chart: Text,
  atmosphere_psia: Psi,
  stopped: Int?,
  settling: Int?,
  counted: Int?,
  dew_point_f: Finding,
  bubble_point_f: Finding,
  superheat_f: Finding,
  subcooling_f: Finding,
  condenser_split_f: Finding,
  evaporator_split_f: Finding,
  drier_drop_f: Finding,
  unsteady: List<Quantity>?,
  faults: List<Diagnosis>,
  at_times: List<Intermittent>?,
  undecided: List<FaultName>,
  next: Step?,
}

pub spec fn Report.quantity(self, quantity: Quantity) -> Finding {
  match quantity {
    :superheat_f => @superheat_f
    :subcooling_f => @subcooling_f
    :condenser_split_f => @condenser_split_f
    :evaporator_split_f => @evaporator_split_f
    :drier_drop_f => @drier_drop_f
  }
}

pub spec fn Report.has_no_run_fields(self) -> Bool {
  @stopped is none
    and @settling is none
    and @counted is none
    and @unsteady is none
    and @at_times is none
}

pub data Diagnosis { name: FaultName, advice: Advice }

// `samples` is how many of the counted samples support it.
pub data Intermittent { name: FaultName, advice: Advice, samples: Int }

pub data Refusal { id: Int?, code: RefusalCode, message: Text }
pub type RefusalCode = bad_request | unknown_refrigerant

// Returns none unless the datagram is a request, which is an object with a "refrigerant". No reply
// may have that member, or two servers could answer each other forever.
pub fn reply_to(book: Handbook, datagram: [u8]) -> Text? {
  claim never panics except [atmosphere.pressure_at]

  // A reading of a known refrigerant always gets its own report, and nothing else gets a report.
  claim if Reading.parse(datagram) returns reading {
    result is some(text)
      and if book.chart_for(reading.refrigerant) is some(chart) {
        json.try_decode<Reply>(text) is some(:ok(sent))
          and sent == report(book.rules, Evidence(reading, chart, book.accuracy))
      } else {
        json.try_decode<Reply>(text) is some(:error(refusal))
          and refusal.code is :unknown_refrigerant
          and refusal.id == reading.id
      }
  } else if result is some(text) {
    json.try_decode<Reply>(text) is some(:error(refusal)) and refusal.code is :bad_request
  }

  reply = try answer(book, datagram)
  "{json.encode(reply)}\n"
}

fn answer(book: Handbook, datagram: [u8]) -> Reply? {
  reading = Reading.parse(datagram) catch e {
    request = json.parse(datagram) catch _ { return none }
    if request.root().get("refrigerant") is none { return none }

    id = request.at("id").as_int()
    return :error(Refusal { id, code: :bad_request, message: e.public_message() })
  }

  chart = book.chart_for(reading.refrigerant) else {
    message = "The handbook has no chart for {reading.refrigerant}."
    return :error(Refusal { id: reading.id, code: :unknown_refrigerant, message })
  }

  :ok(report(book.rules, Evidence(reading, chart, book.accuracy)))
}

pub fn report(rules: Rules, evidence: Evidence) -> Report {
  spec judged = Run(rules, evidence)
  claim result.id == evidence.reading.id and result.chart == evidence.chart.name
  claim result.atmosphere_psia == evidence.air
  claim result.dew_point_f == summary.temperature(judged, :suction_psig)
  claim result.bubble_point_f == summary.temperature(judged, :liquid_psig)
  claim every quantity: Quantity {
    result.quantity(quantity) == summary.quantity(judged, quantity)
  }

  // Each fault is listed under its verdict, in the handbook's order. Abnormal numbers are
  // candidates only if no cause is supported, and are never undecided.
  claim result.faults
    == candidates(rules, judged)
      .filter(fault => outcome_of(fault, rules, judged) is :throughout)
      .map(fault => Diagnosis { name: fault.name, advice: fault.advice })
  claim result.undecided
    == rules.faults
      .filter(fault => outcome_of(fault, rules, judged) is :undecided)
      .map(fault => fault.name)
  claim result.next == next_step.choose(rules, judged, Outcomes(rules, judged))

  claim if evidence.reading.samples is none {
    result.has_no_run_fields()
  } else {
    result.stopped == judged.stopped
      and result.settling == judged.settling
      and result.counted == judged.counted.size
      and result.unsteady == summary.unsteady(judged, rules)
      and result.at_times == intermittent_faults(Outcomes(rules, judged).at_times, rules, judged)
  }

  run = Run(rules, evidence)
  found = Outcomes(rules, run)
  is_run = evidence.reading.samples is not none
  Report {
    id: evidence.reading.id,
    chart: evidence.chart.name,
    atmosphere_psia: evidence.air,
    stopped: if is_run { run.stopped } else { none },
    settling: if is_run { run.settling } else { none },
    counted: if is_run { run.counted.size } else { none },
    dew_point_f: summary.temperature(run, :suction_psig),
    bubble_point_f: summary.temperature(run, :liquid_psig),
    superheat_f: summary.quantity(run, :superheat_f),
    subcooling_f: summary.quantity(run, :subcooling_f),
    condenser_split_f: summary.quantity(run, :condenser_split_f),
    evaporator_split_f: summary.quantity(run, :evaporator_split_f),
    drier_drop_f: summary.quantity(run, :drier_drop_f),
    unsteady: if is_run { summary.unsteady(run, rules) } else { none },
    faults: found.throughout.map(fault => Diagnosis { name: fault.name, advice: fault.advice }),
    at_times: if is_run { intermittent_faults(found.at_times, rules, run) } else { none },
    undecided: found.undecided.map(fault => fault.name),
    next: next_step.choose(rules, run, found),
  }
}

pub fn intermittent_faults(faults: [Fault], rules: Rules, run: Run) -> List<Intermittent> {
  claim if faults.all_distinct(fault => fault.name) { result.all_distinct(entry => entry.name) }
  claim every entry in result {
    any fault in faults { entry == as_intermittent(fault, rules, run) }
  }

  claim every fault in faults { result.has(as_intermittent(fault, rules, run)) }

  faults.map(fault => as_intermittent(fault, rules, run))
}

pub fn as_intermittent(fault: Fault, rules: Rules, run: Run) -> Intermittent {
  Intermittent {
    name: fault.name,
    advice: fault.advice,
    samples: times_supported(fault, rules, run),
  }
}
