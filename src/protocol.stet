// Turns a request's datagram into its reply. Each is one JSON object.
import json { Json }
import ./atmosphere
import ./evidence { Evidence, Finding, Quantity }
import ./handbook { Handbook }
import ./next_step { Step }
import ./reading { Reading, Sample }
import ./rules { Advice, FaultName, Rules }
import ./run { Run }
import ./units { Psi }

pub type Reply = ok(Report) | error(Refusal)
pub Reply is Json { tag = :member("status") }

pub data Report {
  id: Int?,
  chart: Text,
  atmosphere_psia: Psi,
  dew_point_f: Finding,
  bubble_point_f: Finding,
  superheat_f: Finding,
  subcooling_f: Finding,
  condenser_split_f: Finding,
  evaporator_split_f: Finding,
  drier_drop_f: Finding,
  faults: List<Diagnosis>,
  undecided: List<FaultName>,
  next: Step?,
}

pub spec fn Report.quantity(self, quantity: Quantity) -> Finding {
  match quantity {
    :superheat_f => @superheat_f
    :subcooling_f => @subcooling_f
    :condenser_split_f => @condenser_split_f
    :evaporator_split_f => @evaporator_split_f
    :drier_drop_f => @drier_drop_f
  }
}

pub data Diagnosis { name: FaultName, advice: Advice }

pub data Refusal { id: Int?, code: RefusalCode, message: Text }
pub type RefusalCode = bad_request | unknown_refrigerant

// Returns none unless the datagram is a request, which is an object with a "refrigerant". No reply
// may have that member, or two servers could answer each other forever.
pub fn reply_to(book: Handbook, datagram: [u8]) -> Text? {
  claim never panics except [atmosphere.pressure_at]

  // A reading of a known refrigerant always gets its own report, and nothing else gets a report.
  claim if Reading.parse(datagram) returns reading {
    result is some(text)
      and if book.chart_for(reading.refrigerant) is some(chart) {
        json.try_decode<Reply>(text) is some(:ok(sent))
          and sent == report(book.rules, Evidence(reading, chart, book.accuracy))
      } else {
        json.try_decode<Reply>(text) is some(:error(refusal))
          and refusal.code is :unknown_refrigerant
          and refusal.id == reading.id
      }
  } else if result is some(text) {
    json.try_decode<Reply>(text) is some(:error(refusal)) and refusal.code is :bad_request
  }

  reply = try answer(book, datagram)
  "{json.encode(reply)}\n"
}

fn answer(book: Handbook, datagram: [u8]) -> Reply? {
  reading = Reading.parse(datagram) catch e {
    request = json.parse(datagram) catch _ { return none }
    if request.root().get("refrigerant") is none { return none }

    id = request.at("id").as_int()
    return :error(Refusal { id, code: :bad_request, message: e.public_message() })
  }

  chart = book.chart_for(reading.refrigerant) else {
    message = "The handbook has no chart for {reading.refrigerant}."
    return :error(Refusal { id: reading.id, code: :unknown_refrigerant, message })
  }

  :ok(report(book.rules, Evidence(reading, chart, book.accuracy)))
}

pub fn report(rules: Rules, evidence: Evidence) -> Report {
  spec judged = Run(rules, evidence, [Sample { at_s: 0 }])
  claim result.id == evidence.reading.id and result.chart == evidence.chart.name
  claim result.atmosphere_psia == evidence.air
  claim result.dew_point_f == judged.temperature(:suction_psig)
  claim result.bubble_point_f == judged.temperature(:liquid_psig)
  claim every quantity: Quantity { result.quantity(quantity) == judged.quantity(quantity) }

  // Each fault is listed under its verdict, in the handbook's order.
  claim result.faults
    == rules.faults
      .filter(fault => judged.judge(fault, rules) is :throughout)
      .map(fault => Diagnosis { name: fault.name, advice: fault.advice })
  claim result.undecided
    == rules.faults
      .filter(fault => judged.judge(fault, rules) is :undecided)
      .map(fault => fault.name)
  claim result.next == next_step.choose(rules, judged)

  run = Run(rules, evidence, [Sample { at_s: 0 }])
  Report {
    id: evidence.reading.id,
    chart: evidence.chart.name,
    atmosphere_psia: evidence.air,
    dew_point_f: run.temperature(:suction_psig),
    bubble_point_f: run.temperature(:liquid_psig),
    superheat_f: run.quantity(:superheat_f),
    subcooling_f: run.quantity(:subcooling_f),
    condenser_split_f: run.quantity(:condenser_split_f),
    evaporator_split_f: run.quantity(:evaporator_split_f),
    drier_drop_f: run.quantity(:drier_drop_f),
    faults: run.faults_that_are(:throughout, rules)
      .map(fault => Diagnosis { name: fault.name, advice: fault.advice }),
    undecided: run.faults_that_are(:undecided, rules).map(fault => fault.name),
    next: next_step.choose(rules, run),
  }
}
