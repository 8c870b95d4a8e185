// Turns a request's datagram into its reply. Each is one JSON object.
import json { Json }
import ./evidence { Evidence, Finding }
import ./handbook { Handbook }
import ./next_step { Step }
import ./reading { Reading }
import ./rules { Advice, FaultName, Rules }
import ./units { Psi }

type Reply = ok(Report) | error(Refusal)
Reply is Json { tag = :member("status") }

data Report {
  id: Int?,
  chart: Text,
  atmosphere_psia: Psi,
  dew_point_f: Finding,
  bubble_point_f: Finding,
  superheat_f: Finding,
  subcooling_f: Finding,
  condenser_split_f: Finding,
  evaporator_split_f: Finding,
  drier_drop_f: Finding,
  faults: List<Diagnosis>,
  undecided: List<FaultName>,
  next: Step?,
}

data Diagnosis { name: FaultName, advice: Advice }

data Refusal { id: Int?, code: RefusalCode, message: Text }
type RefusalCode = bad_request | unknown_refrigerant

// Returns none unless the datagram is a request, which is an object with a "refrigerant". No reply
// may have that member, or two servers could answer each other forever.
pub fn reply_to(book: Handbook, datagram: [u8]) -> Text? {
  request = json.parse(datagram) catch _ { return none }
  if not request.at("refrigerant").has_value() { return none }

  id = request.at("id").as_int()
  "{json.encode(answer(book, id, datagram))}\n"
}

fn answer(book: Handbook, id: Int?, request: [u8]) -> Reply {
  reading = json.decode_strict<Reading>(request) catch e {
    return :error(Refusal { id, code: :bad_request, message: e.public_message() })
  }

  chart = book.chart_for(reading.refrigerant) else {
    message = "The handbook has no chart for {reading.refrigerant}."
    return :error(Refusal { id, code: :unknown_refrigerant, message })
  }

  :ok(report(book.rules, Evidence(reading, chart, book.accuracy)))
}

fn report(rules: Rules, evidence: Evidence) -> Report {
  Report {
    id: evidence.reading.id,
    chart: evidence.chart.name,
    atmosphere_psia: evidence.air,
    dew_point_f: evidence.temperature(:suction_psig),
    bubble_point_f: evidence.temperature(:liquid_psig),
    superheat_f: evidence.quantity(:superheat_f),
    subcooling_f: evidence.quantity(:subcooling_f),
    condenser_split_f: evidence.quantity(:condenser_split_f),
    evaporator_split_f: evidence.quantity(:evaporator_split_f),
    drier_drop_f: evidence.quantity(:drier_drop_f),
    faults: rules.faults_that_are(:supported, evidence)
      .map(fault => Diagnosis { name: fault.name, advice: fault.advice }),
    undecided: rules.faults_that_are(:undecided, evidence).map(fault => fault.name),
    next: next_step.choose(rules, evidence),
  }
}
