// Turns a request's datagram into its reply. Each is one JSON object.
import json { Json }
import ./atmosphere
import ./handbook { Handbook }
import ./reading { Reading }
import ./units { Psi }

type Reply = ok(Report) | error(Refusal)
Reply is Json { tag = :member("status") }

data Report { id: Int?, chart: Text, atmosphere_psia: Psi }

data Refusal { id: Int?, code: RefusalCode, message: Text }
type RefusalCode = bad_request | unknown_refrigerant

// Returns none unless the datagram is a request, which is an object with a "refrigerant". No reply
// may have that member, or two servers could answer each other forever.
pub fn reply_to(book: Handbook, datagram: [u8]) -> Text? {
  request = json.parse(datagram) catch _ { return none }
  if not request.at("refrigerant").has_value() { return none }

  id = request.at("id").as_int()
  "{json.encode(answer(book, id, datagram))}\n"
}

fn answer(book: Handbook, id: Int?, request: [u8]) -> Reply {
  reading = json.decode_strict<Reading>(request) catch e {
    return :error(Refusal { id, code: :bad_request, message: e.public_message() })
  }

  chart = book.chart_for(reading.refrigerant) else {
    message = "The handbook has no chart for {reading.refrigerant}."
    return :error(Refusal { id, code: :unknown_refrigerant, message })
  }

  :ok(Report {
    id,
    chart: chart.name,
    atmosphere_psia: atmosphere.pressure_at(reading.altitude_ft),
  })
}
