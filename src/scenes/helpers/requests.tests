// Builds the text of a request. Its `fields` are JSON members with commas between them, which are
// kept as text so that a test can send what no JSON writer would.
import json
import ../../reading { Measurement }

pub fn request(refrigerant: Str, fields: Str = "", id: Str = "7", altitude_ft: Str = "0") -> Text {
  object([
    field("id", id),
    field("refrigerant", json.quote(refrigerant)),
    field("altitude_ft", altitude_ft),
    fields,
  ])
}

pub const bare_request: Text = request("R-407C", altitude_ft: "5000")

pub const healthy_cooler: List<(Text, Text)> = [
  ("suction_psig", "62"),
  ("suction_line_f", "35"),
  ("liquid_psig", "236.8"),
  ("liquid_line_f", "91"),
  ("ambient_f", "78"),
  ("box_f", "37"),
  ("drier_outlet_f", "90.5"),
]

// A request from an R-404A cooler. A measurement that `fields` doesn't mention is the healthy
// cooler's, and goes outside the list in a run.
pub fn cooler(fields: Str = "") -> Text {
  unmentioned = healthy_cooler.filter(((name, _)) => not fields.contains(name))
  request("R-404A", joined(unmentioned.map(((name, value)) => field(name, value)) + ["{fields}"]))
}

pub fn field(name: Str, value: Str) -> Text { "{json.quote(name)}:{value}" }

// Returns a field for each of these numbers, in the order that Measurement lists their names.
pub fn measured(numbers: Str) -> Text {
  values = numbers.words().list()
  joined(List.filled_by(values.size, i => field(Measurement.all[i].name, values[i])))
}

// Returns a run's `samples` field. Each row has a sample's time and its fields.
pub fn samples(rows: [(Int, Text)]) -> Text {
  listed = rows.map(((at_s, fields)) => object([field("at_s", "{at_s}"), fields]))
  field("samples", "[{joined(listed)}]")
}

// Returns the rows for one measurement that's taken once a minute.
pub fn each_minute(name: Str, numbers: Str) -> List<(Int, Text)> {
  values = numbers.words().list()
  List.filled_by(values.size, i => (60 * i, field(name, values[i])))
}

fn object(fields: [Text]) -> Text { "\{{joined(fields)}}" }

fn joined(parts: [Text]) -> Text { parts.filter(part => not part.is_empty()).join(",") }
