// The mechanic's own reference data, which is read from a folder when the server starts.
import io
import json { Json }
import system
import ./chart { Chart }
import ./curve { Curve }
import ./reading { Accuracy, ChartStep }
import ./rules { Rules }

pub type Handbook {
  pub readonly charts: List<Chart>,
  pub readonly accuracy: Accuracy,
  pub rules: Rules,
}
  claim have_different_names(@charts)
  claim every listed in @charts { listed.has_no_gap(@accuracy.chart_step_f) }

spec fn have_different_names(charts: [Chart]) -> Bool {
  every j in 0..charts.size {
    every i in 0..j { spelling(charts[i].name) != spelling(charts[j].name) }
  }
}

// What's left of a name without its case, hyphens and spaces.
pub spec fn spelling(name: [u8]) -> [u8] {
  without(without(name.map(byte => byte.lower_ascii()), '-'), ' ')
}

spec fn without(text: [u8], unwanted: u8) -> [u8] { text.filter(byte => byte != unwanted) }

pub data BadFile { name: Text, reason: LogLine }

pub BadFile is Shown {
  fn text(self) -> LogLine { "{@name}: {@reason}" }
}

pub fn load(folder: Path) -> Handbook {
  charts = load_charts("{folder}/charts")
  accuracy = load_json<Accuracy>(folder, "accuracy.json")
  rules = load_json<Rules>(folder, "rules.json")
  for listed in charts {
    refuse_gap(listed.name, "bubble_psig", listed.bubble, accuracy.chart_step_f)
    refuse_gap(listed.name, "dew_psig", listed.dew, accuracy.chart_step_f)
  }

  Handbook { charts, accuracy, rules }
}

// A straight line across a gap can be off by more than `chart_f`, which could give a false fault.
fn refuse_gap(name: Str, column: LogLine, line: Curve, widest_step: ChartStep) {
  (before, after) = line.first_gap(widest_step) else return
  gap: LogLine = "from {before.temperature} F to {after.temperature} F"
  fail BadFile { name, reason: "{column} steps {gap}, which is wider than chart_step_f" }
}

pub fn Handbook.chart_for(self, refrigerant: Str) -> read Chart? {
  // A refrigerant is never read from another one's chart, and its own is always found.
  claim if result is some(found) {
    @charts.has(found) and spelling(found.name) == spelling(refrigerant)
  }

  claim every listed in @charts {
    if spelling(listed.name) == spelling(refrigerant) { result == listed }
  }

  @charts.first_where(each => is_same_name(each.name, refrigerant))
}

// Gauges write R-404A as R404A or r 404a, too.
fn is_same_name(a: Str, b: Str) -> Bool { name_key(a) == name_key(b) }

fn name_key(name: Str) -> Text {
  claim result.bytes == spelling(name)

  proof replacing_with_nothing_removes(name.lower_ascii(), "-")

  // The spaces go in the same way.
  proof replacing_with_nothing_removes(name.lower_ascii().bytes.replace("-", ""), " ")
  name.lower_ascii().replace("-", "").replace(" ", "")
}

proof fn replacing_with_nothing_removes(text: [u8], part: [u8]) {
  require part.size == 1
  claim text.replace(part, "") == without(text, part[0])
  decreases text.size

  if text.find_bytes(part) is some(at) {
    replacing_with_nothing_removes(text[at + 1..], part)
    prove without(text[..at], part[0]) == text[..at]
  }
}

// An unknown name is always refused, since a rule that lost a misspelled sign would blame a system
// that hasn't the fault. `settings.json_file` lets the environment turn that off.
fn load_json<T: Json + Owned>(folder: Path, name: Str) -> T {
  contents = io.read("{folder}/{name}")
  json.decode_strict<T>(contents) catch e { fail BadFile { name, reason: "{e}" } }
}

fn load_charts(folder: Path) -> List<Chart> {
  claim if succeeds { have_different_names(result) }

  var charts = List<Chart>()
  for name in io.list_names(folder) {
    refrigerant = refrigerant_of(name) else continue
    if charts.first_where(each => is_same_name(each.name, refrigerant)) is some(twin) {
      fail BadFile { name, reason: "there's already a chart for {twin.name}" }
    }

    text = io.read_text("{folder}/{name}")
    charts.push(chart.parse(refrigerant, text) catch e { fail BadFile { name, reason: "{e}" } })
  }

  if charts.is_empty() { fail BadFile { name: "charts", reason: "has no .csv file" } }
  charts
}

// Returns none if the file isn't a chart. Hidden files aren't, as editors and Macs leave them
// around.
fn refrigerant_of(file_name: Str) -> Str? {
  (stem, extension) = file_name.cut_last('.')
  is_chart = (try extension).equals_no_case_ascii("csv") and not file_name.starts_with(".")
  if is_chart { stem } else { none }
}
