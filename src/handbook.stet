// The mechanic's own reference data, which is read from a folder when the server starts.
import io
import settings
import system
import ./chart { Chart }
import ./reading { Accuracy }
import ./rules { Rules }

pub data Handbook { charts: List<Chart>, accuracy: Accuracy, rules: Rules }

pub data BadFile { name: Text, reason: LogLine }

pub BadFile is Shown {
  fn text(self) -> LogLine { "{@name}: {@reason}" }
}

pub fn load(folder: Path) -> Handbook {
  Handbook {
    charts: load_charts("{folder}/charts"),
    accuracy: settings.json_file<Accuracy>("{folder}/accuracy.json"),
    rules: settings.json_file<Rules>("{folder}/rules.json"),
  }
}

pub fn Handbook.chart_for(self, refrigerant: Str) -> read Chart? {
  @charts.first_where(each => is_same_name(each.name, refrigerant))
}

// Gauges write R-404A as R404A or r 404a, too.
fn is_same_name(a: Str, b: Str) -> Bool { name_key(a) == name_key(b) }

fn name_key(name: Str) -> Text { name.lower_ascii().replace("-", "").replace(" ", "") }

fn load_charts(folder: Path) -> List<Chart> {
  var charts = List<Chart>()
  for name in io.list_names(folder) {
    refrigerant = refrigerant_of(name) else continue
    if charts.first_where(each => is_same_name(each.name, refrigerant)) is some(twin) {
      fail BadFile { name, reason: "there's already a chart for {twin.name}" }
    }

    text = io.read_text("{folder}/{name}")
    charts.push(chart.parse(refrigerant, text) catch e { fail BadFile { name, reason: "{e}" } })
  }

  if charts.is_empty() { fail BadFile { name: "charts", reason: "has no .csv file" } }
  charts
}

// Returns none if the file isn't a chart. Hidden files aren't, as editors and Macs leave them
// around.
fn refrigerant_of(file_name: Str) -> Str? {
  (stem, extension) = file_name.cut_last('.')
  is_chart = (try extension).equals_no_case_ascii("csv") and not file_name.starts_with(".")
  if is_chart { stem } else { none }
}
