// The sample handbook's files, and the changes that scenes make to them.
import json
import ../../fixtures { rules_json }

pub const blend_chart: [u8] = embed "../../../handbook/charts/R-407C.csv"
pub const near_azeotrope_chart: [u8] = embed "../../../handbook/charts/R-404A.csv"
pub const pure_chart: [u8] = embed "../../../handbook/charts/R-134a.csv"
pub const accuracy: [u8] = embed "../../../handbook/accuracy.json"

// Returns a sample chart with a blank cell at each temperature that's picked for its column.
pub fn with_blanks(sheet: [u8], bubble: fn(Int) -> Bool, dew: fn(Int) -> Bool) -> Text {
  rows = sheet.utf8_lossy().lines().map(row => {
    [temp_f, bubble_psig, dew_psig] = row.split(',').list()[..] else panic("a row has three cells")
    degrees = temp_f.to_int() else return "{row}"
    bubble_cell = if bubble(degrees) { "" } else { bubble_psig }
    dew_cell = if dew(degrees) { "" } else { dew_psig }
    "{degrees},{bubble_cell},{dew_cell}"
  })

  rows.join("\n")
}

pub fn accuracy_with_step(step: Str) -> Text {
  accuracy.utf8_lossy().replace(`"chart_f"`, `"chart_step_f": ` + step + `, "chart_f"`)
}

pub fn rules_with(setting: Str, value: Str) -> Text {
  rules_json.utf8_lossy().replace(`"faults"`, "{json.quote(setting)}: {value}, " + `"faults"`)
}
