// Which handbooks the server loads, and what it says of those that it refuses.
import json
import server/scenarios { run_command, write_file }
import ../fixtures { rules_json }
import ../main { expect_to_start, send, with_server }
import ./helpers/sample_files {
  accuracy, accuracy_with_step, near_azeotrope_chart, rules_with, with_blanks,
}

with scenarios

// Returns what the server says as it refuses to start with this file in its handbook.
fn complaint_about(file: Str, contents: Str, environment: Str = "") -> Text {
  var complaint = ""
  with_server(autostart: false, () => {
    write_file("book/{file}", contents)
    outcome = run_command("{environment} --listen 127.0.0.1:8090 --handbook book")
    expect outcome.exit_code == 2 and outcome.stdout == ""
    complaint = outcome.stderr.trim().trim_prefix("cooler-gauge: ")
  })

  complaint
}

// R-404A's chart, with no dew points between 0 F and 40 F.
fn chart_with_a_gap() -> Text {
  with_blanks(near_azeotrope_chart, bubble: _ => false, dew: degrees => 0 < degrees < 40)
}

test "every chart in a large handbook is loaded, under all of its file's name" {
  with_server(autostart: false, () => {
    for n in 0..60 {
      write_file("book/charts/mix.{n}.csv", "temp_f,bubble_psig,dew_psig\n{n},0,0\n{n + 10},1,1")
    }

    expect_to_start()
    for n in 0..60 {
      expect send(`{"refrigerant":"mix.` + "{n}" + `","altitude_ft":0,"suction_psig":0}`)
        .contains(`"dew_point_f":{"status":"known","value":` + "{n}.00}")
    }
  })
}

test "the server doesn't start with a bad chart" {
  expect complaint_about("charts/R-22.csv", "temp_f,bubble_psig,dew_psig\n0,24,24\n10,32.8,3.28")
    == `"R-22.csv": dew_psig doesn't rise from 24.000 at 0.00 F to 3.280 at 10.00 F`
  expect complaint_about("charts/r407c.CSV", "")
    == `"r407c.CSV": there's already a chart for R-407C`
}

test "the server doesn't start with a gap in a chart" {
  expect complaint_about("charts/R-404A.csv", chart_with_a_gap())
    == `"R-404A": dew_psig steps from 0.00 F to 40.00 F, which is wider than chart_step_f`
}

test "a gap is found in either column, at either end" {
  (rows, gap) = each(
    ("0,5,0\n10,,1\n20,7,2\n30,8,3", "bubble_psig steps from 0.00 F to 20.00 F"),
    ("20.01,,2\n0,5,0\n10,6,1", "dew_psig steps from 10.00 F to 20.01 F"),
  )
  expect complaint_about("charts/R-717.csv", "temp_f,bubble_psig,dew_psig\n{rows}")
    .starts_with(`"R-717": ` + gap)
}

test "a step may be as wide as chart_step_f, and no wider" {
  with_server(autostart: false, () => {
    write_file("book/charts/R-404A.csv", chart_with_a_gap())
    write_file("book/accuracy.json", accuracy_with_step("39.99"))
    outcome = run_command("--listen 127.0.0.1:8090 --handbook book")
    expect outcome.exit_code == 2 and outcome.stderr.contains("from 0.00 F to 40.00 F")

    write_file("book/accuracy.json", accuracy_with_step("40"))
    expect_to_start()
  })
}

test "blank cells beyond a column's ends are no gap" {
  blanks = each([-40, -30], [130, 140])
  sheet = with_blanks(near_azeotrope_chart, bubble: _ => false, dew: degrees => blanks.has(degrees))
  with_server(autostart: false, () => {
    write_file("book/charts/R-404A.csv", sheet)
    expect_to_start()
  })
}

test "the server doesn't start with a chart_step_f that isn't above 0" {
  expect complaint_about("accuracy.json", accuracy_with_step(each("0", "-10", "null")))
    .starts_with(`"accuracy.json": "chart_step_f"`)
}

test "the server doesn't start with an error that's negative or left out" {
  for wrong in [`"pipe_clamp_f": -1,`, ""] {
    contents = accuracy.utf8_lossy().replace(`"pipe_clamp_f": 1,`, wrong)
    expect complaint_about("accuracy.json", contents).contains("pipe_clamp_f")
  }
}

test "the server doesn't start with a misspelled name, whatever its environment says" {
  (file, contents, culprit) = each(
    (
      "rules.json",
      rules_json.replace(`"subcooling_f": "low"`, `"subcoolng_f": "low"`),
      "subcoolng",
    ),
    ("accuracy.json", accuracy.replace(`"chart_f"`, `"chart_ff": 3, "chart_f"`), "chart_ff"),
  )
  complaint = complaint_about(file, contents.utf8_lossy(), each("", "STET_UNKNOWN_KEYS=warn"))
  expect complaint.contains(file) and complaint.contains(culprit)
}

test "the server doesn't start with two faults of one name" {
  contents = rules_json.utf8_lossy().replace("dirty condenser", "low charge")
  expect complaint_about("rules.json", contents)
    == `"rules.json": "faults": can't have two with the same name`
}

test "the server doesn't start with a setting that's negative, null or has extra places" {
  (setting, extra_places) =
    each(("stopped_psi", "15.0001"), ("settle_s", "1.5"), ("steady_f", "5.001"))
  expect complaint_about("rules.json", rules_with(setting, each("-1", "null", extra_places)))
    .starts_with(`"rules.json": ` + json.quote(setting))
}

test "a handbook's numbers are never rounded" {
  (file, contents) = each(
    ("accuracy.json", accuracy_with_step("10.001")),
    ("rules.json", rules_json.utf8_lossy().replace(`"min": 6`, `"min": 6.001`)),
    ("charts/R-22.csv", "temp_f,bubble_psig,dew_psig\n0.001,24,24\n10,32.8,32.8"),
  )
  expect complaint_about(file, contents).contains("at most 2 ")
}
