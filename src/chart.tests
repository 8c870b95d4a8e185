fn parse_rows(rows: Str) -> Chart { parse("R-1", "temp_f,bubble_psig,dew_psig\n{rows}") }

test "each column makes its own table, in whatever order the file has them" {
  chart = parse("R-1", "dew_psig,temp_f,bubble_psig\r\n78.8, 50, 97.9\r\n63.2, 40, 80.2\r\n")
  expect chart.dew.points.map(point => (point.pressure, point.temperature))
    == [(63.2, 40), (78.8, 50)]
  expect chart.bubble.points.map(point => (point.pressure, point.temperature))
    == [(80.2, 40), (97.9, 50)]
}

test "a blank cell is in neither table" {
  chart = parse_rows("30,,49.6\n40, ,63.2\n50,97.9,\n60,117.9,\n")
  expect chart.dew.points.map(point => point.temperature) == [30, 40]
  expect chart.bubble.points.map(point => point.temperature) == [50, 60]
}

test "a chart with a slip in it is refused" {
  expect parse_rows("40,63.2,80.2\n50,78.8,97.9") fails BadChart.swapped_columns(40)
  expect parse_rows("40,802,63.2\n50,97.9,78.8") fails BadChart.bad_bubble(:not_rising(_, _))
  expect parse_rows("40,80.2,63.2\n50,97.9,") fails BadChart.bad_dew(:too_few_points)
  expect parse_rows("40,80.2,63.2\n50,97.9,7B.8") fails csv.RecordError { line: 3, .. }
  expect parse_rows("40.001,80.2,63.2\n50,97.9,78.8") fails csv.RecordError { line: 2, .. }
}

test "swapped columns are refused even if no row has both" {
  // This is how a chart that's printed by pressure has to be typed in.
  by_pressure = "28.9,,63.2\n40,63.2,\n39.9,,80\n50.7,80,"
  expect parse_rows(by_pressure) fails BadChart.swapped_columns(28.9)

  one_cell_to_a_row = "40,63.2,\n40,,80.2\n50,78.8,\n50,,97.9"
  expect parse_rows(one_cell_to_a_row) fails BadChart.swapped_columns(40)
}

test "a chart may have one cell to a row" {
  blend = parse_rows("28.9,63.2,\n40,,63.2\n39.9,80,\n50.7,,80")
  expect blend.dew.points.map(point => point.temperature) == [40, 50.7]

  // These are all on one curve, so the straight lines between them cross.
  pure = parse_rows("0,6.5,6.5\n20,18.4,\n30,,26.1\n40,35,35")
  expect pure.bubble.points.size == 3 and pure.dew.points.size == 3
}

fn complaint_about(rows: Str) -> Text {
  _ = parse_rows(rows) catch e { return "{e}" }
  "none"
}

test complaint_about {
  "40,80.2,63.2\n50,,78.8"       => "bubble_psig needs at least two points"
  "40,63.2,63.201\n50,97.9,78.8" => "dew_psig is above bubble_psig at 40.00 F: are the columns swapped?"
  "40,63.2,63.2\n50,97.9,78.8"   => "none"
}
