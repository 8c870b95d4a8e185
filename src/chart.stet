// A refrigerant's pressure-temperature chart, which is read from CSV.
import csv
import ./curve { BadCurve, Curve, Point }
import ./units { Degrees, Pressure, Temperature }

// The pressures are in psig at sea level. A blend starts to boil at its bubble point and finishes
// at its dew point. For a pure refrigerant, the two are the same.
pub data Chart { name: Text, bubble: Curve, dew: Curve }

pub spec fn Chart.has_no_gap(self, widest_step: Degrees) -> Bool {
  @bubble.has_no_gap(widest_step) and @dew.has_no_gap(widest_step)
}

// A cell may be blank, since many printed charts give only dew points when it's cold and only
// bubble points when it's warm.
data Row { temp_f: Temperature, bubble_psig: Pressure?, dew_psig: Pressure? }
Row is csv.Csv

pub type BadChart = bad_bubble(BadCurve) | bad_dew(BadCurve) | swapped_columns(Temperature)

pub BadChart is Shown {
  fn text(self) -> LogLine {
    match self {
      :bad_bubble(reason) => "bubble_psig {reason}"
      :bad_dew(reason) => "dew_psig {reason}"
      :swapped_columns(at) => "dew_psig is above bubble_psig at {at} F: are the columns swapped?"
    }
  }
}

pub fn parse(name: Str, text: Str) -> Chart {
  from_rows(name, csv.decode<Row>(text, ',', csv.RecordOptions { trim_cells: true }))
}

fn from_rows(name: Str, rows: [Row]) -> Chart {
  claim if succeeds { result.name == name }

  // Each table has all of its own column's points, and no others.
  claim if succeeds {
    every point: Point {
      result.dew.points.has(point) == any row in rows {
        row.dew_psig == point.pressure and row.temp_f == point.temperature
      }
    }
  }

  claim if succeeds {
    every point: Point {
      result.bubble.points.has(point) == any row in rows {
        row.bubble_psig == point.pressure and row.temp_f == point.temperature
      }
    }
  }

  claim if succeeds { are_in_order(result.bubble, result.dew) }

  bubble = column(rows, row => row.bubble_psig) catch e { fail BadChart.bad_bubble(e) }
  dew = column(rows, row => row.dew_psig) catch e { fail BadChart.bad_dew(e) }
  if misplaced_dew_point(bubble, dew) is some(point) {
    fail BadChart.swapped_columns(point.temperature)
  }

  Chart { name, bubble, dew }
}

// Nothing finishes boiling before it starts, and more pressure only makes it finish warmer. The two
// tables may share a point, as a pure refrigerant's do.
spec fn are_in_order(bubble: Curve, dew: Curve) -> Bool {
  every finish in dew.points {
    every start in bubble.points {
      if finish.pressure >= start.pressure and finish != start {
        finish.temperature > start.temperature
      }
    }
  }
}

// This compares only listed points, since the straight lines between them are approximate.
fn misplaced_dew_point(bubble: Curve, dew: Curve) -> Point? {
  claim (result is none) == are_in_order(bubble, dew)

  for finish in dew.points {
    // Of the bubble points at this pressure or less, the last is the warmest.
    count = bubble.points.partition_point(point => point.pressure <= finish.pressure)
    start = bubble.points.get(count - 1) else continue
    if start != finish and start.temperature >= finish.temperature { return finish }
  }

  none
}

fn column(rows: [Row], cell: fn(Row) -> Pressure?) -> Curve {
  points =
    rows.filter_map(row => cell(row).map(pressure => Point { pressure, temperature: row.temp_f }))
  Curve(points.sorted_by(point => point.temperature))
}
