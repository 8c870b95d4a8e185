// One table of saturation temperature against pressure: a refrigerant's dew or bubble line.
import ./units { Degrees, Pressure, Psi, Temperature }

pub data Point { pressure: Pressure, temperature: Temperature }

pub type Curve { pub readonly points: List<Point> }
  claim @points.size >= 2 and is_rising(@points)

spec fn is_rising(points: [Point]) -> Bool {
  every j in 0..points.size {
    every i in 0..j {
      points[i].pressure < points[j].pressure and points[i].temperature < points[j].temperature
    }
  }
}

pub type BadCurve = too_few_points | not_rising(Point, Point)

pub BadCurve is Shown {
  fn text(self) -> LogLine {
    match self {
      :too_few_points => "needs at least two points"
      :not_rising(a, b) =>
        "doesn't rise from {a.pressure} at {a.temperature} F to {b.pressure} at {b.temperature} F"
    }
  }
}

// Each point has to be both warmer and at a higher pressure than the one before.
pub fn Curve.new(take points: List<Point>) -> Curve fails BadCurve {
  claim succeeds == (points.size >= 2 and is_rising(points))
  claim if succeeds { result.points == points }

  if points.size < 2 { fail :too_few_points }
  for at in 1..points.size {
    (before, point) = (points[at - 1], points[at])
    if point.pressure <= before.pressure or point.temperature <= before.temperature {
      fail :not_rising(before, point)
    }
  }

  Curve { points }
}

pub spec fn Curve.has_no_gap(self, widest_step: Degrees) -> Bool {
  every i in 1..@points.size {
    @points[i].temperature - @points[i - 1].temperature <= widest_step
  }
}

// Returns the first two neighbors that are more than `widest_step` apart.
pub fn Curve.first_gap(self, widest_step: Degrees) -> (Point, Point)? {
  claim (result is none) == @has_no_gap(widest_step)

  for at in 1..@points.size {
    (before, point) = (@points[at - 1], @points[at])
    if point.temperature - before.temperature > widest_step { return (before, point) }
  }

  none
}

pub fn Curve.temperature_at(self, pressure: Psi) -> Temperature? {
  // Every pressure within the table has an answer, and nothing is extrapolated.
  claim (result is not none)
    == (@points[0].pressure <= pressure <= @points[@points.size - 1].pressure)

  // Listed points come back exactly.
  claim every point in @points {
    if pressure == point.pressure { result == point.temperature }
  }

  // Any other is on the straight line between its neighbors.
  claim every i in 1..@points.size {
    if @points[i - 1].pressure < pressure <= @points[i].pressure {
      result == interpolate(@points[i - 1], @points[i], pressure)
    }
  }

  at = @first_not_below(pressure)
  above = try @points.get(at)
  if above.pressure == pressure { return above.temperature }

  below = try @points.get(at - 1)
  interpolate(below, above, pressure)
}

fn Curve.first_not_below(self, pressure: Psi) -> Int {
  @points.partition_point(point => point.pressure < pressure)
}

fn interpolate(below: Point, above: Point, pressure: Psi) -> Temperature {
  require below.pressure < pressure <= above.pressure, below.temperature < above.temperature
  claim below.temperature <= result <= above.temperature
  claim is_nearest_to_line(below, above, pressure, result)

  rise = (above.temperature - below.temperature).units
  run = (above.pressure - below.pressure).units
  along = (pressure - below.pressure).units
  below.temperature + Degrees.units((rise * along + run / 2) / run)
}

// Whether the straight line from a to b passes within half a hundredth of a degree of this point.
spec fn is_nearest_to_line(a: Point, b: Point, pressure: Psi, temperature: Degrees) -> Bool {
  span = b.pressure.units - a.pressure.units
  on_line = a.temperature.units * (b.pressure.units - pressure.units)
    + b.temperature.units * (pressure.units - a.pressure.units)
  -span <= 2 * (temperature.units * span - on_line) <= span
}

// This is why the two ends of a gauge's error bound every temperature between them.
pub proof fn higher_pressure_is_never_colder(curve: Curve, lower: Psi, higher: Psi) {
  require lower <= higher
  claim if curve.temperature_at(lower) is some(a) and curve.temperature_at(higher) is some(b) {
    a <= b
  }
}
