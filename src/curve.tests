fn point(pressure: Pressure, temperature: Temperature) -> Point { Point { pressure, temperature } }

fn look_up(pressure: Psi) -> Temperature? {
  Curve([point(-1.8, -20), point(1.9, -10), point(6.5, 0)]).temperature_at(pressure)
}

test look_up {
  -1.801 => none
  -1.8   => -20
  0      => -15.14
  0.05   => -15
  1.9    => -10
  2      => -9.78
  6.5    => 0
  6.501  => none
}

expect Curve([point(1, 1)]) fails :too_few_points
expect Curve([point(1, 1), point(1, 2)]) fails :not_rising(_, _)
expect Curve([point(1, 1), point(2, 1)]) fails :not_rising(_, _)
expect Curve([point(1, 1), point(3, 2), point(2, 3)]) fails :not_rising(_, _)

test "a lookup is the straight line's nearest hundredth" (
  pressures: [Pressure; 3],
  a: Temperature,
  b: Temperature,
) {
  [low, middle, high] = pressures.sorted()[..] else panic("there are three")
  if low == high or a == b { return }

  (cold, warm) = (min(a, b), max(a, b))
  exact = F64(cold) + F64(warm - cold) * F64(middle - low) / F64(high - low)
  found = Curve([point(low, cold), point(high, warm)]).temperature_at(middle)
  expect found is some(temperature) and (F64(temperature) - exact).abs() < 0.005001
}
