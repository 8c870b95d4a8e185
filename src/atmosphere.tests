// These are from the published tables of the standard atmosphere.
test pressure_at {
  -1000  => 15.235
  0      => 14.696
  5000   => 12.228
  10_000 => 10.107
  20_000 => 6.753
  30_000 => 4.364
}

test "the air never gets thicker on the way up" {
  for altitude in -16_000..36_000 {
    expect pressure_at(Feet(altitude + 1)) <= pressure_at(Feet(altitude))
  }
}
