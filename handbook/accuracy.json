{
  "suction_gauge_psi": 1,
  "liquid_gauge_psi": 2,
  "atmosphere_psi": 0.4,
  "pipe_clamp_f": 1,
  "air_probe_f": 1,
  "chart_f": 0.4
}
