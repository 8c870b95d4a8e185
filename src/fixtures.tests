// What the modules' tests share: the sample rules, and a made-up blend and gauges whose numbers are
// easy to work out by hand.
import json
import ./chart { Chart }
import ./reading { Accuracy, Reading, Sample }
import ./rules { Rules }
import ./run { Run }
import ./units { Degrees, Pressure }
import ./evidence

// The dew point is half the pressure, and the bubble point is 10 degrees below that.
pub fn blend() -> Chart {
  chart.parse("blend", "temp_f,bubble_psig,dew_psig\n0,20,0\n50,120,100\n150,320,300")
}

// With these, a dew point is good to 1 degree, a bubble point to 1.5, superheat to 2 and subcooling
// to 2.5.
pub const gauges: Accuracy = Accuracy {
  suction_gauge_psi: 1,
  liquid_gauge_psi: 2,
  atmosphere_psi: 0.5,
  pipe_clamp_f: 1,
  air_probe_f: 1.5,
  chart_f: 0.25,
}

pub fn unmeasured() -> Reading { Reading { refrigerant: "blend", altitude_ft: 0 } }

// A system that boils at 25 degrees and condenses at 100.
pub fn margins(superheat: Int, subcooling: Int) -> Reading {
  Reading {
    ..unmeasured(),
    suction_psig: 50,
    suction_line_f: Degrees(25 + superheat),
    liquid_psig: 220,
    liquid_line_f: Degrees(100 - subcooling),
  }
}

pub const rules_json: [u8] = embed "../handbook/rules.json"

pub fn cooler_rules() -> Rules { json.decode_strict<Rules>(rules_json) }

// Calls `check` with a run of these suction pressures, a minute apart. The vapor is at 40 degrees,
// and the system is stopped at 220 psig.
pub fn with_suctions(pressures: [Pressure], check: fn(Run)) {
  taken = List.filled_by(pressures.size, i => Sample { at_s: 60 * i, suction_psig: pressures[i] })
  (sent, chart) = (Reading { ..margins(15, 10), suction_psig: none, samples: taken }, blend())
  check(Run(cooler_rules(), evidence.Evidence(sent, chart, gauges)))
}
