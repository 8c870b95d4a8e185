// What the gauges send, and how far they can be trusted.
import decimal { Places }
import json { Json }
import ./atmosphere { Altitude }
import ./rounding
import ./units { Degrees, Feet, Pressure, Psi, Temperature }

// Each is named for its field of a request, so a reply can say which field to send. `places` is
// how many it's rounded to.
pub table Measurement | places: Places {
  suction_psig        | Psi.places
  suction_line_f      | Degrees.places
  liquid_psig         | Psi.places
  liquid_line_f       | Degrees.places
  ambient_f           | Degrees.places
  box_f               | Degrees.places
  drier_outlet_f      | Degrees.places
}

// A measurement is none until the mechanic has taken it. Sample repeats these fields, since sharing
// them by `format.Flat` would have an error name another bad field than the first.
pub data Reading is Json {
  id: Int? = none,  // The reply repeats it, since datagrams can be lost or reordered.
  refrigerant: Text,
  altitude_ft: Altitude,
  suction_psig: Pressure? = none,
  suction_line_f: Temperature? = none,
  liquid_psig: Pressure? = none,
  liquid_line_f: Temperature? = none,
  ambient_f: Temperature? = none,  // the air going into the condenser
  box_f: Temperature? = none,      // the air going into the evaporator
  drier_outlet_f: Temperature? = none,
  samples: Samples? = none,  // With these it's a run, and the measurements above hold for them all.
}
  where not has_overlap(samples, [
    suction_psig is not none,
    suction_line_f is not none,
    liquid_psig is not none,
    liquid_line_f is not none,
    ambient_f is not none,
    box_f is not none,
    drier_outlet_f is not none,
  ]), "a measurement can't be both inside and outside the samples"

// What was measured at one time during a run.
pub data Sample {
  at_s: SampleTime,
  suction_psig: Pressure? = none,
  suction_line_f: Temperature? = none,
  liquid_psig: Pressure? = none,
  liquid_line_f: Temperature? = none,
  ambient_f: Temperature? = none,
  box_f: Temperature? = none,
  drier_outlet_f: Temperature? = none,
}

pub type SampleTime = Int where 0 <= it <= 86_400

pub const max_samples = 60

pub type Samples = List<Sample>
  where 1 <= it.size <= max_samples, "must have 1 to 60 samples",
    are_in_order(it), "each at_s must be later than the one before",
    have_same_measurements(it), "must all have the same measurements"

fn are_in_order(samples: [Sample]) -> Bool {
  every i in 1..samples.size { samples[i - 1].at_s < samples[i].at_s }
}

fn have_same_measurements(samples: [Sample]) -> Bool {
  samples.all(sample => sample.taken() == samples[0].taken())
}

// The first sample stands for them all, since they have the same measurements.
fn has_overlap(samples: Samples?, outside: Taken) -> Bool {
  inside = (samples else return false)[0].taken()
  Measurement.all.any(measurement => inside[Int(measurement)] and outside[Int(measurement)])
}

// Whether each measurement was taken, in the order of Measurement.
type Taken = [Bool; 7]

fn Sample.taken(self) -> Taken {
  [
    @suction_psig is not none,
    @suction_line_f is not none,
    @liquid_psig is not none,
    @liquid_line_f is not none,
    @ambient_f is not none,
    @box_f is not none,
    @drier_outlet_f is not none,
  ]
}

// Returns the single reading that a sample stands for, with what was measured only once filled in.
pub fn Reading.at(self, sample: Sample) -> Reading {
  Reading {
    id: @id,
    refrigerant: @refrigerant,
    altitude_ft: @altitude_ft,
    suction_psig: sample.suction_psig else @suction_psig,
    suction_line_f: sample.suction_line_f else @suction_line_f,
    liquid_psig: sample.liquid_psig else @liquid_psig,
    liquid_line_f: sample.liquid_line_f else @liquid_line_f,
    ambient_f: sample.ambient_f else @ambient_f,
    box_f: sample.box_f else @box_f,
    drier_outlet_f: sample.drier_outlet_f else @drier_outlet_f,
  }
}

// Extra places in the measurements and the altitude are rounded off before their limits apply.
pub fn Reading.parse(datagram: [u8]) -> Reading {
  // A reading that needs no rounding is taken as it was sent.
  claim if json.decode_strict<Reading>(datagram) returns sent { succeeds and result == sent }

  // Nothing else is taken, unless rounding alone makes it a reading.
  claim if succeeds {
    json.decode_strict<Reading>(datagram) returns _
      or json.decode_strict<Reading>(rounded(datagram)) returns found and result == found
  }

  json.decode_strict<Reading>(datagram) catch _ { json.decode_strict<Reading>(rounded(datagram)) }
}

fn rounded(datagram: [u8]) -> List<u8> { rounding.round_members(datagram, "samples", places_for) }

fn places_for(field: Str) -> Places? {
  if field == "altitude_ft" { Feet.places } else { Measurement.from_name(field)?.places }
}

pub type PressureError = Pressure where it >= 0
pub type TemperatureError = Temperature where it >= 0
pub type ChartStep = Degrees where it > 0

// The most that each source can be off by, in either direction.
pub data Accuracy is Json {
  suction_gauge_psi: PressureError,
  liquid_gauge_psi: PressureError,
  atmosphere_psi: PressureError,  // from the weather, or a wrong altitude
  pipe_clamp_f: TemperatureError,
  air_probe_f: TemperatureError,
  chart_f: TemperatureError,     // from a chart's rounding, and the straight lines between its rows
  chart_step_f: ChartStep = 10,  // the widest step between neighboring points that chart_f covers
}
