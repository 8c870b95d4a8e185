// The table work: turns a reading into saturation temperatures and margins, with their uncertainty.
import json { Json }
import ./atmosphere { AirPressure }
import ./chart { Chart }
import ./curve { Curve }
import ./estimate { Estimate }
import ./reading { Accuracy, Measurement, PressureError, Reading, Sample, TemperatureError }
import ./units { Degrees, Pressure, Psi, Temperature }

// Each is one temperature less another. A pressure stands for its saturation temperature.
pub table Quantity   | warmer: Measurement | colder: Measurement | label: Str {
  superheat_f        | :suction_line_f     | :suction_psig       | "superheat"
  subcooling_f       | :liquid_psig        | :liquid_line_f      | "subcooling"
  condenser_split_f  | :liquid_psig        | :ambient_f          | "condenser split"
  evaporator_split_f | :box_f              | :suction_psig       | "evaporator split"
  drier_drop_f       | :liquid_line_f      | :drier_outlet_f     | "drier drop"
}

pub type Finding = known(Estimate) | not_measured | off_chart
pub Finding is Json { tag = :member("status") }

pub fn Finding.estimate(self) -> Estimate? {
  if self is :known(found) { found } else { none }
}

pub data Evidence { reading: Reading, chart: read Chart, accuracy: Accuracy, air: AirPressure }

pub fn Evidence.new(reading: Reading, chart: Chart, accuracy: Accuracy) -> Evidence {
  claim result.reading == reading and result.chart == chart and result.accuracy == accuracy
  claim result.air == atmosphere.pressure_at(reading.altitude_ft)

  Evidence { reading, chart, accuracy, air: atmosphere.pressure_at(reading.altitude_ft) }
}

pub fn Evidence.at(self, sample: Sample) -> Evidence {
  Evidence { reading: @reading.at(sample), chart: @chart, accuracy: @accuracy, air: @air }
}

pub fn Evidence.quantity(self, quantity: Quantity) -> Finding {
  match (@temperature(quantity.warmer), @temperature(quantity.colder)) {
    (:known(warmer), :known(colder)) => :known(warmer.minus(colder))
    (:off_chart, _) | (_, :off_chart) => :off_chart
    (:not_measured, _) | (_, :not_measured) => :not_measured
  }
}

pub fn Evidence.temperature(self, measurement: Measurement) -> Finding {
  match measurement {
    :suction_psig => @saturation(@chart.dew, @reading.suction_psig, @accuracy.suction_gauge_psi)
    :liquid_psig => @saturation(@chart.bubble, @reading.liquid_psig, @accuracy.liquid_gauge_psi)
    :suction_line_f => probe(@reading.suction_line_f, @accuracy.pipe_clamp_f)
    :liquid_line_f => probe(@reading.liquid_line_f, @accuracy.pipe_clamp_f)
    :drier_outlet_f => probe(@reading.drier_outlet_f, @accuracy.pipe_clamp_f)
    :ambient_f => probe(@reading.ambient_f, @accuracy.air_probe_f)
    :box_f => probe(@reading.box_f, @accuracy.air_probe_f)
  }
}

// A margin can truly be negative, as in a blend that's still boiling, and so can a split. Neither
// can be below this.
const lowest_possible: Degrees = -15

// Returns the pressure whose margin or split no system could have, or the suction if both have one.
// The usual cause is the wrong refrigerant's name or swapped hoses, which spoil the other side's
// numbers too.
pub fn Evidence.impossible_pressure(self) -> Measurement? {
  if @is_impossible(:superheat_f) or @is_impossible(:evaporator_split_f) { return :suction_psig }
  if @is_impossible(:subcooling_f) or @is_impossible(:condenser_split_f) { return :liquid_psig }
  none
}

fn Evidence.is_impossible(self, quantity: Quantity) -> Bool { @is_below(quantity, lowest_possible) }

// Whether this is a pressure whose superheat or subcooling is negative, beyond gauge error.
pub fn Evidence.has_negative_margin(self, measurement: Measurement) -> Bool {
  match measurement {
    :suction_psig => @is_below(:superheat_f, 0)
    :liquid_psig => @is_below(:subcooling_f, 0)
    else => false
  }
}

fn Evidence.is_below(self, quantity: Quantity, limit: Degrees) -> Bool {
  @quantity(quantity) is :known(found) and found.high is some(high) and high < limit
}

fn probe(measured: Temperature?, error: TemperatureError) -> Finding {
  :known(estimate.around(measured else return :not_measured, error))
}

fn Evidence.saturation(
  self,
  line: Curve,
  measured: Pressure?,
  gauge_error: PressureError,
) -> Finding {
  gauge = measured else return :not_measured
  pressure = @chart_pressure(gauge)
  error = gauge_error + @accuracy.atmosphere_psi
  value = line.temperature_at(pressure) else return :off_chart
  low = line.temperature_at(pressure - error).map(coldest => coldest - @accuracy.chart_f)
  high = line.temperature_at(pressure + error).map(warmest => warmest + @accuracy.chart_f)
  :known(Estimate { value, low, high })
}

pub fn Evidence.is_below_table(self, line: Curve, gauge: Pressure) -> Bool {
  @chart_pressure(gauge) < line.points[0].pressure
}

// A gauge measures against the air around it, and a chart against the air at sea level.
fn Evidence.chart_pressure(self, gauge: Pressure) -> Psi { gauge + @air - atmosphere.sea_level }
