// The pressure of the open air, by the International Standard Atmosphere.
import ./units { Feet, Psi }

// The formula holds only in the atmosphere's lowest layer.
pub type Altitude = Feet where -16_000 <= it <= 36_000
pub type AirPressure = Psi where 0 <= it <= 30

pub const sea_level: AirPressure = 14.696

pub fn pressure_at(altitude: Altitude) -> AirPressure {
  share = (1.0 - 6.87559e-6 * F64(altitude)).pow(5.25588)
  units = (F64(sea_level.units) * share).round().to_int(0, 30_000)
    else panic("the air is under 30 psi at every altitude")
  Psi.units(units)
}
