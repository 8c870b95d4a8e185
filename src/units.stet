// The units of every number. They're exact decimals, so what a chart lists is never rounded.

pub type Psi = Decimal(3)
pub type Degrees = Decimal(2)  // Fahrenheit
pub type Feet = Decimal(2)

// What a gauge may send or a chart may list. Both reach far beyond any refrigeration system.
pub type Pressure = Psi where -30 <= it <= 10_000
pub type Temperature = Degrees where -459.67 <= it <= 1000
