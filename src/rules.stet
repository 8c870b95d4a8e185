// The mechanic's fault rules, and which of them the evidence supports.
import json { Json }
import ./estimate { Estimate }
import ./evidence { Evidence, Quantity }
import ./units { Degrees, Psi }

pub type Level = low | normal | high

// Both ends count as normal.
pub data NormalRange { min: Degrees, max: Degrees } where min <= max, "min can't be above max"

// What a rule asks of one quantity.
pub type Sign = low | normal | high | low_or_normal | normal_or_high

pub table accepts(sign: Sign, level: Level) -> Bool {
  :low or :low_or_normal   | :low                        => true
  :normal or :low_or_normal or :normal_or_high | :normal => true
  :high or :normal_or_high | :high                       => true
  _                        | _                           => false
}

pub data PerQuantity<T> {
  superheat_f: T,
  subcooling_f: T,
  condenser_split_f: T,
  evaporator_split_f: T,
  drier_drop_f: T,
}

pub fn PerQuantity.get(self, quantity: Quantity) -> read T {
  match quantity {
    :superheat_f => @superheat_f
    :subcooling_f => @subcooling_f
    :condenser_split_f => @condenser_split_f
    :evaporator_split_f => @evaporator_split_f
    :drier_drop_f => @drier_drop_f
  }
}

// These sizes, and the number of faults, are limited so that any reply fits in one datagram.
pub type FaultName = Text where 1 <= it.size <= 60, is_printable(it), "has to be one line of text"
pub type Advice = Text where it.size <= 200, is_printable(it), "has to be one line of text"

fn is_printable(text: Str) -> Bool { text.bytes.all(byte => byte >= ' ' and byte != 0x7f) }

pub data Fault { name: FaultName, advice: Advice, when: PerQuantity<Sign?> }
  where Quantity.all.any(quantity => when.get(quantity) is some(:low | :high)),
    "needs a sign that's low or high"

pub type Faults = List<Fault>
  where it.size <= 100, have_different_names(it), "can't have two with the same name"

fn have_different_names(faults: [Fault]) -> Bool {
  claim result == faults.all_distinct(fault => fault.name)

  for at, fault in faults {
    if faults[..at].any(earlier => earlier.name == fault.name) { return false }
  }

  true
}

// Each quantity's being low or high, as a fault of its own. They're in a reply's order.
pub const abnormal_numbers: Faults = Quantity.all.flat_map(quantity => [
  abnormal_number(quantity, :low),
  abnormal_number(quantity, :high),
])

fn abnormal_number(quantity: Quantity, sign: Sign) -> Fault {
  Fault {
    name: "{sign.name} {quantity.label}",
    advice: "Outside its normal range. No cause found.",
    when: PerQuantity {
      superheat_f: if quantity is :superheat_f { sign } else { none },
      subcooling_f: if quantity is :subcooling_f { sign } else { none },
      condenser_split_f: if quantity is :condenser_split_f { sign } else { none },
      evaporator_split_f: if quantity is :evaporator_split_f { sign } else { none },
      drier_drop_f: if quantity is :drier_drop_f { sign } else { none },
    },
  }
}

pub type PressureGap = Psi where it >= 0
pub type TemperatureGap = Degrees where it >= 0
pub type Seconds = Int where it >= 0

pub data Rules is Json {
  normal: PerQuantity<NormalRange>,
  faults: Faults,
  stopped_psi: PressureGap = 15,  // how close the two pressures are while the compressor is off
  settle_s: Seconds = 300,        // how long before and after a stop the readings mean nothing
  steady_f: TemperatureGap = 5,   // how far a quantity may move during a run, beyond gauge error
}

// If both pressures are below their charts, the system is empty or the gauges aren't connected, and
// waiting won't help.
pub fn Rules.is_stopped(self, evidence: Evidence) -> Bool {
  suction = evidence.reading.suction_psig else return false
  liquid = evidence.reading.liquid_psig else return false
  is_empty = evidence.is_below_table(evidence.chart.dew, suction)
    and evidence.is_below_table(evidence.chart.bubble, liquid)
  (liquid - suction).abs() <= @stopped_psi and not is_empty
}

// Returns the first quantity that's outside its normal range if the gauges are taken at their word.
pub fn Rules.first_abnormal_value(self, evidence: Evidence) -> Quantity? {
  Quantity.all.first_where(quantity => {
    range = @normal.get(quantity)
    evidence.quantity(quantity) is :known(found) and not (range.min <= found.value <= range.max)
  })
}

pub type Verdict = supported | undecided | ruled_out

fn NormalRange.could_be(self, level: Level, found: Estimate) -> Bool {
  match level {
    :low => not (found.low is some(low) and low >= @min)
    :high => not (found.high is some(high) and high <= @max)
    :normal =>
      not (found.high is some(high) and high < @min) and not (found.low is some(low) and low > @max)
  }
}

// A sign is decided only if gauge error can't change the answer.
pub fn Rules.judge_sign(self, quantity: Quantity, sign: Sign, evidence: Evidence) -> Verdict {
  :known(found) = evidence.quantity(quantity) else return :undecided
  range = @normal.get(quantity)
  could_hold = Level.all.any(level => range.could_be(level, found) and accepts(sign, level))
  could_fail = Level.all.any(level => range.could_be(level, found) and not accepts(sign, level))
  if not could_hold { :ruled_out } else if could_fail { :undecided } else { :supported }
}

// A fault needs all of its signs. An impossible reading decides nothing.
pub fn Rules.judge(self, fault: Fault, evidence: Evidence) -> Verdict {
  spec is_possible = evidence.impossible_pressure() is none
  claim (result is :supported)
    == (is_possible and every quantity: Quantity {
      if fault.when.get(quantity) is some(sign) {
        @judge_sign(quantity, sign, evidence) is :supported
      }
    })

  claim (result is :ruled_out)
    == (is_possible and any quantity: Quantity {
      fault.when.get(quantity) is some(sign) and @judge_sign(quantity, sign, evidence) is :ruled_out
    })

  if evidence.impossible_pressure() is not none { return :undecided }
  @judge_signs(fault, evidence)
}

// Leaves out `judge`'s check for an impossible reading, which a run makes once for all its faults.
pub fn Rules.judge_signs(self, fault: Fault, evidence: Evidence) -> Verdict {
  proved require evidence.impossible_pressure() is none

  var verdict = Verdict.supported
  for quantity in Quantity.all {
    sign = fault.when.get(quantity) else continue
    match @judge_sign(quantity, sign, evidence) {
      :supported => {}
      :undecided => verdict = :undecided
      :ruled_out => return :ruled_out
    }
  }

  verdict
}
