// Builds the exact text that's expected in a reply. These types are apart from src/protocol.stet's,
// so that a change to a field's name or place there fails a test.
import json { Json }
import ../../fixtures { cooler_rules }

// Returns the member for a number that has both of its bounds.
pub fn known(name: Str, value: Str, low: Str, high: Str) -> Text {
  "{json.quote(name)}:\{\"status\":\"known\",\"value\":{value},\"low\":{low},\"high\":{high}}"
}

// An entry of `faults`, or with `samples`, one of `at_times`.
pub data Entry { name: Text, advice: Text, samples: Int? = none }

pub fn Entry.in_samples(self, count: Int) -> Entry { Entry { ..self, samples: count } }

pub const underfeeding: Entry = Entry {
  name: "expansion valve underfeeding",
  advice: "Check the valve's inlet screen and power head.",
}

pub const overfeeding: Entry = Entry {
  name: "expansion valve overfeeding",
  advice: "Check that the sensing bulb is tight and insulated.",
}

pub fn abnormal(name: Str) -> Entry {
  Entry { name, advice: "Outside its normal range. No cause found." }
}

pub fn every_fault() -> List<Text> { cooler_rules().faults.map(fault => "{fault.name}") }

pub data Step { action: Text, measurement: Text, bears_on: List<Text> }

pub fn step(action: Str, measurement: Str, bears_on: [Text] = []) -> Step {
  Step { action, measurement, bears_on }
}

// What follows a reply's numbers.
data Ending is Json {
  unsteady: List<Text>?,
  faults: List<Entry>,
  at_times: List<Entry>?,
  undecided: List<Text>,
  next: Step?,
}

fn Ending.text(self) -> Text { json.encode(self).trim_prefix("\{") }

// How a single reading's reply ends. With no arguments, it's an all-clear.
pub fn ending(faults: [Entry] = [], undecided: [Text] = [], next: Step? = none) -> Text {
  Ending { unsteady: none, faults, at_times: none, undecided, next }.text()
}

// How a run's reply ends. With no arguments, it's a steady all-clear.
pub fn run_ending(
  unsteady: [Text] = [],
  faults: [Entry] = [],
  at_times: [Entry] = [],
  undecided: [Text] = [],
  next: Step? = none,
) -> Text {
  Ending { unsteady, faults, at_times, undecided, next }.text()
}

// How a reply ends if every fault is undecided, and is waiting for this step.
pub fn deciding_nothing(action: Str, measurement: Str) -> Text {
  ending(undecided: every_fault(), next: step(action, measurement, every_fault()))
}

pub fn run_deciding_nothing(action: Str, measurement: Str) -> Text {
  run_ending(undecided: every_fault(), next: step(action, measurement, every_fault()))
}
