import ./fixtures { blend, cooler_rules, gauges, margins, rules_json, unmeasured }
import ./reading { Reading }
import ./units { Temperature }

// The blend boils at 25 degrees here, superheat is good to 2, and it's normal from 6 to 20.
fn judge_superheat(sign: Sign, suction_line_f: Temperature) -> Verdict {
  sent = Reading { ..unmeasured(), suction_psig: 50, suction_line_f }
  cooler_rules().judge_sign(:superheat_f, sign, Evidence(sent, blend(), gauges))
}

test judge_superheat {
  :high, 47.01        => :supported
  :high, 47           => :undecided
  :high, 43.01        => :undecided
  :high, 43           => :ruled_out
  :low, 28.99         => :supported
  :low, 29            => :undecided
  :low, 32.99         => :undecided
  :low, 33            => :ruled_out
  :normal, 28.99      => :ruled_out
  :normal, 29         => :undecided
  :normal, 33         => :supported
  :normal, 43         => :supported
  :normal, 47         => :undecided
  :normal, 47.01      => :ruled_out
  :low_or_normal, 31  => :supported
  :low_or_normal, 48  => :ruled_out
  :normal_or_high, 45 => :supported
  :normal_or_high, 28 => :ruled_out
}

fn names(verdict: Verdict, sent: Reading) -> List<Text> {
  rules = cooler_rules()
  rules.faults
    .filter(fault => rules.judge(fault, Evidence(sent, blend(), gauges)) == verdict)
    .map(fault => "{fault.name}")
}

test "a fault is supported only if all of its signs are beyond doubt" {
  expect names(:supported, margins(30, 2)) == ["low charge"]
  expect names(:supported, margins(30, 3)) == []
  expect names(:undecided, margins(30, 3)).has("low charge")
  expect not names(:undecided, margins(21, 10)).has("low charge")
}

test "a healthy system rules out every fault" {
  expect names(:ruled_out, Reading { ..margins(12, 10), ambient_f: 78 }).size == 7
}

test "no measurements, or pressures beyond the tables, decide nothing" {
  expect names(:undecided, unmeasured()).size == 7
  expect names(:undecided, Reading { ..margins(30, 2), suction_psig: -1, liquid_psig: 19 }).size
    == 7
}

test "a missing bound could be anything" {
  // Superheat reads 0, but the true pressure may be below the table.
  sent = Reading { ..unmeasured(), suction_psig: 0, suction_line_f: 0, box_f: 40 }
  expect names(:supported, sent) == []
  expect names(:supported, Reading { ..sent, suction_psig: 1.5 }) == ["low evaporator airflow"]
}

test "at a table's end, the bound that's left can still decide" {
  // The true pressure may be below the table, which could only raise the superheat.
  starved = Reading { ..margins(0, 2), suction_psig: 0, suction_line_f: 22.01 }
  expect names(:supported, starved) == ["low charge"]
  expect names(:supported, Reading { ..starved, suction_line_f: 22 }) == []
  expect names(:ruled_out, starved).has("low evaporator airflow")

  // It may be above the table, which could only lower the superheat.
  flooded = Reading { ..unmeasured(), suction_psig: 300, suction_line_f: 153.99, box_f: 150 }
  expect names(:supported, flooded) == ["expansion valve overfeeding"]
  expect names(:supported, Reading { ..flooded, suction_line_f: 154 }) == []
  expect names(:ruled_out, flooded).has("low charge")
}

test "a superheat whose high is -15, or is missing, isn't impossible" {
  flooded = Reading { ..margins(-17, 10), box_f: 37 }
  expect names(:supported, flooded) == ["expansion valve overfeeding"]
  expect names(:undecided, Reading { ..flooded, suction_line_f: 7.99 }).size == 7

  at_dew_end = Reading { ..flooded, suction_psig: 0, suction_line_f: -40, ambient_f: 60 }
  expect names(:supported, at_dew_end) == ["dirty condenser"]
}

test "rules with a slip in them are refused" {
  (right, wrong, complaint) = each(
    (`"min": 6`, `"min": 21`, "min can't be above max"),
    (`"superheat_f": "high", "subcooling_f": "low"`, "", "needs a sign that's low or high"),
    (`"superheat_f": "low"`, `"superheat_f": "normal"`, "needs a sign that's low or high"),
    (`"subcooling_f": "low"`, `"subcoolng_f": "low"`, "subcoolng_f"),
    ("low charge", `low\ncharge`, "one line"),
    ("filter drier", `filter\u007fdrier`, "one line"),
  )
  _ = json.decode_strict<Rules>(rules_json.replace(right, wrong)) catch e {
    expect "{e}".contains(complaint)
    return
  }

  panic("the rules were accepted")
}

test "each quantity gets the range that the file gives under its name" {
  quantity = each(Quantity.all)
  listed = json.parse(rules_json).at("normal").at(quantity.name).at("min").float()
  expect F64(cooler_rules().normal.get(quantity).min) == listed
}

fn are_accepted(count: Int, name_size: Int, advice_size: Int) -> Bool {
  (normal, _) = rules_json.cut_bytes(`"faults"`)
  faults = List.filled_by(count, i => {
    name = "{i}".pad_start(name_size).first_bytes(name_size)
    `{"when":{"superheat_f":"high"},"name":"`
      + name
      + `","advice":"`
      + "a".repeat(advice_size)
      + `"}`
  })

  text = normal.utf8_lossy() + `"faults":[` + faults.join(",") + "]}"
  _ = json.decode_strict<Rules>(text) catch _ { return false }
  true
}

// Past these limits, test/largest.stet wouldn't show that a reply fits in a datagram.
test are_accepted {
  100, 60, 200 => true
  101, 60, 200 => false
  100, 61, 200 => false
  100, 60, 201 => false
  1, 0, 0      => false
  0, 1, 0      => true
}
