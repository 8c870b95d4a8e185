// A quantity that's outside its normal range is named if none of the handbook's faults is
// supported.
import json
import server/scenarios
import ../evidence { Quantity }
import ../fixtures { rules_json }
import ../main { send, with_handbook_file, with_server }
import ./helpers/replies {
  Entry, abnormal, ending, every_fault, known, overfeeding, run_ending, step, underfeeding,
}
import ./helpers/requests { cooler, each_minute, field, measured, request, samples }

with scenarios

// Returns rules that have no faults, and one normal range for every quantity.
fn rules_without_faults(range: Str) -> Text {
  normal = Quantity.all.map(quantity => "{json.quote(quantity.name)}:{range}").join(",")
  `{"faults":[],"normal":{` + normal + "}}"
}

test "an abnormal number is named when no fault matches" {
  subcooled = `"liquid_line_f":77,"ambient_f":75,`
  with_server(() => {
    reply = send(cooler(subcooled + `"drier_outlet_f":77`))
    expect reply.contains(`"subcooling_f":{"status":"known","value":23.00,`)
    expect reply.ends_with(
      `"faults":[{"name":"high subcooling","advice":"Outside its normal range. No cause found."}],`
        + `"undecided":[]}`
    )
    expect send(cooler(subcooled + `"drier_outlet_f":67`))
      .ends_with(ending(faults: [abnormal("high subcooling"), abnormal("high drier drop")]))
    expect send(cooler(`"ambient_f":90`))
      .ends_with(ending(faults: [abnormal("low condenser split")]))
    expect send(cooler(`"box_f":55`)).ends_with(ending(faults: [abnormal("high evaporator split")]))
  })
}

test "abnormal numbers follow the handbook's normal ranges, in the order of the quantities" {
  (range, side) = each((`{"min":40,"max":50}`, "low"), (`{"min":-50,"max":-40}`, "high"))
  names = ["superheat", "subcooling", "condenser split", "evaporator split", "drier drop"].map(
    quantity => "{side} {quantity}"
  )
  with_handbook_file("rules.json", rules_without_faults(range), () => {
    expect send(cooler()).ends_with(ending(faults: names.map(name => abnormal(name))))
  })
}

test "a number is abnormal only beyond gauge error, and a close call isn't undecided" {
  // The drier drop is good to 2, and is normal from -3 to 3.
  with_server(() => {
    expect send(cooler(`"drier_outlet_f":` + each("86", "96")))
      .ends_with(ending(next: step("refine", "liquid_line_f")))
    expect send(cooler(`"drier_outlet_f":85.99`))
      .ends_with(ending(faults: [abnormal("high drier drop")]))
    expect send(cooler(`"drier_outlet_f":96.01`))
      .ends_with(ending(faults: [abnormal("low drier drop")]))
  })
}

test "a run's abnormal number is in faults or at_times, as any fault is" {
  with_server(() => {
    expect send(cooler(samples(each_minute("drier_outlet_f", "81 80"))))
      .ends_with(run_ending(faults: [abnormal("high drier drop")]))
    expect send(cooler(samples(each_minute("drier_outlet_f", "90.5 81 80"))))
      .ends_with(run_ending(unsteady: ["drier_drop_f"], at_times: [
        abnormal("high drier drop").in_samples(2),
      ]))
    expect send(cooler(`"box_f":55,` + samples(each_minute("drier_outlet_f", "81 100 80"))))
      .ends_with(
        run_ending(
          unsteady: ["drier_drop_f"],
          faults: [abnormal("high evaporator split")],
          at_times: [
            abnormal("low drier drop").in_samples(1),
            abnormal("high drier drop").in_samples(2),
          ],
        )
      )
  })
}

test "an abnormal number is named while the handbook's faults are undecided" {
  undecided = copy every_fault()[..5]
  with_server(() => {
    expect send(request("R-404A", measured("62 50"))).ends_with(
      ending(
        faults: [abnormal("high superheat")],
        undecided: undecided,
        next: step("measure", "liquid_psig", undecided),
      )
    )
  })
}

test "no abnormal number is named once a cause is found, even if that's only at times" {
  with_server(() => {
    expect send(cooler(`"box_f":55,"suction_line_f":50`)).ends_with(ending(faults: [underfeeding]))
    expect send(cooler(`"box_f":55,` + samples(each_minute("suction_line_f", "35 50"))))
      .ends_with(run_ending(unsteady: ["superheat_f"], at_times: [underfeeding.in_samples(1)]))
  })
}

test "an abnormal number gives way to an undecided fault of the same name" {
  // That fault also needs a high condenser split, which is ruled out by 75 and supported by 60.
  contents = rules_json.utf8_lossy().replace("overcharge or air in the system", "high subcooling")
  subcooled = `"liquid_line_f":77,"drier_outlet_f":67,`
  advice = "Check the standing pressure, and weigh the charge."
  with_handbook_file("rules.json", contents, () => {
    expect send(cooler(subcooled + `"ambient_f":null`))
      .ends_with(
        ending(
          faults: [abnormal("high drier drop")],
          undecided: ["high subcooling"],
          next: step("measure", "ambient_f", ["high subcooling"]),
        )
      )
    warming = samples(each_minute("liquid_line_f", "77 77.5 86"))
    expect send(cooler(`"ambient_f":null,"drier_outlet_f":77,` + warming))
      .ends_with(
        run_ending(
          at_times: [abnormal("high drier drop").in_samples(1)],
          undecided: ["high subcooling", "dirty condenser"],
          next: step("measure", "ambient_f", ["high subcooling", "dirty condenser"]),
        )
      )
    expect send(cooler(subcooled + `"ambient_f":75`))
      .ends_with(ending(faults: [abnormal("high subcooling"), abnormal("high drier drop")]))
    expect send(cooler(subcooled + `"ambient_f":60`))
      .ends_with(ending(faults: [Entry { name: "high subcooling", advice }]))
  })
}

test "a sample beyond the chart adds no abnormal number, and the others still do" {
  undecided: List<Text> = [underfeeding.name, overfeeding.name, "low evaporator airflow"]
  with_server(() => {
    expect send(cooler(`"box_f":55,"suction_psig":2`)).contains(`"faults":[],`)
    expect send(cooler(`"box_f":55,` + samples(each_minute("suction_psig", "62 2")))).ends_with(
      run_ending(
        at_times: [abnormal("high evaporator split").in_samples(1)],
        undecided: undecided,
        next: step("recheck", "suction_psig", undecided),
      )
    )
  })
}

test "the drier drop is still judged if both pressures are below their charts" {
  undecided = every_fault().filter(name => name != underfeeding.name)
  with_server(() => {
    reply = send(cooler(`"suction_psig":0,"liquid_psig":0,"drier_outlet_f":80`))
    expect reply.contains(known("drier_drop_f", "11.00", "9.00", "13.00"))
    for name in ["superheat_f", "subcooling_f", "condenser_split_f", "evaporator_split_f"] {
      expect reply.contains(field(name, `{"status":"off_chart"}`))
    }

    waiting: List<Text> = [
      "low charge",
      "clogged drier",
      overfeeding.name,
      "low evaporator airflow",
    ]
    next = step("recheck", "suction_psig", waiting)
    expect reply.ends_with(ending([abnormal("high drier drop")], undecided, next))
  })
}

test "a stopped, settling or impossible reading has no abnormal number" {
  fields = each(
    `"liquid_psig":62`,
    samples([(300, measured("81 40 81 78")), (599, measured("62 50 236.8 91"))]),
    `"liquid_line_f":120`,
    samples(each_minute("liquid_line_f", "91 120")),
  )
  with_handbook_file("rules.json", rules_without_faults(`{"min":40,"max":50}`), () => {
    reply = send(cooler(fields))
    expect reply.contains(`"faults":[],`) and not reply.contains("advice")
  })
}
