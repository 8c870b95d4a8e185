// A reply with no fault asks for more, until it has earned an all-clear (rule 10 of NOTES.md).
import server/scenarios
import ../fixtures { rules_json }
import ../main { send, with_handbook_file, with_server }
import ./helpers/replies { abnormal, ending, known, run_ending, step }
import ./helpers/requests { cooler, each_minute, field, request, samples }

with scenarios

fn cooler_with_liquid_at(degrees: Str) -> Text {
  cooler(field("liquid_line_f", degrees) + "," + field("drier_outlet_f", degrees))
}

test "a healthy cooler has no faults" {
  with_server(() => { expect send(cooler()).ends_with(ending()) })
}

test "an unsteady run can be an all-clear" {
  with_server(() => {
    reply = send(cooler(samples(each_minute("box_f", "32 44"))))
    expect reply.contains(known("evaporator_split_f", "13.21", "4.81", "21.61"))
    expect reply.ends_with(run_ending(unsteady: ["evaporator_split_f"]))
  })
}

test "an all-clear has to be earned even if the handbook has no faults" {
  (normal_ranges, _) = rules_json.cut_bytes(`"faults"`)
  with_handbook_file("rules.json", normal_ranges.utf8_lossy() + `"faults":[]}`, () => {
    expect send(cooler()).ends_with(ending())
    expect send(request("R-404A")).ends_with(ending(next: step("measure", "suction_psig")))
    expect send(cooler(`"liquid_psig":62`)).ends_with(ending(next: step("wait", "suction_psig")))
    expect send(cooler(`"liquid_line_f":120`))
      .ends_with(ending(next: step("recheck", "liquid_psig")))
  })
}

test "a reply ends with the next measurement, unless there's nothing left to decide" {
  healthy = `"suction_psig":49.6,"suction_line_f":42,"liquid_psig":225.5,"liquid_line_f":90`
  with_server(() => {
    expect send(request("R-407C", healthy)).ends_with(
      `"next":{"action":"measure","measurement":"ambient_f","bears_on":["dirty condenser"]}}`
    )
    expect send(request("R-407C", healthy + `,"ambient_f":78`))
      .ends_with(ending(next: step("measure", "box_f")))
    expect send(request("R-407C", healthy + `,"ambient_f":78,"box_f":42,"drier_outlet_f":90`))
      .ends_with(ending())
  })
}

test "a reply with no fault asks for the first missing measurement" {
  (fields, missing) = each(
    (`"liquid_line_f":null`, "liquid_line_f"),
    (`"box_f":null`, "box_f"),
    (`"liquid_line_f":83`, "drier_outlet_f"),
  )
  with_server(() => {
    expect send(cooler(fields + `,"drier_outlet_f":null`))
      .ends_with(ending(next: step("measure", missing)))
    taken = samples(each_minute("ambient_f", "78 79"))
    expect send(cooler(fields + `,"drier_outlet_f":null,` + taken))
      .ends_with(run_ending(next: step("measure", missing)))
  })
}

test "a reply with a fault asks for no measurement that bears on nothing" {
  with_server(() => {
    expect send(cooler(`"drier_outlet_f":null,"liquid_line_f":77`))
      .ends_with(ending(faults: [abnormal("high subcooling")]))
    expect send(cooler(`"drier_outlet_f":null,` + samples(each_minute("liquid_line_f", "91 77"))))
      .ends_with(run_ending(unsteady: ["subcooling_f"], at_times: [
        abnormal("high subcooling").in_samples(1),
      ]))
  })
}

test "a reply with no fault asks to refine a value that's outside its normal range" {
  with_server(() => {
    close_call = send(cooler_with_liquid_at("83"))
    expect close_call.contains(known("subcooling_f", "17.00", "14.86", "19.07"))
    expect close_call.ends_with(ending(next: step("refine", "liquid_psig")))
    expect send(cooler_with_liquid_at("84.99"))
      .ends_with(ending(next: step("refine", "liquid_psig")))

    at_limit = send(cooler_with_liquid_at("85"))
    expect at_limit.contains(known("subcooling_f", "15.00", "12.86", "17.07"))
    expect at_limit.ends_with(ending())
  })
}

test "a run with normal means goes by the first sample that has an abnormal value" {
  taken = samples([
    (0, `"liquid_line_f":91,"drier_outlet_f":90.5`),
    (60, `"liquid_line_f":91,"drier_outlet_f":87`),
    (120, `"liquid_line_f":83,"drier_outlet_f":83`),
  ])
  with_server(() => {
    reply = send(cooler(taken))
    expect reply.contains(`"subcooling_f":{"status":"known","value":11.67,`)
    expect reply.contains(`"drier_drop_f":{"status":"known","value":1.50,`)
    expect reply.ends_with(run_ending(next: step("refine", "liquid_line_f")))
  })
}
