// Which of the handbook's faults a reply has, and which it leaves undecided.
import json
import server/scenarios
import ../main { send, with_handbook_file, with_server }
import ./helpers/replies {
  Entry, abnormal, ending, known, overfeeding, run_ending, step, underfeeding,
}
import ./helpers/requests { cooler, each_minute, measured, request, samples }
import ./helpers/sample_files { near_azeotrope_chart, pure_chart, with_blanks }

with scenarios

test "each of the handbook's faults can reach the gauge" {
  // These are the superheat, subcooling, condenser split, evaporator split and drier drop.
  (fault, margins) = each(
    ("low charge", [30, 1, 22, 12, 0]),
    ("overcharge or air in the system", [12, 25, 40, 12, 0]),
    ("dirty condenser", [12, 10, 40, 12, 0]),
    ("clogged drier", [30, 10, 22, 12, 8]),
    ("expansion valve underfeeding", [30, 10, 22, 12, 0]),
    ("expansion valve overfeeding", [2, 10, 22, 12, 0]),
    ("low evaporator airflow", [2, 10, 22, 30, 0]),
  )
  [superheat, subcooling, condenser, evaporator, drier] = margins

  // At these pressures, it boils at 30 degrees and condenses at 100.
  fields = `"suction_psig":49.6,"liquid_psig":225.5`
    + ",\"suction_line_f\":{30 + superheat},\"liquid_line_f\":{100 - subcooling}"
    + ",\"ambient_f\":{100 - condenser},\"box_f\":{30 + evaporator}"
    + ",\"drier_outlet_f\":{100 - subcooling - drier}"
  with_server(() => {
    reply = json.parse(send(request("R-407C", fields)))
    expect reply.at("faults").items().map(found => found.at("name").text()) == [fault]
    expect reply.at("undecided").json() == "[]"
  })
}

test "a fault is supported only once gauge error can't explain it" {
  starved = `"suction_psig":27.9,"suction_line_f":45,"liquid_psig":194.1,"ambient_f":72,`
  close_calls: List<Text> = ["low charge", "clogged drier", underfeeding.name]
  next = step("measure", "drier_outlet_f", close_calls[1..])
  with_server(() => {
    expect send(request("R-407C", starved + `"liquid_line_f":89`)).contains(
      `"faults":[{"name":"low charge","advice":"Find the leak before adding refrigerant."}],"undecided":[]`
    )
    expect send(request("R-407C", starved + `"liquid_line_f":86`))
      .ends_with(ending(faults: [abnormal("high superheat")], undecided: close_calls, next: next))
  })
}

test "a negative margin is reported as it is, and the fault rules still apply" {
  with_server(() => {
    reply = send(request("R-407C", `"suction_psig":49.6,"suction_line_f":20,"box_f":42`))
    expect reply.contains(`"superheat_f":{"status":"known","value":-10.00,`)
    expect reply.contains(`"faults":[{"name":"expansion valve overfeeding",`)
  })
}

test "a fault that every sample supports is in faults" {
  with_server(() => {
    reply = send(cooler(samples(each_minute("suction_line_f", "50 52 51"))))
    expect reply.contains(known("superheat_f", "26.21", "22.81", "29.61"))
    expect reply.contains(known("subcooling_f", "9.00", "6.86", "11.07"))
    expect reply.ends_with(run_ending(faults: [underfeeding]))
  })
}

test "a hunting valve is unsteady, and has both of its faults at times" {
  with_server(() => {
    reply = send(cooler(samples(each_minute("suction_line_f", "27 35 50 51"))))
    expect reply.contains(`"stopped":0,"settling":0,"counted":4,`)
    expect reply.contains(known("superheat_f", "15.96", "-0.19", "28.61"))
    expect reply.ends_with(run_ending(unsteady: ["superheat_f"], at_times: [
      underfeeding.in_samples(2),
      overfeeding.in_samples(1),
    ]))
  })
}

test "a close call leaves a fault undecided only if no sample supports it" {
  with_server(() => {
    expect send(cooler(samples(each_minute("suction_line_f", "50 45"))))
      .ends_with(run_ending(at_times: [underfeeding.in_samples(1)]))
    expect send(cooler(samples(each_minute("suction_line_f", "35 45"))))
      .ends_with(
        run_ending(
          unsteady: ["superheat_f"],
          undecided: [underfeeding.name],
          next: step("refine", "suction_psig", [underfeeding.name]),
        )
      )
  })
}

test "a run asks for a measurement that's neither inside nor outside its list" {
  undecided: List<Text> = ["clogged drier", underfeeding.name]
  with_server(() => {
    expect send(cooler(samples(each_minute("suction_line_f", "50 52")) + `,"drier_outlet_f":null`))
      .ends_with(
        run_ending(
          faults: [abnormal("high superheat")],
          undecided: undecided,
          next: step("measure", "drier_outlet_f", undecided),
        )
      )
  })
}

test "a pressure beyond its chart doesn't hold back the other side's faults" {
  printed = with_blanks(pure_chart, bubble: _ => false, dew: degrees => degrees > 40)
  overcharge = Entry {
    name: "overcharge or air in the system",
    advice: "Check the standing pressure, and weigh the charge.",
  }

  undecided: List<Text> = [underfeeding.name, overfeeding.name, "low evaporator airflow"]
  with_handbook_file("charts/R-134a.csv", printed, () => {
    reply = send(request("R-134a", measured("62 null 204.5 81 70 37 81")))
    expect reply.contains(`"evaporator_split_f":{"status":"off_chart"}`)
    next = step("recheck", "suction_psig", undecided)
    expect reply.ends_with(ending([overcharge], undecided, next))
  })
}

test "a sample beyond the chart is rechecked, and the others still support their faults" {
  undecided: List<Text> = [overfeeding.name, "low evaporator airflow"]
  with_server(() => {
    reply = send(cooler(`"suction_line_f":50,` + samples(each_minute("suction_psig", "62 2"))))
    expect reply.contains(`"dew_point_f":{"status":"off_chart"}`)
    expect reply.contains(`"superheat_f":{"status":"off_chart"}`)
    expect reply.ends_with(
      run_ending(
        at_times: [underfeeding.in_samples(1)],
        undecided: undecided,
        next: step("recheck", "suction_psig", undecided),
      )
    )
  })
}

test "a mistyped chart figure is believed if its column still rises" {
  mistyped = near_azeotrope_chart.utf8_lossy().replace("69.3", "59.3")
  with_handbook_file("charts/R-404A.csv", mistyped, () => {
    reply = send(cooler(`"suction_line_f":34`))
    expect reply.contains(known("superheat_f", "2.97", "1.03", "4.90"))
    expect reply.ends_with(ending(faults: [overfeeding]))
  })
}

test "an air probe that widens its split is believed" {
  dirty_condenser = Entry { name: "dirty condenser", advice: "Clean the coil, and check its fan." }
  with_server(() => {
    reply = send(cooler(`"ambient_f":25.5`))
    expect reply.contains(known("condenser_split_f", "74.50", "72.36", "76.57"))
    expect reply.ends_with(ending(faults: [dirty_condenser]))
  })
}
