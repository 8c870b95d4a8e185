// An impossible reading decides nothing (rule 8 of NOTES.md).
import server/scenarios
import ../main { send, with_server }
import ./helpers/replies { abnormal, deciding_nothing, ending, known, run_deciding_nothing }
import ./helpers/requests { cooler, each_minute, measured, request, samples }

with scenarios

test "a healthy cooler that's sent as the wrong refrigerant gets no diagnosis" {
  healthy = "62 35 204.5 81 70 37 80.5"
  with_server(() => {
    expect send(request("R-404A", measured(healthy))).ends_with(ending())

    reply = send(request("R-134a", measured(healthy)))
    expect reply.contains(
      `"superheat_f":{"status":"known","value":-28.36,"low":-30.78,"high":-25.94}`
    )
    expect reply.contains(`"subcooling_f":{"status":"known","value":50.90,`)
    expect reply.ends_with(deciding_nothing("recheck", "suction_psig"))
  })
}

test "swapped hoses get no diagnosis" {
  with_server(() => {
    reply = send(request("R-404A", measured("236.8 35 62 91 78 37 90.5")))
    expect reply.contains(`"superheat_f":{"status":"known","value":-65.61,`)
    expect reply.contains(`"subcooling_f":{"status":"known","value":-67.17,`)
    expect reply.ends_with(deciding_nothing("recheck", "suction_psig"))
  })
}

test "a wrong refrigerant or swapped hoses get no diagnosis before the suction line is measured" {
  with_server(() => {
    reply = send(request("R-134a", measured("62 null 204.5 81 70 37 81")))
    expect reply.contains(known("evaporator_split_f", "-26.36", "-28.78", "-23.94"))
    expect reply.ends_with(deciding_nothing("recheck", "suction_psig"))
    expect send(request("R-404A", measured("236.8 null 62 null 78 37")))
      .ends_with(deciding_nothing("recheck", "suction_psig"))
  })
}

test "a margin is impossible only once its high is below -15" {
  with_server(() => {
    at_limit = send(request("R-407C", measured("27.9 45 194.1 107.16")))
    expect at_limit.contains(`"high":-15.00}`)
      and at_limit.contains(`"faults":[{"name":"low charge",`)
    expect at_limit.ends_with(
      `"undecided":["dirty condenser"],`
        + `"next":{"action":"recheck","measurement":"liquid_psig","bears_on":[]}}`
    )

    beyond = send(request("R-407C", measured("27.9 45 194.1 107.17")))
    expect beyond.contains(`"high":-15.01}`)
      and beyond.ends_with(deciding_nothing("recheck", "liquid_psig"))
  })
}

test "a split is impossible only once its high is below -15" {
  (at_limit, beyond, fault, pressure) = each(
    (`"box_f":7.39`, `"box_f":7.38`, "low evaporator split", "suction_psig"),
    (`"ambient_f":117.07`, `"ambient_f":117.08`, "low condenser split", "liquid_psig"),
  )
  with_server(() => {
    reply = send(cooler(at_limit))
    expect reply.contains(`"high":-15.00}`) and reply.ends_with(ending(faults: [abnormal(fault)]))
    expect send(cooler(beyond)).ends_with(deciding_nothing("recheck", pressure))
  })
}

test "an impossible margin is rechecked first, whatever is wrong on the other side" {
  // The suction is beyond the chart, or its superheat is a little negative, or it wasn't measured.
  suction = each("400 45", "49.6 20", "null null")
  with_server(() => {
    expect send(request("R-407C", measured("{suction} 194.1 120")))
      .ends_with(deciding_nothing("recheck", "liquid_psig"))
  })
}

test "an impossible evaporator split is rechecked before the liquid's side" {
  with_server(() => {
    expect send(cooler(`"box_f":7.38,` + each(`"liquid_line_f":120`, `"ambient_f":117.08`)))
      .ends_with(deciding_nothing("recheck", "suction_psig"))
  })
}

test "one impossible sample leaves a run with no diagnosis" {
  with_server(() => {
    reply = send(cooler(`"suction_line_f":50,` + samples(each_minute("liquid_line_f", "91 120"))))
    expect reply.contains(known("subcooling_f", "-5.50", "-22.14", "11.07"))
    expect reply.ends_with(run_deciding_nothing("recheck", "liquid_psig"))
  })
}
