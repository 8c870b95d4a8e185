// A stopped or settling reading decides nothing (rules 8 and 9 of NOTES.md).
import json
import server/scenarios
import ../main { send, with_handbook_file, with_server }
import ./helpers/replies {
  deciding_nothing, known, overfeeding, run_deciding_nothing, run_ending, step, underfeeding,
}
import ./helpers/requests { cooler, measured, request, samples }
import ./helpers/sample_files { near_azeotrope_chart, rules_with, with_blanks }

with scenarios

// A healthy cooler that's stopped at 300 seconds, and whose superheat is high as it starts again.
const restarting: List<(Int, Text)> = [
  (0, measured("62 35 236.8 91")),
  (300, measured("81 40 81 78")),
  (599, measured("62 50 236.8 91")),
  (600, measured("62 36 236.8 91")),
]

// A healthy cooler whose pressures are still meeting at 240 seconds.
fn cycling_off(stopped_at_s: Int) -> List<(Int, Text)> {
  [
    (0, measured("62 35 236.8 91")),
    (240, measured("75 36 175 80")),
    (stopped_at_s, measured("81 40 81 78")),
  ]
}

// A healthy cooler that's stopped at 300 seconds, and then has this box temperature.
fn box_after_a_stop(at_s: Int, box_f: Str) -> List<(Int, Text)> {
  [
    (0, `"liquid_psig":236.8,"box_f":37`),
    (300, `"liquid_psig":62,"box_f":37`),
    (at_s, `"liquid_psig":236.8,"box_f":` + box_f),
  ]
}

test "a stopped system keeps its numbers, and gets no diagnosis" {
  with_server(() => {
    reply = send(request("R-404A", measured("148 70 {each(148, 163)} 70 70 70 70")))
    expect reply.contains(`"superheat_f":{"status":"known","value":-0.23,"low":-2.17,"high":1.74}`)
    expect reply.ends_with(deciding_nothing("wait", "suction_psig"))
    expect send(request("R-404A", measured("148 70 163.001 70 70 70 70")))
      .contains(`"faults":[{"name":"expansion valve overfeeding",`)
  })
}

test "a stopped system is waited for, even if its reading is impossible" {
  with_server(() => {
    reply = send(request("R-404A", measured("81 40 81 78 78 37 90.5")))
    expect json.parse(reply).at("subcooling_f").at("high").float() < -15.0
    expect reply.ends_with(deciding_nothing("wait", "suction_psig"))
  })
}

test "stopped_psi says how close a stopped system's pressures are" {
  with_handbook_file("rules.json", rules_with("stopped_psi", "0"), () => {
    expect send(request("R-404A", measured("148 70 148"))).contains(`"action":"wait"`)
    expect send(request("R-404A", measured("148 70 148.001"))).contains(`"action":"measure"`)
  })
}

test "close pressures are a stop unless both are below their charts" {
  (suction, liquid, action) = each(
    ("0", "0", "recheck"),
    ("4.299", "0", "recheck"),
    ("4.3", "0", "wait"),
    ("450", "450", "wait"),
  )
  with_server(() => {
    reply = send(request("R-404A", measured("{suction} 35 {liquid} 91 78 37 90.5")))
    expect reply.contains("\"action\":\"{action}\",\"measurement\":\"suction_psig\"")
    if action == "wait" {
      expect reply.ends_with(deciding_nothing("wait", "suction_psig"))
    }
  })
}

test "an idle cooler is waited for, even if its pressures are beyond a printed chart" {
  printed = with_blanks(
    near_azeotrope_chart,
    bubble: degrees => degrees <= 40,
    dew: degrees => degrees > 40,
  )
  with_handbook_file("charts/R-404A.csv", printed, () => {
    for pressure in [81, 95] {
      reply = send(request("R-404A", measured("{pressure} 40 {pressure} 78 78 37 90.5")))
      expect reply.ends_with(deciding_nothing("wait", "suction_psig"))
      expect reply.contains(`"subcooling_f":{"status":"off_chart"}`)
      expect reply.contains(`"superheat_f":{"status":"off_chart"}`) == (pressure == 95)
    }

    run = send(cooler(samples([(0, measured("81 40 81 78")), (60, measured("62 50 236.8 99"))])))
    expect run.contains(`"stopped":1,"settling":1,"counted":0,`)
    expect run.ends_with(run_deciding_nothing("wait", "suction_psig"))
  })
}

test "a stopped sample doesn't count, and nor does one that's settling" {
  with_server(() => {
    reply = send(cooler(samples(restarting)))
    expect reply.contains(`"stopped":1,"settling":1,"counted":2,`)
    expect reply.contains(known("superheat_f", "10.71", "7.81", "13.61"))
    expect reply.ends_with(run_ending())
  })
}

test "a healthy cooler that cycles off gets no fault while its pressures meet" {
  with_server(() => {
    reply = send(cooler(samples(cycling_off(300))))
    expect reply.ends_with(run_ending())
    expect reply.contains(`"stopped":1,"settling":1,"counted":1,`)
    expect reply.contains(known("superheat_f", "10.21", "7.81", "12.61"))

    sooner = send(cooler(samples(cycling_off(299))))
    expect sooner.contains(`"stopped":1,"settling":2,"counted":0,`)
    expect sooner.contains(known("superheat_f", "2.73", "0.46", "5.00"))
    expect sooner.ends_with(run_deciding_nothing("wait", "suction_psig"))
  })
}

test "a run in which no sample counts has the last one's numbers, and is waited for" {
  with_server(() => {
    reply = send(cooler(samples(restarting[1..3])))
    expect reply.contains(`"stopped":1,"settling":1,"counted":0,`)
    expect reply.contains(known("superheat_f", "25.21", "22.81", "27.61"))
    expect reply.ends_with(run_deciding_nothing("wait", "suction_psig"))
  })
}

test "an impossible sample matters only once it has settled" {
  with_server(() => {
    settling = send(cooler(samples(box_after_a_stop(599, "7.38"))))
    expect settling.contains(`"stopped":1,"settling":1,"counted":1,`)
    expect settling.ends_with(run_ending())

    settled = send(cooler(samples(box_after_a_stop(600, "7.38"))))
    expect settled.contains(`"stopped":1,"settling":0,"counted":2,`)
    expect settled.ends_with(run_deciding_nothing("recheck", "suction_psig"))
  })
}

test "a close call matters only once it has settled" {
  with_server(() => {
    expect send(cooler(samples(box_after_a_stop(599, "46")))).ends_with(run_ending())
    expect send(cooler(samples(box_after_a_stop(600, "46"))))
      .ends_with(run_ending(next: step("refine", "suction_psig")))
  })
}

test "nothing is settling if settle_s is 0" {
  with_handbook_file("rules.json", rules_with("settle_s", "0"), () => {
    reply = send(cooler(samples(restarting)))
    expect reply.contains(`"stopped":1,"settling":0,"counted":3,`)
    expect reply.contains(known("superheat_f", "15.54", "7.81", "27.61"))
    expect reply.ends_with(run_ending(unsteady: ["superheat_f"], at_times: [
      underfeeding.in_samples(1),
    ]))
  })
}

test "the samples before a stop count if settle_s is 0" {
  with_handbook_file("rules.json", rules_with("settle_s", "0"), () => {
    reply = send(cooler(samples(cycling_off(each(299, 300)))))
    expect reply.contains(`"stopped":1,"settling":0,"counted":2,`)
    unsteady: List<Text> = ["condenser_split_f", "drier_drop_f"]
    expect reply.ends_with(run_ending(unsteady, at_times: [overfeeding.in_samples(1)]))
  })
}
