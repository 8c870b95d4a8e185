// The numbers in a reply, for a single reading and for a run.
import json
import server/scenarios
import ../main { send, with_handbook_file, with_server }
import ./helpers/replies { ending, known }
import ./helpers/requests { bare_request, cooler, each_minute, measured, request, samples }
import ./helpers/sample_files { blend_chart, near_azeotrope_chart, pure_chart, rules_with }

with scenarios

test "a reading is answered with its id and the air's pressure" {
  with_server(() => {
    expect send(bare_request)
      .starts_with(`{"status":"ok","id":7,"chart":"R-407C","atmosphere_psia":12.228`)
  })
}

test "a reply has every temperature and margin under its own name" {
  with_server(() => {
    text = send(
      request(
        "R-407C",
        `"suction_psig":49.6,"suction_line_f":40,"liquid_psig":225.5,`
          + `"liquid_line_f":91,"ambient_f":75,"box_f":42,"drier_outlet_f":90.5`,
      )
    )
    reply = json.parse(text)
    for (name, value) in [
      ("dew_point_f", 30.0),
      ("bubble_point_f", 100.0),
      ("superheat_f", 10.0),
      ("subcooling_f", 9.0),
      ("condenser_split_f", 25.0),
      ("evaporator_split_f", 12.0),
      ("drier_drop_f", 0.5),
    ] {
      expect reply.at(name).at("value").float() == value
    }

    expect text.contains(`"superheat_f":{"status":"known","value":10.00,"low":7.57,"high":12.60}`)
  })
}

test "every row of each refrigerant's own chart comes back exactly" {
  (name, sheet) =
    each(("R-134a", pure_chart), ("R-404A", near_azeotrope_chart), ("R-407C", blend_chart))
  with_server(() => {
    for row in sheet.utf8_lossy().lines()[1..] {
      [degrees, bubble, dew] = row.split(',').list()[..] else panic("a row has three cells")
      reply = send(
        "\{\"refrigerant\":\"{name}\",\"altitude_ft\":0,"
          + "\"suction_psig\":{dew},\"liquid_psig\":{bubble}}"
      )
      expect reply.starts_with(`{"status":"ok","chart":` + json.quote(name))
      for point in [`"dew_point_f"`, `"bubble_point_f"`] {
        expect reply.contains(point + `:{"status":"known","value":` + "{degrees}.00,")
      }
    }
  })
}

test "a listed point comes back exactly once it's corrected for altitude" {
  sent = request("R-407C", measured("52.068 40 227.968 91 78 42 90.5"), altitude_ft: "5000")
  with_server(() => {
    reply = send(sent)
    expect reply.contains(known("dew_point_f", "30.00", "28.40", "31.43"))
    expect reply.contains(known("bubble_point_f", "100.00", "98.84", "101.09"))
    expect reply.ends_with(ending())
  })
}

test "a reply says what it couldn't find" {
  with_server(() => {
    reply = send(request("R-407C", `"suction_psig":-2.3,"liquid_psig":386.701,"liquid_line_f":91`))
    expect reply.contains(`"dew_point_f":{"status":"known","value":-40.00,"high":-36.01}`)
    expect reply.contains(`"superheat_f":{"status":"not_measured"}`)
    expect reply.contains(`"subcooling_f":{"status":"off_chart"}`)
  })
}

test "a single reading has none of a run's fields, even with null samples" {
  numbers = each("62 35 236.8 91", "148 70 148 70 70 70 70")
  with_server(() => {
    reply = json.parse(send(request("R-404A", measured(numbers))))
    expect reply.at("status").text() == "ok"
    for name in ["stopped", "settling", "counted", "unsteady", "at_times"] {
      expect reply.root().get(name) is none
    }

    expect send(request("R-407C", `"suction_psig":49.6,"samples":null`))
      == send(request("R-407C", `"suction_psig":49.6`))
  })
}

test "a mean's exact half goes away from zero" {
  with_server(() => {
    expect send(cooler(samples(each_minute("suction_line_f", "24.79 24.78"))))
      .contains(known("superheat_f", "-0.01", "-2.41", "2.40"))
  })
}

test "a run lacks a bound that any sample lacks" {
  with_server(() => {
    reply = send(cooler(samples(each_minute("suction_psig", "62 5"))))
    expect reply.contains(`"superheat_f":{"status":"known","value":41.95,"low":7.81}`)
    expect reply.contains(`"unsteady":["superheat_f","evaporator_split_f"],`)
  })
}

test "a quantity is unsteady only once it has moved by more than steady_f, beyond gauge error" {
  with_server(() => {
    at_limit = send(cooler(samples(each_minute("suction_line_f", "33 42.8"))))
    expect at_limit.contains(known("superheat_f", "13.11", "5.81", "20.41"))
    expect at_limit.contains(`"unsteady":[],`)

    beyond = send(cooler(samples(each_minute("suction_line_f", "33 42.81"))))
    expect beyond.contains(known("superheat_f", "13.12", "5.81", "20.42"))
    expect beyond.contains(`"unsteady":["superheat_f"],`)
    expect send(cooler(samples(each_minute("suction_line_f", "33 42.805")))) == beyond
  })
}

test "steady_f says how far a quantity may move" {
  with_handbook_file("rules.json", rules_with("steady_f", "0"), () => {
    expect send(cooler(samples(each_minute("suction_line_f", "33 37.8"))))
      .contains(`"unsteady":[],`)
    expect send(cooler(samples(each_minute("suction_line_f", "33 37.81"))))
      .contains(`"unsteady":["superheat_f"],`)
  })
}
