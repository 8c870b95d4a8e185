// Which requests are taken, which get an error, and which get no reply.
import json
import server/scenarios
import ../main { send, status_of, with_server }
import ../reading { Measurement }
import ./helpers/requests {
  bare_request, cooler, each_minute, field, healthy_cooler, request, samples,
}

with scenarios

test "a request is answered with its id, whatever a field holds" (number: Int, text: Text) {
  value = each(
    "null",
    "false",
    "{number}",
    "0.5e{number}",
    json.quote(text.first_bytes(500)),
    "[{number},null]",
    `{"id":` + "{number}}",
  )
  name = each(
    ["refrigerant", "altitude_ft", "samples"] + Measurement.all.map(measurement => measurement.name)
  )
  var sent = json.parse(bare_request).root().tree()
  expect sent.put(name, json.parse(value).root().tree())
  with_server(() => {
    reply = send(sent.json())
    expect reply.starts_with(`{"status":"ok","id":7,`)
      or reply.starts_with(`{"status":"error","id":7,`)
  })
}

test "a bad request is told which field is wrong" {
  (fields, culprit) = each(
    ("", "altitude_ft"),
    (`,"altitude_ft":36001`, "altitude_ft"),
    (`,"altitude_ft":0,"suction_kpa":300`, "suction_kpa"),
  )
  with_server(() => {
    reply = send(`{"id":7,"refrigerant":"R-407C"` + fields + "}")
    expect reply.starts_with(`{"status":"error","id":7,"code":"bad_request"`)
    expect reply.contains(culprit)
  })
}

test "of two bad fields, the first is named" {
  (first, second) = each(("box_f", "samples"), ("samples", "box_f"))
  with_server(() => {
    reply = send(request("R-407C", field(first, "true") + "," + field(second, "true")))
    expect reply.contains(first) and not reply.contains(second)
  })
}

test "a gauge with no refrigerant chosen is told so" {
  with_server(() => {
    reply = send(`{"id":7,"refrigerant":null,"altitude_ft":0}`)
    expect reply.starts_with(`{"status":"error","id":7,"code":"bad_request"`)
    expect reply.contains("refrigerant")
  })
}

test "a refrigerant's name may differ in case, hyphens and spaces, and in nothing else" {
  with_server(() => {
    for name in ["r407c", "R 407C"] { expect send(request(name)) == send(request("R-407C")) }

    for name in ["R-407A", "R-407", "", "../charts/R-407C"] {
      reply = send(request(name))
      expect reply.starts_with(`{"status":"error","id":7,"code":"unknown_refrigerant"`)
    }
  })
}

test "a pressure is refused only outside its range" {
  (value, status) = each(
    ("-30", "ok"),
    ("-30.001", "error"),
    ("10000", "ok"),
    ("10000.001", "error"),
    ("50.001", "ok"),
    ("50.0001", "ok"),
    ("-30.0004", "ok"),
    ("-30.0005", "error"),
    ("1e30", "error"),
  )
  expect status_of(request("R-407C", field(each("suction_psig", "liquid_psig"), value))) == status
}

test "a temperature is refused only outside its range" {
  name = each("suction_line_f", "liquid_line_f", "drier_outlet_f", "ambient_f", "box_f")
  (value, status) = each(
    ("-459.67", "ok"),
    ("-459.68", "error"),
    ("1000", "ok"),
    ("1000.01", "error"),
    ("50.001", "ok"),
  )
  expect status_of(request("R-407C", field(name, value))) == status
}

test "an altitude is refused if it's null or outside its range" {
  (value, status) = each(
    ("-16000", "ok"),
    ("-16000.01", "error"),
    ("36000", "ok"),
    ("36000.01", "error"),
    ("0.001", "ok"),
    ("36000.004", "ok"),
    ("36000.005", "error"),
    ("null", "error"),
  )
  expect status_of(request("R-407C", altitude_ft: value)) == status
}

test "an altitude may have a fraction" {
  with_server(() => {
    expect send(request("R-407C", altitude_ft: each("5000.0", "4999.75"))) == send(bare_request)
  })
}

test "a null measurement counts as not taken" {
  with_server(() => {
    expect send(request("R-407C", `"suction_psig":49.6,"suction_line_f":null`))
      == send(request("R-407C", `"suction_psig":49.6`))
  })
}

test "a datagram that repeats a name gets no reply" {
  with_server(() => {
    expect send(
      request("R-407C", `"suction_psig":49.6,` + each(`"suction_psig":49.6`, `"altitude_ft":0`))
    ) == ""
  })
}

test "a sample that repeats a name gets no reply" {
  with_server(() => {
    expect send(cooler(`"samples":[{"at_s":0,"box_f":37,"box_f":37}]`)) == ""
  })
}

test "a run that breaks a rule is refused, and told why" {
  (fields, complaint) = each(
    (`"samples":[]`, "1 to 60"),
    (samples(each_minute("box_f", "37 ".repeat(61))), "1 to 60"),
    (`"samples":[{"at_s":0},{"at_s":0}]`, "later"),
    (`"samples":[{"at_s":0},{"at_s":2},{"at_s":1}]`, "later"),
    (`"samples":[{"box_f":37}]`, "at_s"),
    (`"samples":[{"at_s":null}]`, "at_s"),
    (`"samples":[{"at_s":1.5}]`, "at_s"),
    (`"samples":[{"at_s":60.0}]`, "at_s"),
    (`"samples":[{"at_s":"60"}]`, "at_s"),
    (`"samples":[{"at_s":-1}]`, "at_s"),
    (`"samples":[{"at_s":86401}]`, "at_s"),
    (`"samples":[{"at_s":0,"altitude_ft":0}]`, "altitude_ft"),
    (`"samples":[{"at_s":0,"samples":[{"at_s":0}]}]`, "samples[0].samples"),
    (`"samples":[null]`, "samples[0]"),
    (samples(each_minute("box_f", "37 1000.01")), "box_f"),
    (samples(each_minute("liquid_psig", "-30.001")), "liquid_psig"),
  )
  with_server(() => {
    reply = send(cooler(fields))
    expect reply.starts_with(`{"status":"error","id":7,"code":"bad_request"`)
    expect reply.contains(complaint)
  })
}

test "a run may have 60 samples, last a day, and have nulls on either side" {
  (fields, count) = each(
    (samples(each_minute("box_f", "37 ".repeat(60))), 60),
    (`"samples":[{"at_s":0},{"at_s":86400}]`, 2),
    (`"box_f":null,` + samples(each_minute("box_f", "37")), 1),
    (`"box_f":37,` + samples(each_minute("box_f", "null")), 1),
  )
  with_server(() => {
    reply = json.parse(send(cooler(fields)))
    expect reply.at("counted").int() == count
    expect reply.at("evaporator_split_f").at("value").float() == 12.21
  })
}

test "a measurement is in every sample or in none, and isn't outside the list too" {
  name = each(Measurement.all).name
  (fields, complaint) = each(
    (`"samples":[{"at_s":0,"NAME":37},{"at_s":1}]`, "same measurements"),
    (samples(each_minute("NAME", "37 37 null")), "same measurements"),
    (samples(each_minute("NAME", "null 37")), "same measurements"),
    (`"NAME":37,` + samples(each_minute("NAME", "37 37")), "both inside and outside"),
  )
  with_server(() => {
    reply = send(cooler(fields.replace("NAME", name)))
    expect reply.starts_with(`{"status":"error","id":7,"code":"bad_request"`)
    expect reply.contains(complaint)
  })
}

test "a measurement means the same inside the list as outside it" {
  (name, value) = each(healthy_cooler)
  with_server(() => {
    outside = send(cooler(`"samples":[{"at_s":0},{"at_s":60}]`))
    expect outside.contains(`"counted":2,`) and not outside.contains("not_measured")
    expect send(cooler(samples(each_minute(name, "{value} {value}")))) == outside
  })
}
