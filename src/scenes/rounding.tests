// A request with extra places gets the reply of its rounded form.
import decimal
import json
import server/scenarios
import ../main { send, status_of, with_server }
import ../reading { Measurement }
import ./helpers/requests { cooler, each_minute, field, measured, request, samples }

with scenarios

// A number is drawn as a count of its last allowed place, and an error with 15 more places.
const half = 500_000_000_000_000
type Count = Int where it >= 1
type RoundingError = Int where -half <= it < half

test "a gauge's floats get the reply of their rounded form" {
  with_server(() => {
    reply = send(request("R-407C", measured("30.399999618530273 45.099998")))
    expect reply == send(request("R-407C", measured("30.4 45.1")))
    expect reply.contains(`"superheat_f":{"status":"known","value":32.60,"low":29.80,"high":35.40}`)
  })
}

test "an exact half goes away from zero, by the digits as they were sent" {
  (numbers, superheat) = each(
    ("27.9 45.005", "35.01"),
    ("27.9 45.00499999999999999999", "35.00"),
    ("6.5 -5.005", "14.99"),
  )
  with_server(() => {
    expect send(request("R-407C", measured(numbers)))
      .contains(`"superheat_f":{"status":"known","value":` + superheat)
  })
}

test "any number within half a place of another gets that one's reply" (
  count: Count,
  is_negative: Bool,
  drawn: RoundingError,
  measurement: Measurement?,
) {
  name = measurement?.name else "altitude_ft"
  places = if name.ends_with("_psig") { 3 } else { 2 }
  sign = if is_negative { -1 } else { 1 }
  rounded = decimal.text(i128(count) * sign, places).without_trailing_zeros()
  altitude = if measurement is none { "" } else { `"altitude_ft": 0, ` }

  // A measurement is sent alone, and then as a run's sample.
  (open, close) = if measurement is none {
    ("", "")
  } else {
    each(("", ""), (`"samples": [ {"at_s": 0, `, "} ]"))
  }

  before = `{"id": 7, "refrigerant": "R-407C", ` + "{altitude}{open}{json.quote(name)}: "
  with_server(() => {
    for error in [-half, drawn, half - 1] {
      digits = (i128(count) * 2 * half + error) * sign
      exact = decimal.text(digits, places + 15)

      // With an unknown name, both get the same error.
      for after in ["{close} }", close + `, "unknown": 1}`] {
        expected = send(before + rounded + after)
        expect expected != ""
        expect send(before + exact + after) == expected
        expect send("{before}{digits}e-{places + 15}{after}") == expected
        expect send(before + json.quote(exact) + after)
          == send(before + json.quote(rounded) + after)
      }
    }
  })
}

test "the limits apply after rounding" {
  (value, status) = each(("1000.004", "ok"), ("1000.005", "error"))
  expect status_of(request("R-407C", field("suction_line_f", value))) == status
}

test "a sample's limits apply after rounding" {
  with_server(() => {
    expect send(cooler(samples(each_minute("box_f", "37.001 1000.004"))))
      == send(cooler(samples(each_minute("box_f", "37 1000"))))
    expect send(cooler(samples(each_minute("box_f", "37.001 1000.005"))))
      .contains(`"code":"bad_request"`)
  })
}

test "an id is never rounded" {
  expect status_of(request("R-407C", id: each("7.001", "7.5", "7.000"))) == "error"
}

test "rounding doesn't make a request of a datagram that isn't JSON" {
  with_server(() => {
    expect send(request("R-407C", `"box_f":1.001,"ambient_f":1.999.5`)) == ""
  })
}
