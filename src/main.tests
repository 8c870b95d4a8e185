// A scene runs the real main on a simulated network and clock. This file starts the server for them
// all, and has those about its socket and its exit. The others are in src/scenes, by subject.
import fake_net
import json
import server/scenarios {
  checkpoint, run_command, send_sigterm, start, udp_connect_to, write_bytes, write_file,
}
import ./evidence { Quantity }
import ./fixtures { rules_json }
import ./scenes/helpers/replies {
  Entry, abnormal, ending, every_fault, known, overfeeding, run_ending, step, underfeeding,
}
import ./scenes/helpers/requests {
  bare_request, cooler, each_minute, field, measured, request, samples,
}
import ./scenes/helpers/sample_files { accuracy, blend_chart, near_azeotrope_chart, pure_chart }

with scenarios

pub fn with_server(autostart: Bool = true, scenario: fn()) {
  scenarios.run(
    main,
    autostart,
    settings: ["--listen", "127.0.0.1:8090", "--handbook", "book"],
    files: [
      ("book/rules.json", rules_json),
      ("book/accuracy.json", accuracy),
      ("book/charts/R-134a.csv", pure_chart),
      ("book/charts/R-404A.csv", near_azeotrope_chart),
      ("book/charts/R-407C.csv", blend_chart),
      ("book/charts/._R-407C.csv", "not a chart"),
      ("book/charts/sources.txt", "not a chart"),
    ],
    scenario,
  )
}

// Runs a scene on a server whose handbook has this file in place of the sample's.
pub fn with_handbook_file(file: Str, contents: Str, scenario: fn()) {
  with_server(autostart: false, () => {
    write_file("book/{file}", contents)
    expect_to_start()
    scenario()
  })
}

pub fn expect_to_start() {
  start(["--listen", "127.0.0.1:8090", "--handbook", "book"])
  _ = tasks.sleep(10s)  // `start` doesn't wait for a UDP port to open.
  expect send(bare_request).starts_with(`{"status":"ok"`)
}

// Returns the reply, which is empty if none came.
pub fn send(datagram: [u8], gauge: Str = "gauge") -> Text {
  udp_connect_to(gauge, 8090)
  write_bytes(gauge, datagram, 1s).bytes().utf8_lossy().trim()
}

// Starts a server, and returns the status of its reply.
pub fn status_of(datagram: Str) -> Text {
  var status = ""
  with_server(() => status = json.parse(send(datagram)).at("status").text())
  status
}

test "a reply is one whole line" {
  with_server(() => {
    udp_connect_to("gauge", 8090)
    reply = write_bytes("gauge", each(bare_request, `{"refrigerant":1}`), 1s).bytes()
    expect reply.find('\n') == reply.size - 1
  })
}

test "only requests are answered, so the server never answers a reply" {
  with_server(() => {
    for noise in ["hello", "[1]", `{}`, `{"refrigerant":`] { expect send(noise) == "" }

    expect send([0, 1, 0xff]) == ""
    expect send(send(bare_request)) == ""
    expect send(send(`{"refrigerant":1}`)) == ""
    expect send(send(request("R-1"))) == ""
    expect send(bare_request) != ""
  })
}

test "every byte of a datagram is handled as it was sent" {
  with_server(() => {
    book = handbook.load("book")
    for byte in 0..=255 {
      // These put it in a name, between members, in a number and after a character's first byte.
      for (before, after) in [
        (`{"refrigerant":"R-407C`.bytes, `","altitude_ft":0}`),
        (`{"refrigerant":"R-407C",`.bytes, `"altitude_ft":0}`),
        (`{"refrigerant":"R-407C","altitude_ft":1`.bytes, "0}"),
        (`{"refrigerant":"é`.bytes[..17], `","altitude_ft":0}`),
      ] {
        datagram = concat([before, [u8(byte)], after])
        expect send(datagram) == (protocol.reply_to(book, datagram) else "").trim()
      }
    }
  })
}

test "a datagram over the size limit is dropped" {
  with_server(() => {
    expect send(bare_request.pad_end(8193)) == ""
    expect send(bare_request.pad_end(8192)).starts_with(`{"status":"ok"`)
  })
}

test "gauges that send at once each get their own reply" {
  with_server(() => {
    replies = simulate(only: [], () => tasks.map_index(3, i => {
      send(request("R-407C", id: "{i}"), "gauge-{i}")
    }))

    for i, reply in replies { expect reply.starts_with(`{"status":"ok","id":` + "{i},") }
  })
}

// Sends a reading from any address, and gives the server time to answer. The simulated network has
// no route back to it, so look for the reply in `Udp.reply.calls`.
fn send_from(sender: Str) {
  fake_net.at(sender)
  :ok(socket) = Udp.connect("127.0.0.1", 8090) else panic("no socket")
  expect Udp.write(socket, bare_request) is :sent
  _ = tasks.sleep(1s)
}

fn is_answered(sender: Str) -> Bool {
  with_server(() => send_from(sender))
  not Udp.reply.calls.is_empty()
}

test is_answered {
  "127.0.0.1"           => true
  "192.168.4.2"         => true
  "::ffff:10.0.0.9"     => true
  "fe80::1"             => true
  "100.64.0.1"          => true
  "fd00::1"             => true
  "2001:2::1"           => true
  "2001:1::"            => true
  "2001:db8::1"         => true
  "2001:0:1::1"         => false
  "2001::"              => false
  "2001:0:ffff:ffff::1" => false
  "8.8.8.8"             => false
  "2606:4700::1111"     => false
  "0.0.0.0"             => false
  "::ffff:8.8.8.8"      => false
  "224.0.0.1"           => false
}

test "a reply that can't be sent is logged, and the next one still goes" {
  with_server(() => {
    since = checkpoint()
    Udp.reply.answer_next(each(:refused, :timed_out))
    expect send(bare_request) == ""
    expect since.was_logged("couldn't send a reply")
    expect send(bare_request) != ""
  })
}

test "the server outlasts a refused receive, and exits with 1 if its socket closes" {
  with_server(() => {
    since = checkpoint()
    Udp.receive.answer_next(:refused)
    for _ in 0..3 { send_from("127.0.0.1") }

    expect Udp.reply.calls.size == 3 and since.exit_codes() == []

    Udp.receive.answer_next(:closed)
    send_from("127.0.0.1")
    expect since.exit_codes() == [1]
  })
}

test "SIGTERM stops the server at once" {
  with_server(() => {
    since = checkpoint()
    send_sigterm()
    expect since.exit_codes() == [0] and checkpoint().at - since.at < 1000
  })
}

test "the server doesn't start without a chart" {
  scenarios.run(main, autostart: false, files: [("book/charts/sources.txt", "none yet")], () => {
    outcome = run_command("--listen 127.0.0.1:8090 --handbook book")
    expect outcome.exit_code == 2 and outcome.stderr.contains("has no .csv file")
  })
}

test "a fault is asserted only once gauge error can't explain it" {
  starved = `"suction_psig":27.9,"suction_line_f":45,"liquid_psig":194.1,"ambient_f":72,`
  close_calls: List<Text> = ["low charge", "clogged drier", underfeeding.name]
  next = step("measure", "drier_outlet_f", close_calls[1..])
  with_server(() => {
    expect send(request("R-407C", starved + `"liquid_line_f":89`)).contains(
      `"faults":[{"name":"low charge","advice":"Find the leak before adding refrigerant."}],"undecided":[]`
    )
    expect send(request("R-407C", starved + `"liquid_line_f":86`))
      .ends_with(ending(faults: [abnormal("high superheat")], undecided: close_calls, next: next))
  })
}

test "each of the handbook's faults can reach the gauge" {
  // These are the superheat, subcooling, condenser split, evaporator split and drier drop.
  (fault, margins) = each(
    ("low charge", [30, 1, 22, 12, 0]),
    ("overcharge or air in the system", [12, 25, 40, 12, 0]),
    ("dirty condenser", [12, 10, 40, 12, 0]),
    ("clogged drier", [30, 10, 22, 12, 8]),
    ("expansion valve underfeeding", [30, 10, 22, 12, 0]),
    ("expansion valve overfeeding", [2, 10, 22, 12, 0]),
    ("low evaporator airflow", [2, 10, 22, 30, 0]),
  )
  [superheat, subcooling, condenser, evaporator, drier] = margins

  // At these pressures, it boils at 30 degrees and condenses at 100.
  fields = `"suction_psig":49.6,"liquid_psig":225.5`
    + ",\"suction_line_f\":{30 + superheat},\"liquid_line_f\":{100 - subcooling}"
    + ",\"ambient_f\":{100 - condenser},\"box_f\":{30 + evaporator}"
    + ",\"drier_outlet_f\":{100 - subcooling - drier}"
  with_server(() => {
    reply = json.parse(send(request("R-407C", fields)))
    expect reply.at("faults").items().map(found => found.at("name").text()) == [fault]
    expect reply.at("undecided").json() == "[]"
  })
}

test "a reply ends with the next measurement, unless there's nothing left to decide" {
  healthy = `"suction_psig":49.6,"suction_line_f":42,"liquid_psig":225.5,"liquid_line_f":90`
  with_server(() => {
    expect send(request("R-407C", healthy)).ends_with(
      `"next":{"action":"measure","measurement":"ambient_f","bears_on":["dirty condenser"]}}`
    )
    expect send(request("R-407C", healthy + `,"ambient_f":78`))
      .ends_with(ending(next: step("measure", "box_f")))
    expect send(request("R-407C", healthy + `,"ambient_f":78,"box_f":42,"drier_outlet_f":90`))
      .ends_with(ending())
  })
}

test "a negative margin is reported as it is, and the fault rules still apply" {
  with_server(() => {
    reply = send(request("R-407C", `"suction_psig":49.6,"suction_line_f":20,"box_f":42`))
    expect reply.contains(`"superheat_f":{"status":"known","value":-10.00,`)
    expect reply.contains(`"faults":[{"name":"expansion valve overfeeding",`)
  })
}

test "a hunting valve is unsteady, and has both of its faults at times" {
  with_server(() => {
    reply = send(cooler(samples(each_minute("suction_line_f", "27 35 50 51"))))
    expect reply.contains(`"stopped":0,"settling":0,"counted":4,`)
    expect reply.contains(known("superheat_f", "15.96", "-0.19", "28.61"))
    expect reply.ends_with(run_ending(unsteady: ["superheat_f"], at_times: [
      underfeeding.in_samples(2),
      overfeeding.in_samples(1),
    ]))
  })
}

test "a fault that every sample shows is asserted" {
  with_server(() => {
    reply = send(cooler(samples(each_minute("suction_line_f", "50 52 51"))))
    expect reply.contains(known("superheat_f", "26.21", "22.81", "29.61"))
    expect reply.contains(known("subcooling_f", "9.00", "6.86", "11.07"))
    expect reply.ends_with(run_ending(faults: [underfeeding]))
  })
}

test "a close call leaves a fault undecided only if no sample shows it" {
  with_server(() => {
    expect send(cooler(samples(each_minute("suction_line_f", "50 45"))))
      .ends_with(run_ending(at_times: [underfeeding.in_samples(1)]))
    expect send(cooler(samples(each_minute("suction_line_f", "35 45"))))
      .ends_with(
        run_ending(
          unsteady: ["superheat_f"],
          undecided: [underfeeding.name],
          next: step("refine", "suction_psig", [underfeeding.name]),
        )
      )
  })
}

test "a run asks for a measurement that's neither inside nor outside its list" {
  undecided: List<Text> = ["clogged drier", underfeeding.name]
  with_server(() => {
    expect send(cooler(samples(each_minute("suction_line_f", "50 52")) + `,"drier_outlet_f":null`))
      .ends_with(
        run_ending(
          faults: [abnormal("high superheat")],
          undecided: undecided,
          next: step("measure", "drier_outlet_f", undecided),
        )
      )
  })
}

test "a sample beyond the chart is rechecked, and the others still show their faults" {
  undecided: List<Text> = [overfeeding.name, "low evaporator airflow"]
  with_server(() => {
    reply = send(cooler(`"suction_line_f":50,` + samples(each_minute("suction_psig", "62 2"))))
    expect reply.contains(`"dew_point_f":{"status":"off_chart"}`)
    expect reply.contains(`"superheat_f":{"status":"off_chart"}`)
    expect reply.ends_with(
      run_ending(
        at_times: [underfeeding.in_samples(1)],
        undecided: undecided,
        next: step("recheck", "suction_psig", undecided),
      )
    )
  })
}

test "a healthy cooler has no faults" {
  with_server(() => { expect send(cooler()).ends_with(ending()) })
}

test "an abnormal number is named when no fault matches" {
  subcooled = `"liquid_line_f":77,"ambient_f":75,`
  with_server(() => {
    reply = send(cooler(subcooled + `"drier_outlet_f":77`))
    expect reply.contains(`"subcooling_f":{"status":"known","value":23.00,`)
    expect reply.ends_with(
      `"faults":[{"name":"high subcooling","advice":"Outside its normal range. No cause found."}],`
        + `"undecided":[]}`
    )
    expect send(cooler(subcooled + `"drier_outlet_f":67`))
      .ends_with(ending(faults: [abnormal("high subcooling"), abnormal("high drier drop")]))
    expect send(cooler(`"ambient_f":90`))
      .ends_with(ending(faults: [abnormal("low condenser split")]))
    expect send(cooler(`"box_f":55`)).ends_with(ending(faults: [abnormal("high evaporator split")]))
  })
}

test "no abnormal number is named once a cause is found, even if that's only at times" {
  with_server(() => {
    expect send(cooler(`"box_f":55,"suction_line_f":50`)).ends_with(ending(faults: [underfeeding]))
    expect send(cooler(`"box_f":55,` + samples(each_minute("suction_line_f", "35 50"))))
      .ends_with(run_ending(unsteady: ["superheat_f"], at_times: [underfeeding.in_samples(1)]))
  })
}

test "an abnormal number is named while the handbook's faults are undecided" {
  undecided = copy every_fault()[..5]
  with_server(() => {
    expect send(request("R-404A", measured("62 50"))).ends_with(
      ending(
        faults: [abnormal("high superheat")],
        undecided: undecided,
        next: step("measure", "liquid_psig", undecided),
      )
    )
  })
}

test "a run's abnormal number is in faults or at_times, as any fault is" {
  with_server(() => {
    expect send(cooler(samples(each_minute("drier_outlet_f", "81 80"))))
      .ends_with(run_ending(faults: [abnormal("high drier drop")]))
    expect send(cooler(samples(each_minute("drier_outlet_f", "90.5 81 80"))))
      .ends_with(run_ending(unsteady: ["drier_drop_f"], at_times: [
        abnormal("high drier drop").in_samples(2),
      ]))
    expect send(cooler(`"box_f":55,` + samples(each_minute("drier_outlet_f", "81 100 80"))))
      .ends_with(
        run_ending(
          unsteady: ["drier_drop_f"],
          faults: [abnormal("high evaporator split")],
          at_times: [
            abnormal("low drier drop").in_samples(1),
            abnormal("high drier drop").in_samples(2),
          ],
        )
      )
  })
}

test "a number is abnormal only beyond gauge error, and a close call isn't undecided" {
  // The drier drop is good to 2, and is normal from -3 to 3.
  with_server(() => {
    expect send(cooler(`"drier_outlet_f":` + each("86", "96")))
      .ends_with(ending(next: step("refine", "liquid_line_f")))
    expect send(cooler(`"drier_outlet_f":85.99`))
      .ends_with(ending(faults: [abnormal("high drier drop")]))
    expect send(cooler(`"drier_outlet_f":96.01`))
      .ends_with(ending(faults: [abnormal("low drier drop")]))
  })
}

test "a sample beyond the chart adds no abnormal number, and the others still do" {
  undecided: List<Text> = [underfeeding.name, overfeeding.name, "low evaporator airflow"]
  with_server(() => {
    expect send(cooler(`"box_f":55,"suction_psig":2`)).contains(`"faults":[],`)
    expect send(cooler(`"box_f":55,` + samples(each_minute("suction_psig", "62 2")))).ends_with(
      run_ending(
        at_times: [abnormal("high evaporator split").in_samples(1)],
        undecided: undecided,
        next: step("recheck", "suction_psig", undecided),
      )
    )
  })
}

// Returns rules that have no faults, and one normal range for every quantity.
fn rules_without_faults(range: Str) -> Text {
  normal = Quantity.all.map(quantity => "{json.quote(quantity.name)}:{range}").join(",")
  `{"faults":[],"normal":{` + normal + "}}"
}

test "abnormal numbers follow the handbook's normal ranges, in the order of the quantities" {
  (range, side) = each((`{"min":40,"max":50}`, "low"), (`{"min":-50,"max":-40}`, "high"))
  names = ["superheat", "subcooling", "condenser split", "evaporator split", "drier drop"].map(
    quantity => "{side} {quantity}"
  )
  with_handbook_file("rules.json", rules_without_faults(range), () => {
    expect send(cooler()).ends_with(ending(faults: names.map(name => abnormal(name))))
  })
}

test "a stopped, settling or impossible reading has no abnormal number" {
  fields = each(
    `"liquid_psig":62`,
    samples([(300, measured("81 40 81 78")), (599, measured("62 50 236.8 91"))]),
    `"liquid_line_f":120`,
    samples(each_minute("liquid_line_f", "91 120")),
  )
  with_handbook_file("rules.json", rules_without_faults(`{"min":40,"max":50}`), () => {
    reply = send(cooler(fields))
    expect reply.contains(`"faults":[],`) and not reply.contains("advice")
  })
}

test "an abnormal number gives way to an undecided fault of the same name" {
  // That fault also needs a high condenser split, which is ruled out by 75 and shown by 60.
  contents = rules_json.utf8_lossy().replace("overcharge or air in the system", "high subcooling")
  subcooled = `"liquid_line_f":77,"drier_outlet_f":67,`
  advice = "Check the standing pressure, and weigh the charge."
  with_handbook_file("rules.json", contents, () => {
    expect send(cooler(subcooled + `"ambient_f":null`))
      .ends_with(
        ending(
          faults: [abnormal("high drier drop")],
          undecided: ["high subcooling"],
          next: step("measure", "ambient_f", ["high subcooling"]),
        )
      )
    expect send(
      cooler(
        `"ambient_f":null,"drier_outlet_f":77,`
          + samples(each_minute("liquid_line_f", "77 77.5 86"))
      )
    )
      .ends_with(
        run_ending(
          at_times: [abnormal("high drier drop").in_samples(1)],
          undecided: ["high subcooling", "dirty condenser"],
          next: step("measure", "ambient_f", ["high subcooling", "dirty condenser"]),
        )
      )
    expect send(cooler(subcooled + `"ambient_f":75`))
      .ends_with(ending(faults: [abnormal("high subcooling"), abnormal("high drier drop")]))
    expect send(cooler(subcooled + `"ambient_f":60`))
      .ends_with(ending(faults: [Entry { name: "high subcooling", advice }]))
  })
}

test "a reply with no fault asks for the first missing measurement" {
  (fields, missing) = each(
    (`"liquid_line_f":null`, "liquid_line_f"),
    (`"box_f":null`, "box_f"),
    (`"liquid_line_f":83`, "drier_outlet_f"),
  )
  with_server(() => {
    expect send(cooler(fields + `,"drier_outlet_f":null`))
      .ends_with(ending(next: step("measure", missing)))
    expect send(
      cooler(fields + `,"drier_outlet_f":null,` + samples(each_minute("ambient_f", "78 79")))
    ).ends_with(run_ending(next: step("measure", missing)))
  })
}

test "a reply with a fault asks for no measurement that bears on nothing" {
  with_server(() => {
    expect send(cooler(`"drier_outlet_f":null,"liquid_line_f":77`))
      .ends_with(ending(faults: [abnormal("high subcooling")]))
    expect send(cooler(`"drier_outlet_f":null,` + samples(each_minute("liquid_line_f", "91 77"))))
      .ends_with(run_ending(unsteady: ["subcooling_f"], at_times: [
        abnormal("high subcooling").in_samples(1),
      ]))
  })
}

fn cooler_with_liquid_at(degrees: Str) -> Text {
  cooler(field("liquid_line_f", degrees) + "," + field("drier_outlet_f", degrees))
}

test "a reply with no fault asks to refine a value that's outside its normal range" {
  with_server(() => {
    close_call = send(cooler_with_liquid_at("83"))
    expect close_call.contains(known("subcooling_f", "17.00", "14.86", "19.07"))
    expect close_call.ends_with(ending(next: step("refine", "liquid_psig")))
    expect send(cooler_with_liquid_at("84.99"))
      .ends_with(ending(next: step("refine", "liquid_psig")))

    at_limit = send(cooler_with_liquid_at("85"))
    expect at_limit.contains(known("subcooling_f", "15.00", "12.86", "17.07"))
    expect at_limit.ends_with(ending())
  })
}

test "a run with normal means goes by the first sample that has an abnormal value" {
  taken = `"samples":[{"at_s":0,"liquid_line_f":91,"drier_outlet_f":90.5},`
    + `{"at_s":60,"liquid_line_f":91,"drier_outlet_f":87},`
    + `{"at_s":120,"liquid_line_f":83,"drier_outlet_f":83}]`
  with_server(() => {
    reply = send(cooler(taken))
    expect reply.contains(`"subcooling_f":{"status":"known","value":11.67,`)
    expect reply.contains(`"drier_drop_f":{"status":"known","value":1.50,`)
    expect reply.ends_with(run_ending(next: step("refine", "liquid_line_f")))
  })
}
