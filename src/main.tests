// A scene runs the real main on a simulated network and clock. This file starts the server for them
// all, and has those about its socket and its exit. The others are in src/scenes, by subject.
import fake_net
import json
import server/scenarios {
  checkpoint, run_command, send_sigterm, start, udp_connect_to, write_bytes, write_file,
}
import ./fixtures { rules_json }
import ./scenes/helpers/requests { bare_request, request }
import ./scenes/helpers/sample_files { accuracy, blend_chart, near_azeotrope_chart, pure_chart }

with scenarios

pub fn with_server(autostart: Bool = true, scenario: fn()) {
  scenarios.run(
    main,
    autostart,
    settings: ["--listen", "127.0.0.1:8090", "--handbook", "book"],
    files: [
      ("book/rules.json", rules_json),
      ("book/accuracy.json", accuracy),
      ("book/charts/R-134a.csv", pure_chart),
      ("book/charts/R-404A.csv", near_azeotrope_chart),
      ("book/charts/R-407C.csv", blend_chart),
      ("book/charts/._R-407C.csv", "not a chart"),
      ("book/charts/sources.txt", "not a chart"),
    ],
    scenario,
  )
}

// Runs a scene on a server whose handbook has this file in place of the sample's.
pub fn with_handbook_file(file: Str, contents: Str, scenario: fn()) {
  with_server(autostart: false, () => {
    write_file("book/{file}", contents)
    expect_to_start()
    scenario()
  })
}

pub fn expect_to_start() {
  start(["--listen", "127.0.0.1:8090", "--handbook", "book"])
  _ = tasks.sleep(10s)  // `start` doesn't wait for a UDP port to open.
  expect send(bare_request).starts_with(`{"status":"ok"`)
}

// Returns the reply, which is empty if none came.
pub fn send(datagram: [u8], gauge: Str = "gauge") -> Text {
  udp_connect_to(gauge, 8090)
  write_bytes(gauge, datagram, 1s).bytes().utf8_lossy().trim()
}

// Starts a server, and returns the status of its reply.
pub fn status_of(datagram: Str) -> Text {
  var status = ""
  with_server(() => status = json.parse(send(datagram)).at("status").text())
  status
}

test "a reply is one whole line" {
  with_server(() => {
    udp_connect_to("gauge", 8090)
    reply = write_bytes("gauge", each(bare_request, `{"refrigerant":1}`), 1s).bytes()
    expect reply.find('\n') == reply.size - 1
  })
}

test "only requests are answered, so the server never answers a reply" {
  with_server(() => {
    for noise in ["hello", "[1]", `{}`, `{"refrigerant":`] { expect send(noise) == "" }

    expect send([0, 1, 0xff]) == ""
    expect send(send(bare_request)) == ""
    expect send(send(`{"refrigerant":1}`)) == ""
    expect send(send(request("R-1"))) == ""
    expect send(bare_request) != ""
  })
}

test "every byte of a datagram is handled as it was sent" {
  with_server(() => {
    book = handbook.load("book")
    for byte in 0..=255 {
      // These put it in a name, between members, in a number and after a character's first byte.
      for (before, after) in [
        (`{"refrigerant":"R-407C`.bytes, `","altitude_ft":0}`),
        (`{"refrigerant":"R-407C",`.bytes, `"altitude_ft":0}`),
        (`{"refrigerant":"R-407C","altitude_ft":1`.bytes, "0}"),
        (`{"refrigerant":"é`.bytes[..17], `","altitude_ft":0}`),
      ] {
        datagram = concat([before, [u8(byte)], after])
        expect send(datagram) == (protocol.reply_to(book, datagram) else "").trim()
      }
    }
  })
}

test "a datagram over the size limit is dropped" {
  with_server(() => {
    expect send(bare_request.pad_end(8193)) == ""
    expect send(bare_request.pad_end(8192)).starts_with(`{"status":"ok"`)
  })
}

test "gauges that send at once each get their own reply" {
  with_server(() => {
    replies = simulate(only: [], () => tasks.map_index(3, i => {
      send(request("R-407C", id: "{i}"), "gauge-{i}")
    }))

    for i, reply in replies { expect reply.starts_with(`{"status":"ok","id":` + "{i},") }
  })
}

// Sends a reading from any address, and gives the server time to answer. The simulated network has
// no route back to it, so look for the reply in `Udp.reply.calls`.
fn send_from(sender: Str) {
  fake_net.at(sender)
  :ok(socket) = Udp.connect("127.0.0.1", 8090) else panic("no socket")
  expect Udp.write(socket, bare_request) is :sent
  _ = tasks.sleep(1s)
}

fn is_answered(sender: Str) -> Bool {
  with_server(() => send_from(sender))
  not Udp.reply.calls.is_empty()
}

test is_answered {
  "127.0.0.1"           => true
  "192.168.4.2"         => true
  "::ffff:10.0.0.9"     => true
  "fe80::1"             => true
  "100.64.0.1"          => true
  "fd00::1"             => true
  "2001:2::1"           => true
  "2001:1::"            => true
  "2001:db8::1"         => true
  "64:ff9b:1::808:808"  => true
  "2001:0:1::1"         => false
  "2001::"              => false
  "2001:0:ffff:ffff::1" => false
  "8.8.8.8"             => false
  "2606:4700::1111"     => false
  "0.0.0.0"             => false
  "::ffff:8.8.8.8"      => false
  "224.0.0.1"           => false
}

test "a reply that can't be sent is logged, and the next one still goes" {
  with_server(() => {
    since = checkpoint()
    Udp.reply.answer_next(each(:refused, :timed_out))
    expect send(bare_request) == ""
    expect since.was_logged("couldn't send a reply")
    expect send(bare_request) != ""
  })
}

test "the server outlasts a refused receive, and exits with 1 if its socket closes" {
  with_server(() => {
    since = checkpoint()
    Udp.receive.answer_next(:refused)
    for _ in 0..3 { send_from("127.0.0.1") }

    expect Udp.reply.calls.size == 3 and since.exit_codes() == []

    Udp.receive.answer_next(:closed)
    send_from("127.0.0.1")
    expect since.exit_codes() == [1]
  })
}

test "SIGTERM stops the server at once" {
  with_server(() => {
    since = checkpoint()
    send_sigterm()
    expect since.exit_codes() == [0] and checkpoint().at - since.at < 1000
  })
}

test "the server doesn't start without a chart" {
  scenarios.run(main, autostart: false, files: [("book/charts/sources.txt", "none yet")], () => {
    outcome = run_command("--listen 127.0.0.1:8090 --handbook book")
    expect outcome.exit_code == 2 and outcome.stderr.contains("has no .csv file")
  })
}
