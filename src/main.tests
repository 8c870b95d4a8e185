// These tests run the real main on a simulated network and clock.
import server/scenarios { checkpoint, send_sigterm, udp_connect_to, write_bytes }

with scenarios

fn with_server(scenario: fn()) {
  scenarios.run(main, settings: ["--listen", "127.0.0.1:8090"], scenario)
}

// Returns the reply, which is empty if none came.
fn send(datagram: [u8], gauge: Str = "gauge") -> Text {
  udp_connect_to(gauge, 8090)
  write_bytes(gauge, datagram, 1s).bytes().utf8_lossy().trim()
}

const bare_request = `{"id":7,"refrigerant":"R-407C","altitude_ft":5000}`

test "a reading is answered with its id and the air's pressure" {
  with_server(() => {
    expect send(bare_request).starts_with(`{"status":"ok","id":7,"atmosphere_psia":12.228`)
  })
}

test "a bad request is told which field is wrong" {
  (fields, culprit) = each(
    ("", "altitude_ft"),
    (`,"altitude_ft":36001`, "altitude_ft"),
    (`,"altitude_ft":0,"suction_kpa":300`, "suction_kpa"),
  )
  with_server(() => {
    reply = send(`{"id":7,"refrigerant":"R-407C"` + fields + "}")
    expect reply.starts_with(`{"status":"error","id":7,"code":"bad_request"`)
    expect reply.contains(culprit)
  })
}

test "only requests are answered, so the server never answers a reply" {
  with_server(() => {
    for noise in ["hello", "[1]", `{}`, `{"refrigerant":`] { expect send(noise) == "" }

    expect send([0, 1, 0xff]) == ""
    expect send(send(bare_request)) == ""
    expect send(send(`{"refrigerant":1}`)) == ""
    expect send(bare_request) != ""
  })
}

test "a datagram over the size limit is dropped" {
  with_server(() => {
    expect send(bare_request.pad_end(8193)) == ""
    expect send(bare_request.pad_end(8192)).starts_with(`{"status":"ok"`)
  })
}

test "gauges that send at once each get their own reply" {
  with_server(() => {
    replies = simulate(only: [], () => tasks.map_index(3, i => {
      send(bare_request.replace(":7,", ":{i},"), "gauge-{i}")
    }))

    for i, reply in replies { expect reply.starts_with(`{"status":"ok","id":` + "{i},") }
  })
}

fn is_answered(sender: Str) -> Bool { is_local(addr.parse(sender) else panic("that's an address")) }

test is_answered {
  "127.0.0.1"       => true
  "192.168.4.2"     => true
  "::ffff:10.0.0.9" => true
  "fe80::1"         => true
  "8.8.8.8"         => false
  "::ffff:8.8.8.8"  => false
  "224.0.0.1"       => false
}

test "SIGTERM stops the server at once" {
  with_server(() => {
    since = checkpoint()
    send_sigterm()
    expect since.exit_codes() == [0] and checkpoint().at - since.at < 1000
  })
}
