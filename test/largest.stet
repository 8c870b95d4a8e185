// Runs the built server on real sockets, with a huge chart and the longest reply that rules allow.
import exec
import io
import json
import net
import tasks

const rows = 100_000

fn write_handbook() {
  io.make_folders("book/charts")
  var chart = "temp_f,bubble_psig,dew_psig\n"
  for row in 0..rows {
    chart.add("{hundredths(row)},{hundredths(row + 500)},{hundredths(row)}\n")
  }

  io.save("book/charts/huge.csv", chart)

  io.save(
    "book/accuracy.json",
    `{"suction_gauge_psi":0,"liquid_gauge_psi":0,"atmosphere_psi":0,`
      + `"pipe_clamp_f":0,"air_probe_f":0,"chart_f":0}`,
  )

  normal = ["superheat", "subcooling", "condenser_split", "evaporator_split", "drier_drop"].map(
    quantity => json.quote("{quantity}_f") + `:{"min":0,"max":0}`
  )
  faults = List.filled_by(100, i => longest_fault(i))
  io.save(
    "book/rules.json",
    `{"normal":{` + normal.join(",") + `},"faults":[` + faults.join(",") + "]}",
  )
}

// A quote or a backslash takes two bytes in JSON. The name spells the number in binary with them.
fn longest_fault(number: Int) -> Text {
  name = number.to_radix(2, 60).replace("0", `"`).replace("1", "\\")
  advice = `"`.repeat(200)
  `{"when":{"superheat_f":"high"},"name":`
    + json.quote(name)
    + `,"advice":`
    + json.quote(advice)
    + "}"
}

fn hundredths(count: Int) -> Text { "{count / 100}.{(count % 100).zero_pad(2)}" }

fn ask(port: net.Port, request: Str) -> List<u8> {
  :ok(socket) = Udp.connect("127.0.0.1", port) else panic("no socket")
  if Udp.write(socket, request) is not :sent { panic("the request wasn't sent") }

  var bytes = List<u8>()
  :ok(_, _) =
    tasks.limit_waits(20s, () => Udp.receive(socket, edit bytes, 65_536)) else panic("no reply")
  bytes
}

fn check_row(port: net.Port, row: Int) {
  // The rest of the datagram is filled with digits, which all carry as they're rounded to 1000.
  start = `{"refrigerant":"huge","altitude_ft":0,"suction_psig":`
    + "{hundredths(row)},"
    + `"suction_line_f":999.`
  bytes = ask(port, start.pad_end(8191, '9') + "}")
  if not bytes.contains(`"dew_point_f":{"status":"known","value":` + "{hundredths(row)},") {
    panic("a listed point didn't come back")
  }

  if bytes.utf8_lossy().count(`"advice"`) != 100 { panic("a fault is missing") }
}

// Superheat is normal in the first sample and high in the other 59, so every fault is at_times.
fn check_longest_run(port: net.Port) {
  var request = `{"refrigerant":"huge","altitude_ft":0,"suction_psig":0,"liquid_psig":500,`
    + `"samples":[{"at_s":0,"suction_line_f":0}`
  for i in 1..60 {
    request.add(`,{"at_s":` + "{i}" + `,"suction_line_f":999.` + "9".repeat(100) + "}")
  }

  reply = ask(port, "{request}]".pad_end(8191) + "}").utf8_lossy()
  if reply.count(`"samples":59}`) != 100 { panic("a fault is missing from at_times") }
}

// Superheat isn't measured, so every fault is undecided, and the other four swing from low to high.
fn check_most_abnormal_run(port: net.Port) {
  high = `"liquid_line_f":490,"ambient_f":0,"box_f":9,"drier_outlet_f":0`
  low = `"liquid_line_f":500,"ambient_f":504,"box_f":-9,"drier_outlet_f":999`
  samples = List.filled_by(60, i => `{"at_s":` + "{i},{if i % 2 == 0 { high } else { low }}}")
  request = `{"refrigerant":"huge","altitude_ft":0,"suction_psig":0,"liquid_psig":500,"samples":[`
    + samples.join(",")

  reply = ask(port, "{request}]".pad_end(8191) + "}")
  if reply.utf8_lossy().count(`No cause found.","samples":30}`) != 8 {
    panic("an abnormal number is missing")
  }

  if json.parse(reply).at("undecided").items().count() != 100 {
    panic("a fault is missing from undecided")
  }
}

// Every fault is ruled out in all 60 samples, and only the last measurement is missing.
fn check_nearly_clear_run(port: net.Port) {
  normal = `"suction_line_f":0,"liquid_line_f":495,"ambient_f":495,"box_f":0`
  samples = List.filled_by(60, i => `{"at_s":` + "{i},{normal}}")
  request = `{"refrigerant":"huge","altitude_ft":0,"suction_psig":0,"liquid_psig":500,"samples":[`
    + samples.join(",")

  reply = ask(port, "{request}]".pad_end(8191) + "}")
  if not reply.contains(`{"action":"measure","measurement":"drier_outlet_f","bears_on":[]}`) {
    panic("the missing measurement wasn't asked for")
  }
}

fn port_in(greeting: [u8]) -> net.Port? {
  digits = try greeting.trim().strip_prefix("listening on 127.0.0.1:")
  net.Port.of(try digits.to_int())
}

fn main() {
  write_handbook()
  program = Env.get("PROGRAM") else panic("PROGRAM isn't set")
  command = exec.any_program(program, ["--listen", "127.0.0.1:0", "--handbook", "book"])
  :started(server) = exec.start(command, exec.Start { output: :pipe, error: :inherit })
    else panic("the server didn't start")
  greeting = Exec.stream(server, :output)?.next() else panic("the server didn't start")
  port = port_in(greeting) else panic("the server didn't name its port")

  // These run from the first row to the last.
  _ = tasks.map_index(370, max_tasks: 8, i => check_row(port, i * (rows - 1) / 369))
  check_longest_run(port)
  check_most_abnormal_run(port)
  check_nearly_clear_run(port)

  if exec.stop(server, :term, 10s) is not :exited(0) { panic("the server didn't stop cleanly") }
}
