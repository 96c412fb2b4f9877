// Fills the built server's memory with readings. It has to refuse new ones, go on acknowledging
// copies and answering the operator, and start again with every reading that it acknowledged. It
// has to refuse a hold that there's no room for, too, and still let one that it has be changed,
// and a well be dropped and brought back.
import exec
import io
import ./server { Server, burst_size }

const most_readings = 1_000_000  // This many can't fit in 16 MB.

// Sends new readings and then a copy, and returns how many of the new ones were acknowledged. The
// server takes them in order, so the copy's acknowledgment comes last.
fn offer_readings(server: Server, first: Int) -> Int {
  for count in first..first + burst_size { server.send_datagram("OW1 {count % 65_536} {count} 5") }

  server.send_datagram("OW2 0 0 5")
  var acknowledged = 0
  loop {
    reply = server.next_datagram()
    if reply == "OK OW2 0\n" { return acknowledged }
    if not reply.starts_with("OK OW1 ") { panic("a copy wasn't acknowledged") }
    acknowledged += 1
  }
}

fn check_filed(edit server: Server, count: Int) {
  server.command("STATUS OW1", ["OK 1"])
  status = server.next_reply()
  if not status.contains(" readings={count} ") { panic("{count} were acknowledged, but: {status}") }
}

fn main() {
  limit = [exec.EnvVar { name: "STET_MEMORY", value: "16M" }]
  var server = Server.start(limit)
  server.send_readings(["OW2 0 0 5"])
  server.command("HOLD OW2 600", ["OK"])

  var filed = 0
  for first in 0..most_readings by burst_size {
    acknowledged = offer_readings(server, first)
    filed += acknowledged
    if acknowledged == 0 { break }
  }

  if not (100_000 <= filed < most_readings) { panic("{filed} readings were taken") }
  check_filed(edit server, filed)
  if not io.read("log").contains(`well="OW1" why="out_of_memory"`) {
    panic("the log doesn't say why")
  }

  server.command("HOLD OW1 600", ["ERR out_of_memory the server's memory is full"])
  for line in ["HOLD OW1 0", "HOLD OW2 60", "REGISTER OW2 5 0", "HOLD OW2 0"] {
    server.command(line, ["OK"])
  }

  for line in ["DROP OW1", "REGISTER OW1 5 0"] { server.command(line, ["OK"]) }

  server.kill()
  server = Server.start(limit)
  check_filed(edit server, filed)
  server.stop()
}
