// Runs the built server on real sockets and a real disk: a logger that wraps three times, a kill,
// a resync, and then as many wells as the server allows, with holds, which are all dropped.
import exec
import net
import settings
import ./server { Server, burst_size, next_datagram, send_datagram }

const reading_count = 200_000
const no_room = "ERR too_many_wells there's no room for another well"

// The water rises a millimetre with each reading.
fn send_burst(logger: net.Socket, first: Int) {
  for count in first..first + burst_size {
    send_datagram(logger, "OW1 {count % 65_536} {count} {count}")
  }

  for _ in 0..burst_size {
    if not next_datagram(logger).starts_with("OK OW1 ") { panic("a reading wasn't acknowledged") }
  }
}

fn main() {
  port = settings.port("PORT") else panic("PORT isn't set")
  var server = Server.start(port)
  :ok(logger) = Udp.connect("127.0.0.1", port) else panic("no socket for the logger")
  server.command("REGISTER OW1 200000 0 0", ["OK"])
  for first in 0..reading_count by burst_size { send_burst(logger, first) }

  output = (Exec.stream(server.child, :output)?.next() else []).utf8_lossy()
  if output != "RECOVERED OW1 level=190000 time=190000\n" { panic("wrong announcement: {output}") }

  _ = exec.stop(server.child, :kill, 10s)
  server = Server.start(port)
  for first in 0..reading_count by 10_000 { send_burst(logger, first) }

  registration = "static=200000 shutoff=0 shutoff_at=0"
  server.command("STATUS", [
    "OK 1",
    "OW1 recovered readings=200000 level=199999 sequence=3391 time=199999"
      + " {registration} residual=1 percent=99.9 recovered_at=190000",
  ])

  send_datagram(logger, "OW1 0 200000 200000")
  if next_datagram(logger) != "OK OW1 0\n" { panic("the restarted logger wasn't acknowledged") }
  server.command("RESYNC OW1", ["OK"])
  status = "OW1 recovered readings=200001 level=200000 sequence=0 time=200000"
    + " {registration} residual=0 percent=100.0 recovered_at=190000"
  server.command("STATUS", ["OK 1", status])

  for number in 1..2_000 { server.command("REGISTER {number.zero_pad(32)} 1 0", ["OK"]) }
  server.command("REGISTER OW2 1 0", [no_room])
  server.command("STATUS", ["OK 2000"])
  for _ in 1..2_000 { _ = server.next_reply() }
  if server.next_reply() != status { panic("the list of wells is wrong") }

  ids = List.filled_by(1_999, at => (at + 1).zero_pad(32))
  for id in ids { server.command("HOLD {id} 604800", ["OK"]) }

  server.command("WAITING", ["OK 1999"])
  for id in ids {
    if server.next_reply() != "{id} no_readings" { panic("{id} isn't waiting in its place") }
  }

  for id in ids { server.command("DROP {id}", ["OK"]) }

  server.command("WAITING", ["OK 0"])
  server.command("DROP OW1", ["OK"])
  _ = exec.stop(server.child, :kill, 10s)
  server = Server.start(port)
  server.command("STATUS", ["OK 0"])
  server.command("WAITING", ["ERR no_wells every well has been dropped"])
  server.command("REGISTER OW2 1 0", [no_room])
  server.command("REGISTER OW1 1 0", [
    "ERR already_recovered its levels can't change once it has been announced {registration}",
  ])
  server.command("REGISTER OW1 200000 0 0", ["OK"])
  server.command("STATUS", ["OK 1", status])

  if exec.stop(server.child, :term, 10s) is not :exited(0) {
    panic("the server didn't stop cleanly")
  }
}
