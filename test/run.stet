// Runs the built server on real sockets and a real disk: a logger that wraps three times, a kill,
// a resync, and then as many wells as the server allows, with holds, which are all dropped.
import ./server { Server }

const reading_count = 200_000
const no_room = "ERR too_many_wells there's no room for another well"

// The water rises a millimetre with each reading.
fn readings(first: Int, count: Size) -> List<Text> {
  List.filled_by(count, at => "OW1 {(first + at) % 65_536} {first + at} {first + at}")
}

fn main() {
  var server = Server.start()
  server.command("REGISTER OW1 200000 0 0", ["OK"])
  server.send_readings(readings(0, reading_count))

  output = (Exec.stream(server.child, :output)?.next() else []).utf8_lossy()
  if output != "RECOVERED OW1 level=190000 time=190000\n" { panic("wrong announcement: {output}") }

  server.kill()
  server = Server.start()
  for first in 0..reading_count by 10_000 { server.send_readings(readings(first, 100)) }

  registration = "static=200000 shutoff=0 shutoff_at=0"
  server.command("STATUS", [
    "OK 1",
    "OW1 recovered readings=200000 level=199999 sequence=3391 time=199999"
      + " {registration} residual=1 percent=99.9 recovered_at=190000",
  ])

  server.send_readings(["OW1 0 200000 200000"])
  server.command("RESYNC OW1", ["OK"])
  status = "OW1 recovered readings=200001 level=200000 sequence=0 time=200000"
    + " {registration} residual=0 percent=100.0 recovered_at=190000"
  server.command("STATUS", ["OK 1", status])

  for number in 1..2_000 { server.command("REGISTER {number.zero_pad(32)} 1 0", ["OK"]) }
  server.command("REGISTER OW2 1 0", [no_room])
  server.command("STATUS", ["OK 2000"])
  for _ in 1..2_000 { _ = server.next_reply() }
  if server.next_reply() != status { panic("the list of wells is wrong") }

  ids = List.filled_by(1_999, at => (at + 1).zero_pad(32))
  for id in ids { server.command("HOLD {id} 604800", ["OK"]) }

  server.command("WAITING", ["OK 1999"])
  for id in ids {
    if server.next_reply() != "{id} no_readings" { panic("{id} isn't waiting in its place") }
  }

  for id in ids { server.command("DROP {id}", ["OK"]) }

  server.command("WAITING", ["OK 0"])
  server.command("DROP OW1", ["OK"])
  server.kill()
  server = Server.start()
  server.command("STATUS", ["OK 0"])
  server.command("WAITING", ["ERR no_wells every well has been dropped"])
  server.command("REGISTER OW2 1 0", [no_room])
  server.command("REGISTER OW1 1 0", [
    "ERR already_recovered its levels can't change once it has been announced {registration}",
  ])
  server.command("REGISTER OW1 200000 0 0", ["OK"])
  server.command("STATUS", ["OK 1", status])

  server.stop()
}
