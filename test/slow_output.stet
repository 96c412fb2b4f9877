// Leaves the built server's standard output unread while every well recovers. It has to go on
// serving, and then announce each well once, in order.
import exec
import net
import settings
import streams
import tasks
import ./server { Server, burst_size, next_datagram, send_datagram }

const well_count = 2_000  // Their announcements don't fit in a pipe.

fn well_id(number: Int) -> Text { number.zero_pad(32) }

fn main() {
  port = settings.port("PORT") else panic("PORT isn't set")
  var server = Server.start(port)
  :ok(logger) = Udp.connect("127.0.0.1", port) else panic("no socket for the logger")
  for number in 0..well_count {
    server.command("REGISTER {well_id(number)} 12000 10000", ["OK"])
  }

  for first in 0..well_count by burst_size {
    for number in first..first + burst_size {
      send_datagram(logger, "{well_id(number)} 1 1800000000 11900")
    }

    for _ in 0..burst_size {
      if not next_datagram(logger).starts_with("OK ") { panic("a reading wasn't acknowledged") }
    }
  }

  output = Exec.stream(server.child, :output) else panic("there's no output")
  var lines = streams.LineReader.new(256)
  for number in 0..well_count {
    has_line = tasks.limit_waits(30s, () => output.next_line(edit lines)) catch _ { false }
    if not has_line { panic("only {number} of {well_count} wells were announced") }
    line = lines.line().utf8_lossy()
    if line != "RECOVERED {well_id(number)} level=11900 time=1800000000" {
      panic("announcement {number} is wrong: {line}")
    }
  }

  if exec.stop(server.child, :term, 10s) is not :exited(0) {
    panic("the server didn't stop cleanly")
  }
}
