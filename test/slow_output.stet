// Leaves the built server's standard output unread while every well recovers. It has to go on
// serving, and then announce each well once, in order.
import exec
import settings
import ./server { Server }

const well_count = 2_000  // Their announcements don't fit in a pipe.

fn main() {
  port = settings.port("PORT") else panic("PORT isn't set")
  var server = Server.start(port)
  server.recover_before_reading(port, List.filled_by(well_count, number => number.zero_pad(32)))
  if exec.stop(server.child, :term, 10s) is not :exited(0) {
    panic("the server didn't stop cleanly")
  }
}
