// Leaves the built server's standard output unread while every well recovers. It has to go on
// serving, and then announce each well once, in order.
import ./server { Server }

const well_count = 2_000  // Their announcements don't fit in a pipe.

fn main() {
  var server = Server.start()
  server.recover_before_reading(List.filled_by(well_count, number => number.zero_pad(32)))
  server.stop()
}
