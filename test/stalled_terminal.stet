// Gives the built server a terminal that nobody reads while every well recovers. Unlike a pipe, it
// stalls partway through a line. Once it's read, it has to show one whole line for each well.
import exec
import settings
import ./server { Server }

fn main() {
  port = settings.port("PORT") else panic("PORT isn't set")
  var server = Server.start(port, output: :terminal)
  server.recover_before_reading(port, List.filled_by(2_000, number => "W{number}"))
  _ = exec.stop(server.child, :kill, 10s)
}
