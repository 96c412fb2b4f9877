// Gives the built server a terminal that nobody reads while every well recovers. Unlike a pipe, it
// stalls partway through a line. Once it's read, it has to show one whole line for each well.
import ./server { Server }

fn main() {
  var server = Server.start(output: :terminal)
  server.recover_before_reading(List.filled_by(2_000, number => "W{number}"))
  server.kill()
}
