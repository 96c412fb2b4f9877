// recovery-watch --loggers HOST:PORT --operator HOST:PORT
//
// Follows the wells of a pumping test as they recover. README.md describes the protocol.
import cli
import logging
import net
import serving
import tasks
import server/listener
import server/mailbox
import ./desk { Clerk, Desk }
import ./loggers
import ./operator

data Options is cli.Cli {
  loggers: net.Address,   // where loggers send their readings, over UDP
  operator: net.Address,  // where the operator connects, over TCP
}

// Runs until SIGTERM. Returns false if it couldn't listen, or if the loggers' socket failed.
fn serve(options: Options) -> Bool {
  socket = net.listen_udp(options.loggers.host, options.loggers.port)
  var has_failed = false
  has_listened = tasks.cancel_when_with(
    edit has_failed,
    () => serve_operator(options.operator),
    failed => {
      loggers.serve(socket)
      failed = not tasks.is_canceled()
    },
  )

  if has_failed { logging.error("the loggers' socket failed") }
  has_listened and not has_failed
}

fn serve_operator(address: net.Address) -> Bool {
  listener.serve(
    address.host,
    address.port,
    operator.options,
    port => Console.line("listening on {address.line_with_port(port)}"),
    connection => operator.handle_connection(edit connection),
    operator.send_goodbye,
  )
}

// The exit code is 2 for a bad option, and 1 for any other failure.
fn main() -> u8 {
  options = cli.read<Options>("recovery-watch")
  _serving = serving.begin()
  var clerk = Clerk.new()
  with Desk = mailbox.new() {
    was_told_to_stop =
      tasks.cancel_when_with(edit clerk, () => serve(options), lent => lent.serve())
    if was_told_to_stop { 0 } else { 1 }
  }
}
