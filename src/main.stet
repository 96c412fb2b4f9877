// recovery-watch --operator HOST:PORT
//
// Follows the wells of a pumping test as they recover. README.md describes the protocol.
import cli
import net
import tasks
import server/listener
import server/mailbox
import ./desk { Clerk, Desk }
import ./operator

data Options is cli.Cli {
  operator: net.Address,  // where the operator connects, over TCP
}

// Runs until SIGTERM. Returns false if it couldn't listen.
fn serve(options: Options) -> Bool {
  listener.serve(
    options.operator.host,
    options.operator.port,
    operator.options,
    port => Console.line("listening on {options.operator.line_with_port(port)}"),
    connection => operator.handle_connection(edit connection),
    operator.send_goodbye,
  )
}

// The exit code is 2 for a bad option, and 1 for any other failure.
fn main() -> u8 {
  options = cli.read<Options>("recovery-watch")
  var clerk = Clerk.new()
  with Desk = mailbox.new() {
    was_told_to_stop =
      tasks.cancel_when_with(edit clerk, () => serve(options), lent => lent.serve())
    if was_told_to_stop { 0 } else { 1 }
  }
}
