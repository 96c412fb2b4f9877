// recovery-watch --loggers HOST:PORT --operator HOST:PORT --data FOLDER
//
// Follows the wells of a pumping test as they recover. README.md describes the protocol.
import cli
import logging
import net
import serving
import tasks
import server/listener
import server/mailbox
import server/wal
import ./desk { Clerk, Desk }
import ./journal
import ./loggers
import ./operator
import ./report
import ./site { Site }

// These keep other code from going around the claims in src/desk.stet and src/journal.stet.
claim never uses Clerk.answer except [Clerk.answer_batch]
claim never uses report.announce except [Clerk.announce_once_saved]
claim never uses wal.write except [journal.append]
claim never uses journal.append except [Clerk.answer]
claim never uses Site.file except [Clerk.answer, journal.replay]
claim never uses Site.register except [Clerk.answer, journal.replay]
claim never uses Site.resync except [Clerk.answer, journal.replay]
claim never uses Site.set_hold except [Clerk.answer, journal.replay]
claim never uses Site.drop except [Clerk.answer, journal.replay]

data Options is cli.Cli {
  loggers: net.Address,   // where loggers send their readings, over UDP
  operator: net.Address,  // where the operator connects, over TCP
  data: cli.File,         // the folder that holds this pumping test
}

// Runs until SIGTERM. Returns false if it couldn't listen, or if the loggers' socket failed.
fn serve(options: Options) -> Bool {
  socket = net.listen_udp(options.loggers.host, options.loggers.port)
  var has_failed = false
  has_listened = tasks.cancel_when_with(
    edit has_failed,
    () => serve_operator(options.operator),
    failed => {
      loggers.serve(socket)
      failed = not tasks.is_canceled()
    },
  )

  if has_failed { logging.error("the loggers' socket failed") }
  has_listened and not has_failed
}

fn serve_operator(address: net.Address) -> Bool {
  listener.serve(
    address.host,
    address.port,
    operator.options,
    port => Console.line("listening on {address.line_with_port(port)}"),
    connection => operator.handle_connection(edit connection),
    operator.send_goodbye,
  )
}

// The listeners stop first, then the clerk, and the journal last.
fn serve_site(options: Options, edit clerk: Clerk) -> Bool {
  with Desk = mailbox.new() {
    has_served = tasks.cancel_when_with(edit clerk, () => serve(options), lent => lent.serve())
    has_served and not clerk.owes_announcement()
  }
}

// The exit code is 2 for a bad option, 3 if the data is in use, 4 if it's damaged, and 1 for any
// other failure, such as stopping with a well still to announce.
fn main() -> u8 {
  options = cli.read<Options>("recovery-watch")
  _serving = serving.begin()
  var site = Site.new()
  var writer = journal.open(options.data.path(), edit site)
  report.log_restored(site)
  var clerk = Clerk.new(site)
  with wal.Wal = edit writer {
    if tasks.cancel_when(() => serve_site(options, edit clerk), journal.run_writer) { 0 } else { 1 }
  }
}
