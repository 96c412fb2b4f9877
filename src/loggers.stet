// Takes the loggers' datagrams, and acknowledges each reading once it's filed.
import logging
import net
import tasks
import ./desk
import ./protocol

// A flood of readings can put only this many requests ahead of the operator's.
const max_readings_in_hand = 1_024

data Datagram { sender: net.Peer, bytes: List<u8> }

// Gives each datagram a task of its own, until this task is canceled or the socket fails.
pub fn serve(socket: net.Socket) {
  tasks.workers<Datagram>(
    max_tasks: max_readings_in_hand,
    limits: tasks.request_limits,
    () => next_datagram(socket),
    datagram => handle_datagram(socket, datagram),
  )
}

fn next_datagram(socket: net.Socket) -> tasks.Next<Datagram> {
  var bytes = List<u8>()
  match Udp.receive(socket, edit bytes, protocol.max_message_size) {
    :ok(_, sender) => :ok(Datagram { sender, bytes })
    :refused | :timed_out => :not_yet
    :closed | :canceled | :malformed => :done
  }
}

// A sender's address can be forged, so only a reading gets a reply, and that's never the longer of
// the two.
fn handle_datagram(socket: net.Socket, datagram: Datagram) {
  // An acknowledgment is for the reading in this datagram, and only if the clerk accepted it.
  claim before Udp.reply(_, peer, text) {
    protocol.parse_reading(datagram.bytes) is some(parsed)
      and peer == datagram.sender
      and text == protocol.acknowledgment(parsed.0, parsed.1).bytes
      and any desk.ask(request) returned reply {
        request == :file(parsed.0, parsed.1) and reply is not :refused(_)
      }
  }

  (id, reading) = protocol.parse_reading(datagram.bytes)
    else return logging.warn("datagram isn't a reading", [
      ("text", "{datagram.bytes.utf8_lossy()}"),
    ])

  if desk.ask(:file(id, reading)) is :refused(refusal) {
    return logging.warn("reading not acknowledged", [("well", "{id}"), ("why", "{refusal.name}")])
  }

  // If this is lost the logger sends a copy, which is acknowledged too.
  _ = Udp.reply(socket, datagram.sender, protocol.acknowledgment(id, reading))
}
