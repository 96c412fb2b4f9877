// Handles one of the operator's connections, which sends a command on each line.
import net
import server/listener
import ./desk
import ./errors
import ./protocol

pub const options: listener.Options = listener.Options { idle_timeout: 24h, shutdown_timeout: 4s }

pub fn handle_connection(edit connection: listener.Connection) {
  loop {
    connection.mark_idle()  // A shutdown doesn't wait for a connection that is between requests.
    line = connection.read_line(protocol.max_message_size)
    request = protocol.parse_command(line) catch problem {
      connection.send(errors.line(:bad_command(problem)))

      // The client may be speaking another protocol, so its later lines mustn't run as commands.
      if problem is :unknown_command { return }
      continue
    }

    connection.send(protocol.reply_lines(desk.ask(request)))
  }
}

pub fn send_goodbye(socket: net.Conn, reason: listener.EndReason) {
  match reason {
    :full => _ = Net.write(socket, errors.line(:busy))
    :too_long => _ = Net.write(socket, errors.line(:too_long))
    :draining | :idle | :stopped(_) | :closed | :aborted => {}
  }
}
