// Files a month of readings at one a second, kills the built server and starts it again, first with
// no hold and then with a week's. The hold may at most double either time. README.md says how to
// run this.
import exec
import io
import net
import settings
import /test/server { Server, burst_size, next_datagram, send_datagram }

const month = 30 * 86_400
const week = 7 * 86_400
const lateness = 20_000

// The level wavers around five percent until the last week, so late readings keep cutting spans.
fn datagram(count: Int) -> Text {
  is_good = count >= month - week or count % 3 != (month - week - 1) % 3
  "OW1 {count % 65_536} {count} {if is_good { 11_900 } else { 11_899 }}"
}

// One reading in a hundred is late, and the last to come is the last of the month.
fn arrivals() -> List<Int> {
  var counts = List.filled_by(month + 1, count => count)
  counts.sort_by_int(count => if count % 100 == 50 {
    min(count + lateness, month - 1)
  } else {
    count
  })

  counts
}

// Returns how long the filing and the restart took.
fn time_month(port: net.Port, hold: Int, status_end: Str) -> (Duration, Duration) {
  var server = Server.start(port)
  :ok(logger) = Udp.connect("127.0.0.1", port) else panic("no socket for the logger")
  server.command("REGISTER OW1 12000 10000", ["OK"])
  server.command("HOLD OW1 {hold}", ["OK"])
  counts = arrivals()
  began = Clock.monotonic()
  for burst in counts.chunks(burst_size) {
    for count in burst { send_datagram(logger, datagram(count)) }

    for _ in burst {
      if not next_datagram(logger).starts_with("OK OW1 ") { panic("a reading wasn't acknowledged") }
    }
  }

  filing = Clock.monotonic() - began
  _ = exec.stop(server.child, :kill, 10s)
  killed = Clock.monotonic()
  server = Server.start(port)
  server.command("STATUS", ["OK 1"])
  restart = Clock.monotonic() - killed
  status = server.next_reply()
  if not status.ends_with(status_end) { panic("wrong status: {status}") }

  _ = exec.stop(server.child, :term, 10s)
  io.rename("data", "data-{hold}")
  Console.print("hold={hold}: filing took {filing}, and the restart {restart}")
  (filing, restart)
}

fn main() {
  port = settings.port("PORT") else panic("PORT isn't set")
  (filing, restart) = time_month(port, 0, " recovered_at=0")
  (held_filing, held_restart) = time_month(port, week, " recovered_at={month} hold={week}")
  if held_filing > filing * 2 or held_restart > restart * 2 { panic("a hold is too slow") }
}
