// Files a month of readings at one a second, kills the built server and starts it again. A week's
// hold may at most double either time, and so may a backlog. README.md says how to run this.
import io
import /test/server { Server }

const month = 30 * 86_400
const week = 7 * 86_400
const lateness = 20_000

// The level wavers around five percent until the last week, so late readings keep cutting spans.
fn datagram(count: Int) -> Text {
  is_good = count >= month - week or count % 3 != (month - week - 1) % 3
  "OW1 {count % 65_536} {count} {if is_good { 11_900 } else { 11_899 }}"
}

type Arrival = in_order | some_late | backlog

// In a backlog, every second reading is resent at the end. The month's last is always the latest.
fn Arrival.place_of(self, count: Int) -> Int {
  match self {
    :some_late if count % 100 == 50 => min(count + lateness, month - 1)
    :backlog if count % 2 == 1 => month + count
    else => count
  }
}

data Times { filing: Duration, restart: Duration }

fn time_month(arrival: Arrival, hold: Int, recovered_at: Int) -> Times {
  var server = Server.start()
  server.command("REGISTER OW1 12000 10000", ["OK"])
  server.command("HOLD OW1 {hold}", ["OK"])
  var counts = List.filled_by(month + 1, count => count)
  counts.sort_by_int(count => arrival.place_of(count))
  datagrams = counts.map(datagram)
  began = Clock.monotonic()
  server.send_readings(datagrams)
  filing = Clock.monotonic() - began

  server.kill()
  killed = Clock.monotonic()
  server = Server.start()
  server.command("STATUS", [
    "OK 1",
    "OW1 recovered readings={month + 1} level=11900 sequence={month % 65_536} time={month}"
      + " static=12000 shutoff=10000 residual=100 percent=95.0 recovered_at={recovered_at}"
      + if hold > 0 { " hold={hold}" } else { "" },
  ])

  restart = Clock.monotonic() - killed
  server.stop()
  io.rename("data", "data-{arrival.name}-{hold}")
  Console.print("{arrival.name}, hold={hold}: filing took {filing}, and the restart {restart}")
  Times { filing, restart }
}

fn check_at_most_doubled(cause: Str, without: Times, times: Times) {
  if times.filing > without.filing * 2 or times.restart > without.restart * 2 {
    panic("{cause} is too slow")
  }
}

fn main() {
  check_at_most_doubled(
    "a backlog",
    time_month(:in_order, 0, recovered_at: 0),
    time_month(:backlog, 0, recovered_at: 0),
  )

  // The low reading that begins the last week is still to be resent, so the span starts sooner.
  check_at_most_doubled(
    "a backlog with a hold",
    time_month(:in_order, week, recovered_at: month),
    time_month(:backlog, week, recovered_at: month - 2),
  )

  check_at_most_doubled(
    "a hold",
    time_month(:some_late, 0, recovered_at: 0),
    time_month(:some_late, week, recovered_at: month),
  )
}
