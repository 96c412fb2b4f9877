// Resends a lost reading from before the water fell, once the counter has nearly come round to it
// again. However its logger has kept time, the built server has to file it as older.
import ./server { Server }

const start = 1_800_000_000
const drawn_down = "static=12000 shutoff=10000 residual=2000 percent=0.0"

// This logger is off for a day, and its last reading before that is lost.
fn check_paused_logger(edit server: Server) {
  counts = List.filled_by(65_801, count => count).filter(count => count != 899)
  server.send_readings(counts.map(count => {
    time = start + count + if count >= 900 { 86_400 } else { 0 }
    "OW1 {count % 65_536} {time} {if count >= 1_500 { 10_000 } else { 12_000 }}"
  }))

  for line in ["REGISTER OW1 12000 10000", "HOLD OW1 600"] { server.command(line, ["OK"]) }

  server.send_readings(["OW1 899 1800000899 12000"])
  server.command("STATUS OW1", [
    "OK 1",
    "OW1 recovering readings=65801 level=10000 sequence=264 time=1800152200 {drawn_down}"
      + " hold=600 held=0",
  ])

  server.command("WAITING", ["OK 1", "OW1 check_logger"])
  server.send_readings(["OW1 265 1800152201 10000"])
  server.command("WAITING", ["OK 1", "OW1 rising short=1900"])
}

// The readings from `first` to `last` are heard, and then the lost reading 0.
fn check_first_lost(
  edit server: Server,
  id: Str,
  first: Int,
  last: Int,
  lost_time: Int,
  seconds_at: fn(Int) -> Int,
) {
  heard = List.filled_by(
    last - first + 1,
    at => "{id} {first + at} {start + seconds_at(first + at)} 10000",
  )
  server.send_readings(heard)
  server.command("REGISTER {id} 12000 10000", ["OK"])
  server.send_readings(["{id} 0 {lost_time} 12000"])
  latest = "level=10000 sequence={last} time={start + seconds_at(last)}"
  server.command("STATUS {id}", [
    "OK 1",
    "{id} recovering readings={heard.size + 1} {latest} {drawn_down}",
  ])
}

fn main() {
  var server = Server.start()
  check_paused_logger(edit server)

  // A speeds up, B has its clock set forward, C takes 18 readings a second, and D is heard late.
  check_first_lost(edit server, "A", 1_300, 65_000, start, n => min(60 * n, 88_500 + n))
  check_first_lost(edit server, "B", 60, 65_000, 946_684_800, n => n)
  check_first_lost(edit server, "C", 1, 64_600, start, n => n / 18)
  check_first_lost(edit server, "D", 65_000, 65_000, start, n => n)

  server.stop()
}
