// What the crew is told about each well, on standard output and in the log.
import logging
import tasks
import ./reading { Reading }
import ./site { Site, WellId }
import ./well { Filing }

const print_timeout = 100ms  // Requests wait this long for output that isn't being read.

fn announcement(id: WellId, reading: Reading) -> Text {
  "RECOVERED {id} level={reading.level} time={reading.time}\n"
}

// Prints what's left of a well's line after `bytes_printed`, and returns whether it's all out.
// `Console.print` won't do, since a server drops a line that its reader isn't ready for.
pub fn announce(id: WellId, reading: Reading, edit bytes_printed: Size) -> Bool {
  claim Stdout.write_unbuffered.calls.size == 1
  claim result == (Stdout.write_unbuffered returned :done)

  // It prints just what's left, and counts all that's taken of a line that isn't finished.
  claim before Stdout.write_unbuffered(data, _) {
    data == announcement(id, reading).bytes[old bytes_printed..]
  }

  claim every Stdout.write_unbuffered(_, _) returned outcome {
    bytes_printed == match outcome {
      :done => 0
      :torn(size) => old bytes_printed + size
      else => old bytes_printed
    }
  }

  line = announcement(id, reading)
  rest = line.bytes[bytes_printed..]
  outcome = tasks.uncanceled(print_timeout, () => Stdout.write_unbuffered(rest, more_ms: 0))
  if outcome is :torn(size) { bytes_printed += size }
  if outcome is not :done {
    log_reading(:warn, "announcement is waiting for standard output", id, reading)
    return false
  }

  bytes_printed = 0
  log_reading(:info, "recovery announced", id, reading)
  true
}

pub fn log_never_announced(id: WellId, reading: Reading) {
  log_reading(:error, "recovery was never announced", id, reading)
}

// A crash can come between saving a recovery and announcing it, so this says where each well stood.
pub fn log_restored(site: Site) {
  for (id, status) in site.statuses() {
    fields: List<(LogLine, LogLine)> = [("well", "{id}"), ("stage", "{status.stage().name}")]
    logging.log(:info, "well restored", fields, [("readings", status.reading_count)])
  }
}

pub fn log_filing(id: WellId, reading: Reading, filing: Filing) {
  match filing {
    :duplicate => log_reading(:info, "duplicate reading", id, reading)
    :older(some(:timed_after)) =>
      log_reading(:warn, "reading counts as older, but is timed after the latest", id, reading)
    :older(some(:numbered_after)) =>
      log_reading(:warn, "reading counts as older, but is numbered after the latest", id, reading)
    :older(none) => log_reading(:info, "late reading", id, reading)
    :latest(some(previous), _) if reading.sequence < previous.sequence =>
      log_reading(:info, "sequence wrapped", id, reading)
    :latest(_, _) => {}
  }

  // The time may be mistyped, or the logger's clock set back, which holds up the announcement.
  if filing is :latest(_, :too_early) {
    log_reading(
      :warn,
      "reading would declare recovery, but isn't timed after the shut-off",
      id,
      reading,
    )
  }
}

fn log_reading(level: logging.Level, message: LogLine, id: WellId, reading: Reading) {
  numbers: List<(LogLine, Int)> = [
    ("sequence", Int(reading.sequence)),
    ("taken", reading.time),
    ("mm", reading.level),
  ]
  logging.log(level, message, [("well", "{id}")], numbers)
}
