// The text that goes in and out of the server, apart from the errors in src/errors.stet. README.md
// describes it.
import ./desk { Reply, Request }
import ./drawdown { Drawdown, Level }
import ./errors
import ./reading { Reading, Time }
import ./site { WellId }
import ./well { Hold, Obstacle, Status }

pub const max_message_size = 256

// ## Loggers

pub fn parse_reading(datagram: [u8]) -> (WellId, Reading)? {
  [id, sequence, time, level] = (try datagram.utf8()).words().list()[..] else return none
  reading = Reading {
    sequence: try u16.of(try sequence.to_int()),
    time: try parse_time(time),
    level: try parse_level(level),
  }

  (try WellId.of(id), reading)
}

pub fn acknowledgment(id: WellId, reading: Reading) -> Text { "OK {id} {reading.sequence}\n" }

// ## The operator

pub type BadCommand =
  | unknown_command
  | bad_id
  | bad_level
  | bad_time
  | bad_hold
  | bad_skip
  | no_drawdown

pub fn parse_command(line: [u8]) -> Request fails BadCommand {
  text = line.utf8() else fail :unknown_command
  match text.words().list() {
    ["REGISTER", id, static_level, shutoff_level] =>
      :register(parse_id(id), parse_drawdown(static_level, shutoff_level, none))
    ["REGISTER", id, static_level, shutoff_level, time] =>
      :register(parse_id(id), parse_drawdown(static_level, shutoff_level, time))
    ["HOLD", id, seconds] => :hold(parse_id(id), parse_hold(seconds) else fail :bad_hold)
    ["RESYNC", id] => :resync(parse_id(id))
    ["DROP", id] => :drop(parse_id(id))
    ["STATUS", id] => :status(parse_id(id))
    ["STATUS"] => :all_statuses
    ["WAITING"] => :waiting
    ["READINGS", id] => :readings(parse_id(id), 0)
    ["READINGS", id, skip] => :readings(parse_id(id), parse_skip(skip) else fail :bad_skip)
    else => fail :unknown_command
  }
}

fn parse_id(word: Str) -> WellId fails BadCommand { WellId.of(word) else fail :bad_id }

fn parse_skip(word: Str) -> Size? { Size.of(try word.to_int()) }

fn parse_hold(word: Str) -> Hold? { Hold.of(try word.to_int()) }

fn parse_level(word: Str) -> Level? { Level.of(try word.to_int()) }

fn parse_time(word: Str) -> Time? { Time.of(try word.to_int()) }

fn parse_drawdown(static_word: Str, shutoff_word: Str, time_word: Str?) -> Drawdown
    fails BadCommand {
  static_level = parse_level(static_word) else fail :bad_level
  shutoff_level = parse_level(shutoff_word) else fail :bad_level
  shutoff_time = if time_word is some(word) {
    some(parse_time(word) else fail :bad_time)
  } else {
    none
  }

  Drawdown.between(static_level, shutoff_level, shutoff_time) else fail :no_drawdown
}

pub fn reply_lines(reply: Reply) -> Text {
  match reply {
    :done => "OK\n"
    :statuses(wells) => listing(wells.map(((id, status)) => status_line(id, status)))
    :waiting(wells) => listing(wells.map(((id, obstacle)) => "{id} {reason(obstacle)}\n"))
    :readings(readings) => listing(readings.map(reading_line))
    :refused(refusal) => errors.line(:refused(refusal))
  }
}

fn listing(lines: [Text]) -> Text { "OK {lines.size}\n{lines.join("")}" }

fn reading_line(reading: Reading) -> Text { "{reading.sequence} {reading.time} {reading.level}\n" }

fn reason(obstacle: Obstacle) -> Text {
  match obstacle {
    :unregistered => "unregistered"
    :no_readings => "no_readings"
    :check_logger => "check_logger"
    :before_shutoff => "before_shutoff"
    :rising(short) => "rising short={short}"
    :holding(left) => "holding left={left}"
    :next_reading => "next_reading"
  }
}

pub fn registration(drawdown: Drawdown) -> Text {
  levels = "static={drawdown.static_level} shutoff={drawdown.shutoff_level}"
  if drawdown.shutoff_time is some(time) { "{levels} shutoff_at={time}" } else { levels }
}

fn status_line(id: WellId, status: Status) -> Text {
  var line = "{id} {status.stage().name} readings={status.reading_count}"
  if status.latest is some(latest) {
    line.add(" level={latest.level} sequence={latest.sequence} time={latest.time}")
  }

  if status.drawdown is some(drawdown) {
    line.add(" {registration(drawdown)}")
    if status.latest?.level is some(level) {
      line.add(" residual={drawdown.residual(level)} percent={drawdown.percent_recovered(level)}")
    }
  }

  if status.recovered_by is some(reading) { line.add(" recovered_at={reading.time}") }
  if status.hold > 0 {
    line.add(" hold={status.hold}")
    if status.stage() is :recovering { line.add(" held={status.held}") }
  }

  line + "\n"
}
