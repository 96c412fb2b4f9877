// A plain model of the server, written from the spec. It calls none of the server's code, and it
// knows each reading's true count, which never wraps.

pub type Name = east | west

// These lie on both sides of a wrap, and the ends are one short of half the range apart. Two are by
// a clock that was changed, so their order by time isn't their order by count.
pub table Turn | count: Int | time: Int {
  first        | 50_000     | 50_000
  clock_ahead  | 60_000     | 65_537
  before_wrap  | 65_535     | 65_535
  at_wrap      | 65_536     | 65_536
  after_wrap   | 65_537     | 65_537
  clock_back   | 70_000     | 65_535
  last         | 82_767     | 82_767
}

pub table Water | level: Int {
  at_shutoff    | 10_000
  nearly        | 11_899
  just_enough   | 11_900
  above_static  | 12_100
}

// There are readings before, at and after each shut-off time.
pub table Survey | static_level: Int | shutoff_level: Int | shutoff_time: Int? {
  right          | 12_000            | 10_000             | none
  mistyped       | 12_001            | 10_000             | none
  timed          | 12_000            | 10_000             | 65_535
  timed_later    | 12_000            | 10_000             | 65_536
}

// A span between two turns may be shorter than a hold, longer or just as long.
pub table Patience | seconds: Int {
  no_hold          | 0
  one_second       | 1
  two_seconds      | 2
  hours            | 17_231
}

pub type Step =
  | register(Name, Survey)
  | send(Name, Turn, Water)
  | resync(Name)
  | hold(Name, Patience)
  | drop(Name)
  | status(Name)
  | all_statuses
  | waiting
  | readings(Name, skips_first: Bool)

pub fn Step.message(self) -> Text {
  match self {
    :register(name, survey) => {
      line = "REGISTER {name.name} {survey.static_level} {survey.shutoff_level}"
      if survey.shutoff_time is some(time) { "{line} {time}" } else { line }
    }
    :send(name, turn, water) => "{name.name} {turn.count % 65_536} {turn.time} {water.level}"
    :resync(name) => "RESYNC {name.name}"
    :hold(name, patience) => "HOLD {name.name} {patience.seconds}"
    :drop(name) => "DROP {name.name}"
    :status(name) => "STATUS {name.name}"
    :all_statuses => "STATUS"
    :waiting => "WAITING"
    :readings(name, skips_first) => "READINGS {name.name}{if skips_first { " 1" } else { "" }}"
  }
}

data ModelWell {
  survey: Survey? = none,
  heard: List<(Turn, Water)> = [],
  latest_at: Size = 0,  // the latest reading's place in `heard`
  recovered_at: Int? = none,
  hold: Int = 0,
}

pub data Model {
  wells: Map<Name, ModelWell> = Map(),
  dropped: Map<Name, ModelWell> = Map(),  // A well is in one of these two, and never both.
  announcements: Text = "",
}

// Takes a step, and returns the reply that the server should give.
pub fn Model.reply_to(edit self, step: Step) -> Text {
  match step {
    :register(name, survey) => {
      var well = @dropped.get(name) else @wells.get(name) else ModelWell {}
      if well.recovered_at is not none and well.survey is some(settled) and settled != survey {
        return "ERR already_recovered its levels can't change once it has been announced"
          + " {settled.describe()}\n"
      }

      well.survey = survey
      @wells[name] = well
      _ = @dropped.swap_remove(name)
      "OK\n"
    }
    :send(name, turn, water) => {
      if edit @dropped.get(name) is some(well) {
        _ = well.file(turn, water)
      } else if @wells.get_or_insert(name, ModelWell {}).hear(turn, water) {
        @announcements.add("RECOVERED {name.name} level={water.level} time={turn.time}\n")
      }

      "OK {name.name} {turn.count % 65_536}\n"
    }
    :resync(name) => {
      edit well = @wells.get(name) else return unknown_well
      if well.heard.is_empty() { return "ERR no_readings that well has no readings yet\n" }
      well.latest_at = well.heard.size - 1
      "OK\n"
    }
    :hold(name, patience) => {
      edit well = @wells.get(name) else return unknown_well
      if well.recovered_at is not none and well.hold != patience.seconds {
        return "ERR already_recovered its hold can't change once it has been announced\n"
      }

      well.hold = patience.seconds
      "OK\n"
    }
    :drop(name) => {
      well = @wells.swap_remove(name) else return unknown_well
      @dropped[name] = well
      "OK\n"
    }
    :status(name) => {
      well = @wells.get(name) else return unknown_well
      listing(["{name.name} {well.describe()}"])
    }
    :all_statuses =>
      listing(Name.all.filter_map(name => "{name.name} {(try @wells.get(name)).describe()}"))
    :waiting => {
      if @wells.is_empty() {
        if not @dropped.is_empty() { return "ERR no_wells every well has been dropped\n" }
        return "ERR no_wells no well has been registered or heard from\n"
      }

      listing(Name.all.filter_map(name => "{name.name} {try (try @wells.get(name)).reason()}"))
    }
    :readings(name, skips_first) => {
      well = @wells.get(name) else return unknown_well
      shown = if skips_first and well.heard.size > 0 { well.heard[1..] } else { well.heard[..] }
      listing(shown.map(((turn, water)) => "{turn.count % 65_536} {turn.time} {water.level}"))
    }
  }
}

const unknown_well = "ERR unknown_well no such well\n"

fn listing(lines: [Text]) -> Text {
  var text = "OK {lines.size}\n"
  for line in lines { text.add("{line}\n") }

  text
}

// Returns whether the reading becomes the latest.
fn ModelWell.file(edit self, turn: Turn, water: Water) -> Bool {
  if @heard.has((turn, water)) { return false }
  is_held_back =
    @latest() is some((latest, _)) and (turn.count <= latest.count or turn.time < latest.time)
  if not is_held_back { @latest_at = @heard.size }
  @heard.push((turn, water))
  not is_held_back
}

// Returns whether the well is announced.
fn ModelWell.hear(edit self, turn: Turn, water: Water) -> Bool {
  is_latest = @file(turn, water)
  if not is_latest or not @is_good(turn, water) or @recovered_at is not none { return false }
  if @held() < @hold { return false }
  @recovered_at = turn.time
  true
}

fn Survey.is_close_enough(self, level: Int) -> Bool {
  F64(@static_level - level) / F64(@static_level - @shutoff_level) <= 0.05
}

fn ModelWell.is_good(self, turn: Turn, water: Water) -> Bool {
  survey = @survey else return false
  if survey.shutoff_time is some(time) and turn.time <= time { return false }
  survey.is_close_enough(water.level)
}

fn ModelWell.latest(self) -> (Turn, Water)? { @heard.get(@latest_at) }

fn ModelWell.held(self) -> Int {
  (end, _) = @latest() else return 0
  var longest = 0
  for (start, _) in @heard {
    span = @heard.filter(((turn, _)) => start.time <= turn.time <= end.time)
    if span.all(((turn, water)) => @is_good(turn, water)) {
      longest = max(longest, end.time - start.time)
    }
  }

  longest
}

fn ModelWell.reason(self) -> Text? {
  if @recovered_at is not none { return none }
  survey = @survey else return "unregistered"
  (turn, water) = @latest() else return "no_readings"
  if @heard[@latest_at..].any(((since, _)) => since.time > turn.time or since.count > turn.count) {
    return "check_logger"
  }

  if survey.shutoff_time is some(time) and turn.time <= time { return "before_shutoff" }
  var short = 0
  while not survey.is_close_enough(water.level + short) { short += 1 }

  if short > 0 { return "rising short={short}" }
  if @held() < @hold { "holding left={@hold - @held()}" } else { "next_reading" }
}

fn Survey.describe(self) -> Text {
  levels = "static={@static_level} shutoff={@shutoff_level}"
  if @shutoff_time is some(time) { "{levels} shutoff_at={time}" } else { levels }
}

fn ModelWell.describe(self) -> Text {
  stage = if @recovered_at is not none {
    "recovered"
  } else if @survey is not none {
    "recovering"
  } else {
    "unregistered"
  }

  var text = "{stage} readings={@heard.size}"
  latest = @latest()
  if latest is some((turn, water)) {
    text.add(" level={water.level} sequence={turn.count % 65_536} time={turn.time}")
  }

  if @survey is some(survey) {
    text.add(" {survey.describe()}")
    if latest is some((_, water)) {
      drawdown = survey.static_level - survey.shutoff_level
      residual = survey.static_level - water.level
      tenths = (drawdown - residual) * 1_000 / drawdown
      text.add(" residual={residual} percent={tenths / 10}.{tenths % 10}")
    }
  }

  if @recovered_at is some(time) { text.add(" recovered_at={time}") }
  if @hold > 0 { text.add(" hold={@hold}") }
  if @hold > 0 and stage == "recovering" { text.add(" held={@held()}") }
  text
}
