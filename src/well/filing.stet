// Filing a reading: whether it becomes the latest, shows a stall or declares recovery.
part of well

// Which rule on order a reading is filed by. Only an earlier build's journal needs the legacy one.
pub type Rule = current | legacy

fn Well.is_superseded_by(self, reading: Reading, rule: Rule) -> Bool {
  latest = @latest else return true
  match rule {
    :current => reading.is_newer_than(latest)
    :legacy => legacy.is_newer(reading, latest, @filed)
  }
}

// What a new latest reading means for the crew.
pub type Verdict =
  | nothing_new
  | too_early  // only the shut-off time keeps it from declaring recovery
  | recovered

fn Well.judge(self, reading: Reading) -> Verdict {
  claim if @drawdown is some(drawdown)
      and @recovered_by is none
      and not @is_dropped
      and @is_within_five_percent(reading) {
    (result is :recovered)
        == (is_good(reading, drawdown) and has_held(@filed, drawdown, reading.time, @hold))
      and (result is :too_early)
        == (not is_good(reading, drawdown)
          and has_held(@filed, Drawdown { ..drawdown, shutoff_time: none }, reading.time, @hold))
  } else {
    result is :nothing_new
  }

  drawdown = @drawdown else return :nothing_new
  if @is_dropped or @recovered_by is not none or not drawdown.is_recovered_at(reading.level) {
    return :nothing_new
  }

  if @hold > 0 {
    // One for each verdict: with the shut-off time, and as if there were none.
    proof timeline_shows_held(self, drawdown, reading.time, @hold)
    proof timeline_shows_held(
      self,
      Drawdown { ..drawdown, shutoff_time: none },
      reading.time,
      @hold,
    )
  }

  if drawdown.is_after_shutoff(reading.time) {
    if @timeline.is_high_for(@hold, drawdown.shutoff_time, reading.time) { return :recovered }
  } else if @timeline.is_high_for(@hold, none, reading.time) {
    return :too_early
  }

  :nothing_new
}

// How a reading stood to the ones before it.
pub type Filing =
  | duplicate
  | older(stall: StallSign?)
  | latest(previous: Reading?, verdict: Verdict)

pub fn Well.file(edit self, reading: Reading, rule: Rule = :current) -> Filing {
  spec is_copy = (old @filed).has(reading)
  spec is_latest = not is_copy and (old self).is_superseded_by(reading, rule)
  spec would_declare = is_latest
    and old @recovered_by is none
    and not old @is_dropped
    and (old self).is_within_five_percent(reading)
  spec is_too_early =
    (old @drawdown)?.shutoff_time is some(shutoff_time) and reading.time <= shutoff_time

  // The reading is filed last, and no other is added, moved or lost.
  claim every other: Reading {
    @filed.has(other) == (other == reading or (old @filed).has(other))
  }

  claim @filed.keys() == if is_copy { (old @filed).keys() } else { (old @filed).keys() + [reading] }
  claim @drawdown == old @drawdown and @hold == old @hold and @is_dropped == old @is_dropped

  // **Copies.** A copy changes nothing, however late it comes.
  claim (result is :duplicate) == is_copy
  claim if is_copy { identical(self, old self) }

  // **Order.** Only a newer reading becomes the latest, and it always does.
  claim (result is :latest(_, _)) == is_latest
  claim @latest == if is_latest { some(reading) } else { old @latest }
  claim if rule is :current and not is_copy {
    (result is :latest(_, _))
      == (if old @latest is some(latest) { reading.is_newer_than(latest) } else { true })
  }

  // **Stalls.** An older reading shows one if it's timed after the latest or numbered ahead of it,
  // and a new latest reading ends it. The log warns of just the readings that show one.
  claim if result is :latest(_, _) { not @may_be_stalled }
  claim if result is :older(stall) {
    @latest is some(latest)
      and (stall == :timed_after) == (reading.time > latest.time)
      and (stall is not none)
        == (reading.time > latest.time
          or 1 <= (Int(reading.sequence) - latest.sequence).floor_mod(65_536) <= 32_768)
      and @may_be_stalled == (old @may_be_stalled or stall is not none)
  }

  // **Recovery.** It's declared by the first latest reading that's within five percent, is after
  // any shut-off time and leaves the well held for as long as its hold, and by no other. One that
  // comes while the well is dropped doesn't count.
  claim (result is :latest(_, :recovered))
    == (would_declare
      and not is_too_early
      and @drawdown is some(drawdown)
      and has_held(@filed, drawdown, reading.time, @hold))
  claim (result is :latest(_, :too_early))
    == (would_declare
      and is_too_early
      and @drawdown is some(drawdown)
      and has_held(@filed, Drawdown { ..drawdown, shutoff_time: none }, reading.time, @hold))
  claim @recovered_by
    == if result is :latest(_, :recovered) { some(reading) } else { old @recovered_by }

  if @filed.has(reading) { return :duplicate }
  is_newer = @is_superseded_by(reading, rule)
  @filed.add(reading)
  if @hold > 0 { @timeline.add(reading.time, is_high(reading, @drawdown)) }
  if not is_newer and @latest is some(latest) {
    stall = reading.stall_sign(latest)
    if stall is not none { @may_be_stalled = true }
    return :older(stall)
  }

  @may_be_stalled = false
  previous = replace(edit @latest, reading)
  verdict = @judge(reading)
  if verdict is :recovered { @recovered_by = reading }
  :latest(previous, verdict)
}

// What `Well.file` makes of a record, for claims.
pub fn after_filing(well: Well, reading: Reading, rule: Rule = :current) -> (Well, Filing) {
  var after = copy well
  filing = after.file(reading, rule)
  (after, filing)
}

// However many laps late a lost reading comes, and whatever its number, it doesn't become the
// latest or declare recovery if it's timed before the latest.
pub proof fn lost_reading_stays_in_the_past(well: Well, lost: Reading) {
  require well.latest is some(latest) and lost.time < latest.time

  claim after_filing(well, lost).0.latest == well.latest
  claim after_filing(well, lost).0.recovered_by == well.recovered_by
}
