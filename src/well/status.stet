// What STATUS shows of a well.
part of well

pub data Status {
  drawdown: Drawdown?,
  latest: Reading?,
  recovered_by: Reading?,
  reading_count: Size,
  hold: Hold = 0,
  held: Int = 0,  // This is only worked out if there's a hold.
}

pub spec fn Status.shows(self, well: Well) -> Bool {
  @drawdown == well.drawdown
    and @latest == well.latest
    and @recovered_by == well.recovered_by
    and @reading_count == well.filed.size
    and @hold == well.hold
    and (if well.hold > 0 { well.has_held_exactly(@held) })
}

pub fn Well.status(self) -> Status {
  claim result.shows(self)

  // The stage says that a well has recovered only if a reading on file bears that out.
  claim (result.stage() is :recovered) == (@recovered_by is not none)
  claim (result.stage() is :unregistered) == (@drawdown is none)

  Status {
    drawdown: @drawdown,
    latest: @latest,
    recovered_by: @recovered_by,
    reading_count: @filed.size,
    hold: @hold,
    held: @held(),
  }
}

pub type Stage = unregistered | recovering | recovered

pub fn Status.stage(self) -> Stage {
  if @drawdown is none { return :unregistered }
  if @recovered_by is none { :recovering } else { :recovered }
}
