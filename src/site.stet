// All the wells of one pumping test.
must not panic

import ./drawdown { Drawdown }
import ./reading { Reading }
import ./well { Filing, Hold, Obstacle, Rule, Status, Well, after_filing }

const max_wells = 2_000

// A new logger's readings stop sooner, so that strays can't leave the operator without room.
const max_wells_for_new_logger = 1_000

const readings_per_page = 1_000
const max_id_size = 32
const id_characters = ascii_set_where(c => c is 'a'..='z' | 'A'..='Z' | '0'..='9' | '-' | '_' | '.')

// A well goes by the id of the logger that's in it.
pub type WellId = Text where is_well_id(it)

pub fn is_well_id(text: Str) -> Bool {
  1 <= text.size <= max_id_size and text.bytes.all(byte => id_characters.has(byte))
}

// Why a request is refused. src/errors.stet has what the operator is told.
pub type Refusal =
  | unknown_well
  | no_wells
  | all_dropped
  | no_readings
  | too_many_wells
  | out_of_memory
  | already_recovered(registered: Drawdown)
  | hold_is_settled
  | unavailable

pub type Site { wells: Map<WellId, Well> = Map() }
  // Every well keeps its record, even if it's dropped, and none loses a reading or its recovery.
  claim every method {
    every id, was in old @wells {
      @wells.get(id) is some(now)
        and (every reading in was.filed { now.filed.has(reading) })
        and (if was.recovered_by is not none { now.recovered_by == was.recovered_by })
    }
  }

pub fn Site.new() -> Site {
  claim result.wells.size == 0

  Site {}
}

// Whether a well is on the test.
pub spec fn Site.has_well(self, id: WellId) -> Bool {
  @wells.get(id) is some(well) and not well.is_dropped
}

// Every command but REGISTER finds its well by this, so a dropped one is unknown to them.
fn Site.find(self, id: WellId) -> read Well? {
  well = try @wells.get(id)
  if well.is_dropped { none } else { well }
}

// A well that hasn't been heard of has an empty record.
pub spec fn Site.record(self, id: WellId) -> Well { @wells.get(id) else Well.new() }

pub spec fn Site.differs_only_at(self, id: WellId, was: Site) -> Bool {
  every other: WellId {
    other == id or identical(@wells.get(other), was.wells.get(other))
  }
}

// ## Commands
//
// Each has a `can_` function that states its rule for claims, a `check_` function that applies the
// rule and fails with the refusal, and the change itself. The clerk checks before it saves a
// command, and a restart checks before it replays one.

pub spec fn Site.can_register(self, id: WellId, drawdown: Drawdown) -> Bool {
  @record(id).recovered_by is none or @record(id).drawdown == drawdown
}

pub fn Site.check_register(self, id: WellId, drawdown: Drawdown) fails Refusal {
  claim succeeds == @can_register(id, drawdown)

  // The refusal gives the registration that the well would take.
  claim if fails {
    fails :already_recovered(registered) and @takes_registration(id, registered)
  }

  well = @wells.get(id) else return
  if not well.can_register(drawdown) and well.drawdown is some(registered) {
    fail :already_recovered(registered)
  }
}

pub fn Site.register(edit self, id: WellId, drawdown: Drawdown) {
  proved require @can_register(id, drawdown)

  claim @wells.get(id) is some(now) and now.is_after_register((old self).record(id), drawdown)
  claim @differs_only_at(id, old self)

  @wells.get_or_insert(id, Well.new()).register(drawdown)
}

pub spec fn Site.can_hold(self, id: WellId, hold: Hold) -> Bool {
  @has_well(id) and (@record(id).recovered_by is none or @record(id).hold == hold)
}

pub fn Site.check_hold(self, id: WellId, hold: Hold) fails Refusal {
  claim succeeds == @can_hold(id, hold)

  well = @find(id) else fail :unknown_well
  if not well.can_hold(hold) { fail :hold_is_settled }
}

pub fn Site.set_hold(edit self, id: WellId, hold: Hold) {
  proved require @can_hold(id, hold)

  claim @wells.get(id) is some(now) and now.is_after_set_hold((old self).record(id), hold)
  claim @differs_only_at(id, old self)

  @wells[id].set_hold(hold)
}

pub spec fn Site.can_resync(self, id: WellId) -> Bool {
  @has_well(id) and @record(id).filed.size > 0
}

pub fn Site.check_resync(self, id: WellId) fails Refusal {
  claim succeeds == @can_resync(id)

  well = @find(id) else fail :unknown_well
  if well.filed.size == 0 { fail :no_readings }
}

pub fn Site.resync(edit self, id: WellId) {
  proved require @can_resync(id)

  claim @wells.get(id) is some(now) and now.is_after_resync((old self).record(id))
  claim @differs_only_at(id, old self)

  @wells[id].resync()
}

pub spec fn Site.can_drop(self, id: WellId) -> Bool { @has_well(id) }

pub fn Site.check_drop(self, id: WellId) fails Refusal {
  claim succeeds == @can_drop(id)

  if @find(id) is none { fail :unknown_well }
}

pub fn Site.drop(edit self, id: WellId) {
  proved require @can_drop(id)

  claim @wells.get(id) is some(now) and now.is_after_drop((old self).record(id))
  claim @differs_only_at(id, old self)

  // It still counts toward the limits.
  claim @wells.size == old @wells.size

  @wells[id].drop()
}

// ## Readings

pub fn Site.has_filed(self, id: WellId, reading: Reading) -> Bool {
  claim result == @record(id).filed.has(reading)

  @wells.get(id) is some(well) and well.filed.has(reading)
}

// Loggers report while the pump runs, so a well needn't be registered yet.
pub fn Site.file(edit self, id: WellId, reading: Reading, rule: Rule = :current) -> Filing {
  // The reading is judged by its own well's record, and changes no other.
  claim @wells.get(id) is some(now)
    and identical((now, result), after_filing((old self).record(id), reading, rule))
  claim @differs_only_at(id, old self)
  claim if (old self).has_filed(id, reading) { identical(self, old self) }

  @wells.get_or_insert(id, Well.new()).file(reading, rule)
}

// ## Room
//
// Only the clerk asks these, of a new request. A restart keeps whatever was saved.

// An announced well's registration can't change, and there's room for 2,000 wells.
pub spec fn Site.takes_registration(self, id: WellId, drawdown: Drawdown) -> Bool {
  well = @wells.get(id) else return @wells.size < 2_000
  well.recovered_by is none or well.drawdown == drawdown
}

pub fn Site.check_room_to_register(self, id: WellId) fails Refusal {
  claim succeeds == (@wells.has(id) or @wells.size < 2_000)

  if not @wells.has(id) and @wells.size >= max_wells { fail :too_many_wells }
}

pub spec fn Site.takes_logger(self, id: WellId) -> Bool { @wells.has(id) or @wells.size < 1_000 }

pub fn Site.check_room_for_logger(self, id: WellId) fails Refusal {
  claim succeeds == @takes_logger(id)

  if not @wells.has(id) and @wells.size >= max_wells_for_new_logger { fail :too_many_wells }
}

pub fn Site.bytes_for_hold(self, id: WellId, hold: Hold) -> Int {
  claim result == @record(id).bytes_for_hold(hold)

  if @wells.get(id) is some(well) { well.bytes_for_hold(hold) } else { 0 }
}

// ## Queries

pub fn Site.status(self, id: WellId) -> Status fails Refusal {
  claim if @has_well(id) { succeeds and result.shows(@record(id)) } else { fails }

  well = @find(id) else fail :unknown_well
  well.status()
}

// The next page of a well's readings after the first `skip`. They're in order of arrival, so a
// reading that comes between two pages doesn't shift them.
pub fn Site.readings(self, id: WellId, skip: Size) -> List<Reading> fails Refusal {
  spec filed = @record(id).filed.keys()

  claim fails == not @has_well(id)
  claim if succeeds {
    result == filed[min(skip, filed.size)..min(skip + 1_000, filed.size)]
  }

  well = @find(id) else fail :unknown_well
  var page = List<Reading>()
  for at in skip..min(skip + readings_per_page, well.filed.size) {
    page.push(well.filed.key_at(at))
  }

  page
}

// In order of id.
pub fn Site.statuses(self) -> List<(WellId, Status)> {
  // Each well that's on the test is listed once, beside its own status, and no other is.
  claim every at in 1..result.size { result[at - 1].0 < result[at].0 }
  claim every id, well in @wells {
    if not well.is_dropped {
      any listed in result { listed.0 == id }
    }
  }

  claim every listed in result {
    @wells.get(listed.0) is some(well) and not well.is_dropped and listed.1.shows(well)
  }

  ids = @wells.keys().filter(id => not @wells[id].is_dropped).sorted()
  prove every at in 1..ids.size { ids[at - 1] != ids[at] }
  ids.map(id => (id, @wells[id].status()))
}

// The wells that haven't recovered, in order of id. An empty list sends the crew home, so a site
// with no wells on the test doesn't get one.
pub fn Site.waiting(self) -> List<(WellId, Obstacle)> fails Refusal {
  claim fails == every _, well in @wells { well.is_dropped }

  // Each well that's on the test and hasn't recovered is listed once, beside what keeps it, and no
  // other is.
  claim if succeeds {
    every at in 1..result.size { result[at - 1].0 < result[at].0 }
  }

  claim if succeeds {
    every id, well in @wells {
      if well.recovered_by is none and not well.is_dropped {
        any listed in result { listed.0 == id }
      }
    }
  }

  claim if succeeds {
    every listed in result {
      @wells.get(listed.0) is some(well)
        and well.recovered_by is none
        and not well.is_dropped
        and listed.1.explains(well)
    }
  }

  if @wells.is_empty() { fail :no_wells }
  if @wells.all((_, well) => well.is_dropped) { fail :all_dropped }
  ids = @wells.keys()
    .filter(id => @wells[id].recovered_by is none and not @wells[id].is_dropped)
    .sorted()
  prove every at in 1..ids.size { ids[at - 1] != ids[at] }
  ids.map(id => (id, @wells[id].obstacle()))
}
