// All the wells of one pumping test.
import ./drawdown { Drawdown }
import ./reading { Reading }
import ./well { Filing, Status, Well }

const max_wells = 2_000

// A new logger's readings stop sooner, so that strays can't leave the operator without room.
const max_wells_for_new_logger = 1_000

const readings_per_page = 1_000
const max_id_size = 32
const id_characters = ascii_set_where(c => c is 'a'..='z' | 'A'..='Z' | '0'..='9' | '-' | '_' | '.')

// A well goes by the id of the logger that's in it.
pub type WellId = Text where is_well_id(it)

pub fn is_well_id(text: Str) -> Bool {
  1 <= text.size <= max_id_size and text.bytes.all(byte => id_characters.has(byte))
}

pub table Refusal   | message: Str {
  unknown_well      | "no such well"
  too_many_wells    | "there's no room for another well"
  out_of_memory     | "there's no room for another reading"
  already_recovered | "its levels can't change once it has been announced"
  unavailable       | "the server is stopping, or can't save its data"
}

pub type Site { wells: Map<WellId, Well> = Map() }

pub fn Site.new() -> Site { Site {} }

pub fn Site.check_registration(self, id: WellId, drawdown: Drawdown) fails Refusal {
  match @wells.get(id) {
    some(well) => if not well.can_register(drawdown) { fail :already_recovered }
    none => if @wells.size >= max_wells { fail :too_many_wells }
  }
}

// Call `check_registration` first.
pub fn Site.register(edit self, id: WellId, drawdown: Drawdown) {
  @wells.get_or_insert(id, Well.new()).register(drawdown)
}

pub fn Site.has_filed(self, id: WellId, reading: Reading) -> Bool {
  @wells.get(id) is some(well) and well.filed.has(reading)
}

pub fn Site.check_logger(self, id: WellId) fails Refusal {
  if not @wells.has(id) and @wells.size >= max_wells_for_new_logger { fail :too_many_wells }
}

// Loggers report while the pump runs, so a well needn't be registered yet.
pub fn Site.file(edit self, id: WellId, reading: Reading) -> Filing {
  @wells.get_or_insert(id, Well.new()).file(reading)
}

pub fn Site.status(self, id: WellId) -> Status fails Refusal {
  well = @wells.get(id) else fail :unknown_well
  well.status()
}

// The next page of a well's readings after the first `skip`. They're in order of arrival, so a
// reading that comes between two pages doesn't shift them.
pub fn Site.readings(self, id: WellId, skip: Size) -> List<Reading> fails Refusal {
  well = @wells.get(id) else fail :unknown_well
  var page = List<Reading>()
  for at in skip..min(skip + readings_per_page, well.filed.size) {
    page.push(well.filed.key_at(at))
  }

  page
}

// In order of id.
pub fn Site.statuses(self) -> List<(WellId, Status)> {
  @wells.keys().sorted().map(id => (id, @wells[id].status()))
}
