// All the wells of one pumping test.
import ./drawdown { Drawdown }
import ./well { Status, Well }

const max_wells = 2_000
const max_id_size = 32
const id_characters = ascii_set_where(c => c is 'a'..='z' | 'A'..='Z' | '0'..='9' | '-' | '_' | '.')

// A well goes by the id of the logger that's in it.
pub type WellId = Text where is_well_id(it)

pub fn is_well_id(text: Str) -> Bool {
  1 <= text.size <= max_id_size and text.bytes.all(byte => id_characters.has(byte))
}

pub table Refusal | message: Str {
  unknown_well    | "no such well"
  too_many_wells  | "there's no room for another well"
  unavailable     | "try again"
}

pub type Site { wells: Map<WellId, Well> = Map() }

pub fn Site.new() -> Site { Site {} }

pub fn Site.check_registration(self, id: WellId) fails Refusal {
  if not @wells.has(id) and @wells.size >= max_wells { fail :too_many_wells }
}

pub fn Site.register(edit self, id: WellId, drawdown: Drawdown) {
  @wells.get_or_insert(id, Well.new()).register(drawdown)
}

pub fn Site.status(self, id: WellId) -> Status fails Refusal {
  well = @wells.get(id) else fail :unknown_well
  well.status()
}

// In order of id.
pub fn Site.statuses(self) -> List<(WellId, Status)> {
  @wells.keys().sorted().map(id => (id, @wells[id].status()))
}
