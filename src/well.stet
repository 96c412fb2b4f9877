// One well's record, and the rules for changing it. Other modules can't write its fields.
must not panic

import ./drawdown { Drawdown }
import ./reading { Reading }

pub type Well {
  pub readonly drawdown: Drawdown? = none,
  pub readonly filed: Set<Reading> = Set(),  // in order of arrival
  pub readonly latest: Reading? = none,
}
  claim if @latest is some(latest) { @filed.has(latest) }

pub fn Well.new() -> Well { Well {} }

pub fn Well.register(edit self, drawdown: Drawdown) {
  claim identical(self, Well { ..old self, drawdown })

  @drawdown = drawdown
}

// How a reading stood to the ones before it.
pub type Filing = duplicate | older(latest: Reading) | newest(previous: Reading?)

pub fn Well.file(edit self, reading: Reading) -> Filing {
  spec is_copy = (old @filed).has(reading)
  spec is_newest =
    not is_copy and (if old @latest is some(last) { reading.is_newer_than(last) } else { true })

  // The reading is filed, and no other is added or lost.
  claim every other: Reading {
    @filed.has(other) == (other == reading or (old @filed).has(other))
  }

  claim @drawdown == old @drawdown

  // **Copies.** A copy changes nothing, however late it comes.
  claim (result is :duplicate) == is_copy
  claim if is_copy { identical(self, old self) }

  // **Order.** Only a newer reading becomes the latest, and it always does.
  claim (result is :newest(_)) == is_newest
  claim @latest == if is_newest { some(reading) } else { old @latest }

  if @filed.has(reading) { return :duplicate }
  @filed.add(reading)
  if @latest is some(latest) and not reading.is_newer_than(latest) { return :older(latest) }
  :newest(replace(edit @latest, reading))
}

// What a status query shows of a well.
pub data Status { drawdown: Drawdown?, latest: Reading?, reading_count: Size }

pub fn Well.status(self) -> Status {
  Status { drawdown: @drawdown, latest: @latest, reading_count: @filed.size }
}
