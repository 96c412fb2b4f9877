// One well's record, and the rules for changing it.
must not panic

import ./drawdown { Drawdown }

pub type Well { pub readonly drawdown: Drawdown? = none }

pub fn Well.new() -> Well { Well {} }

pub fn Well.register(edit self, drawdown: Drawdown) { @drawdown = drawdown }

// What a status query shows of a well.
pub data Status { drawdown: Drawdown? }

pub fn Well.status(self) -> Status { Status { drawdown: @drawdown } }
