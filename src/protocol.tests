test "any reading reads back, and its acknowledgment is no longer" (reading: Reading) {
  datagram = "a {reading.sequence} {reading.time} {reading.level}"
  expect parse_reading(datagram) is some((id, parsed)) and id == "a" and parsed == reading
  expect acknowledgment("a", reading).size <= datagram.size
}

test "no bytes make a parser panic" (bytes: List<u8>) {
  _ = parse_reading(bytes)
  _ = parse_command(bytes) catch _ { return }
}

// Returns what follows `name=` in a status line.
fn field(line: Str, name: Str) -> Str {
  line.words().filter_map(word => word.strip_prefix("{name}=")).first() else panic("no {name}")
}

test "a status line shows any level's residual and percentage" (
  drawdown: Drawdown,
  latest: Reading,
) {
  line = status_line("a", Status { drawdown, latest, recovered_by: none, reading_count: 1 })
  residual = Int(drawdown.static_level) - latest.level
  whole = Int(drawdown.static_level) - drawdown.shutoff_level
  expect field(line, "level").to_int() == Int(latest.level)
  expect field(line, "residual").to_int() == residual

  percent = field(line, "percent")
  expect percent.cut('.').1?.size == 1
  tenths = percent.replace(".", "").to_int() else panic("{percent} isn't a number")
  expect tenths * whole <= 1_000 * (whole - residual) < (tenths + 1) * whole
}
