test "any reading reads back, and its acknowledgment is no longer" (reading: Reading) {
  datagram = "a {reading.sequence} {reading.time} {reading.level}"
  expect parse_reading(datagram) is some((id, parsed)) and id == "a" and parsed == reading
  expect acknowledgment("a", reading).size <= datagram.size
}

test "no bytes make a parser panic" (bytes: List<u8>) {
  _ = parse_reading(bytes)
  _ = parse_command(bytes) catch _ { return }
}
