import system { FakeStdout }

with Stdout, Console = FakeStdout.new()

test "a line that's cut off is finished and not repeated, and the next is whole" {
  reading = Reading { sequence: 1, time: 100, level: 11_900 }
  var bytes_printed: Size = 0
  Stdout.write_unbuffered.answer_next(:torn(10))
  expect not announce("OW1", reading, edit bytes_printed)
  Stdout.write_unbuffered.answer_next(each(:timed_out, :canceled, :failed(:full)))
  expect not announce("OW1", reading, edit bytes_printed)
  Stdout.write_unbuffered.answer_next(:torn(4))
  expect not announce("OW1", reading, edit bytes_printed)

  expect announce("OW1", reading, edit bytes_printed)
    and announce("OW2", reading, edit bytes_printed)
  expect Stdout.out.utf8_lossy() == "level=11900 time=100\nRECOVERED OW2 level=11900 time=100\n"
}
