// The tests in src/scenes/ and test/ see every other error in full.
test "a server that can't take a connection or a request says so" {
  expect line(:busy) == "ERR busy there are too many connections\n"
  expect line(:refused(:unavailable))
    == "ERR unavailable the server is stopping, or can't save its data\n"
}
