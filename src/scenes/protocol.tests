// What the server takes for a command or a reading, and how it lists what it has.
import server/scenarios { write_bytes }
import ../main { command, radio, send_commands, send_readings, with_server }

with scenarios

test "registered wells are listed in order of id" {
  with_server(() => {
    expect command("STATUS") == "OK 0\n"
    send_commands(["REGISTER OW2 -3000 -4500", "REGISTER OW1 12000 10000"])
    expect command("STATUS", connection: "another") == """
      OK 2
      OW1 recovering readings=0 static=12000 shutoff=10000
      OW2 recovering readings=0 static=-3000 shutoff=-4500

      """
    expect command("STATUS OW1") == "OK 1\nOW1 recovering readings=0 static=12000 shutoff=10000\n"
    expect command("STATUS OW3") == "ERR unknown_well no such well\n"
  })
}

test "the operator can read a well's file, in order of arrival" {
  with_server(() => {
    send_readings(["OW1 2 102 20", "OW1 1 101 10", "OW1 2 102 20"])
    expect command("READINGS OW1") == "OK 2\n2 102 20\n1 101 10\n"
    expect command("READINGS OW1 1") == "OK 1\n1 101 10\n"
    expect command("READINGS OW1 72057594037927936") == "OK 0\n"
    expect command("READINGS OW1 -1").starts_with("ERR bad_skip ")
    expect command("READINGS OW2").starts_with("ERR unknown_well ")
  })
}

test "a line that isn't a command closes the connection" {
  with_server(() => {
    for line, code in Map.of_pairs([("HELLO", "unknown_command"), ("x".repeat(300), "too_long")]) {
      reply = write_bytes(code, "{line}\nREGISTER OW1 12000 10000\n", 1s)
      expect reply.bytes().starts_with("ERR {code} ") and reply.is_closed()
    }

    expect command("STATUS") == "OK 0\n"
  })
}

test "a datagram that isn't a reading gets no reply, and files nothing" {
  with_server(() => {
    for datagram in [
      "OW1 1 100",
      "OW1 1 100 5 6",
      "OW1 65536 100 5",
      "OW1 -1 100 5",
      "OW1 1 -1 5",
      "OW1 1 100 5.5",
      "OW1 1 100 2147483648",
      "OW/1 1 100 5",
      "OK OW1 1\n",
      "STATUS",
      "OW1 1 100 5{" ".repeat(300)}6",
    ] {
      expect radio(datagram) == ""
    }

    expect command("STATUS") == "OK 0\n"
  })
}
