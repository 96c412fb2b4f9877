// What the server takes for a command or a reading, and how it lists what it has.
import server/scenarios { write_bytes }
import ../main { command, radio, send_commands, send_readings, with_server }

with scenarios

test "registered wells are listed in order of id" {
  with_server(() => {
    expect command("STATUS") == "OK 0\n"
    send_commands(["REGISTER OW2 -3000 -4500", "REGISTER OW1 12000 10000"])
    expect command("STATUS", connection: "another") == """
      OK 2
      OW1 recovering readings=0 static=12000 shutoff=10000
      OW2 recovering readings=0 static=-3000 shutoff=-4500

      """
    expect command("STATUS OW1") == "OK 1\nOW1 recovering readings=0 static=12000 shutoff=10000\n"
    expect command("STATUS OW3") == "ERR unknown_well no such well\n"
  })
}

test "the operator can read a well's file, in order of arrival" {
  with_server(() => {
    send_readings(["OW1 2 102 20", "OW1 1 101 10", "OW1 2 102 20"])
    expect command("READINGS OW1") == "OK 2\n2 102 20\n1 101 10\n"
    expect command("READINGS OW1 1") == "OK 1\n1 101 10\n"
    expect command("READINGS OW1 72057594037927936") == "OK 0\n"
    expect command("READINGS OW1 -1").starts_with("ERR bad_skip ")
    expect command("READINGS OW2").starts_with("ERR unknown_well ")
  })
}

test "a line that isn't a command closes the connection" {
  with_server(() => {
    for line, code in Map.of_pairs([("HELLO", "unknown_command"), ("x".repeat(300), "too_long")]) {
      reply = write_bytes(code, "{line}\nREGISTER OW1 12000 10000\n", 1s)
      expect reply.bytes().starts_with("ERR {code} ") and reply.is_closed()
    }

    expect command("STATUS") == "OK 0\n"
  })
}

test "a datagram that isn't a reading gets no reply, and files nothing" {
  with_server(() => {
    for datagram in [
      "OW1 1 100",
      "OW1 1 100 5 6",
      "OW1 65536 100 5",
      "OW1 -1 100 5",
      "OW1 1 -1 5",
      "OW1 1 100 5.5",
      "OW1 1 100 2147483648",
      "OW/1 1 100 5",
      "OK OW1 1\n",
      "STATUS",
      "OW1 1 100 5{" ".repeat(300)}6",
    ] {
      expect radio(datagram) == ""
    }

    expect command("STATUS") == "OK 0\n"
  })
}

test "a blank line, lower case or the wrong number of words closes the connection" {
  with_server(() => {
    for at, line in ["", "HOLD A", "status", "WAITING A"] {
      reply = write_bytes("mistaken-{at}", "{line}\nREGISTER A 12000 10000\n", 1s)
      expect reply.is_closed()
      expect reply.bytes().utf8_lossy()
        == "ERR unknown_command the commands are REGISTER id static shut-off [time],"
          + " HOLD id seconds, RESYNC id, DROP id, STATUS [id], WAITING, READINGS id [skip]\n"
    }

    expect command("STATUS") == "OK 0\n"
  })
}

test "commands may come in one write, with any spaces or tabs and with CR LF" {
  with_server(() => {
    lines = "  REGISTER\tA  12000 10000\r\nHOLD A 60\r\nSTATUS A\r\n"
    expect write_bytes("operator", lines, 1s).bytes().utf8_lossy()
      == "OK\nOK\nOK 1\nA recovering readings=0 static=12000 shutoff=10000 hold=60 held=0\n"
  })
}

test "a command or a datagram may have 256 bytes, and no more" {
  with_server(() => {
    expect command("STATUS".pad_end(256)) == "OK 0\n"
    reply = write_bytes("too-long", "{"STATUS".pad_end(257)}\n", 1s)
    expect reply.bytes().utf8_lossy() == "ERR too_long that line is too long\n"
    expect reply.is_closed()

    expect radio("A 1 100 5".pad_end(256)) == "OK A 1\n"
    expect radio("A 2 101 5".pad_end(257)) == ""
    expect command("READINGS A") == "OK 1\n1 100 5\n"
  })
}

test "leading zeros or a plus sign don't make a reading new" {
  with_server(() => {
    expect radio("A 007 0100 +5") == "OK A 7\n"
    expect radio("A 7 100 5") == "OK A 7\n"
    expect command("READINGS A") == "OK 1\n7 100 5\n"
  })
}

test "ids that differ in case are different wells, and are listed in order of their bytes" {
  with_server(() => {
    send_readings(["A 7 100 5"])
    for id in ["ow1", "OW2", "OW10", "OW1"] { send_commands(["REGISTER {id} 12000 10000"]) }

    expect command("WAITING") == """
      OK 5
      A unregistered
      OW1 no_readings
      OW10 no_readings
      OW2 no_readings
      ow1 no_readings

      """
  })
}

test "a command gets the error for its first mistake, and the connection stays open" {
  with_server(() => {
    expect command("REGISTER a/b x 1 noon")
      == "ERR bad_id an id is 1 to 32 letters, digits, dots, dashes or underscores\n"
    expect command("REGISTER A x 1 noon")
      == "ERR bad_level a level is a whole number of millimetres\n"
    expect command("REGISTER A 1 2 noon")
      == "ERR bad_time a time is a whole number of seconds since 1970\n"
    expect command("REGISTER A 1 2 5")
      == "ERR no_drawdown the level at shut-off has to be below the static level\n"
    expect command("HOLD A -1")
      == "ERR bad_hold a hold is a whole number of seconds from 0 to 604800\n"
    expect command("READINGS A -1") == "ERR bad_skip the number to skip is a whole number from 0\n"
    expect command("STATUS") == "OK 0\n"
  })
}
