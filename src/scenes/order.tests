// Which reading is a well's latest, among wraps, copies and readings that come late.
import server/scenarios { checkpoint }
import ../main {
  announcements, command, expect_waiting, radio, restart, send_commands, send_readings, with_server,
}

with scenarios

test "a well shows its latest reading, through a wrap, a late reading and a copy" {
  with_server(() => {
    since = checkpoint()
    expect radio("OW1 65534 100 10100") == "OK OW1 65534\n"
    expect radio("OW1 1 103 10400\n") == "OK OW1 1\n"
    expect radio("OW1 65535 101 10200") == "OK OW1 65535\n"
    expect radio("OW1 65534 100 10100") == "OK OW1 65534\n"
    expect radio("OW1 0 900 10900") == "OK OW1 0\n"
    expect command("STATUS")
      == "OK 1\nOW1 unregistered readings=4 level=10400 sequence=1 time=103\n"
    expect since.log_lines() == [
      `info: sequence wrapped well="OW1" sequence=1 taken=103 mm=10400`,
      `info: late reading well="OW1" sequence=65535 taken=101 mm=10200`,
      `info: duplicate reading well="OW1" sequence=65534 taken=100 mm=10100`,
      `warn: reading counts as older, but is timed after the latest well="OW1" sequence=0 taken=900 mm=10900`,
    ]
  })
}

test "each logger has its own sequence numbers" {
  with_server(() => {
    expect radio("OW1 500 100 10100") == "OK OW1 500\n"
    expect radio("OW2 500 100 10100") == "OK OW2 500\n"
    expect radio("OW2 501 101 -7") == "OK OW2 501\n"
    expect command("STATUS") == """
      OK 2
      OW1 unregistered readings=1 level=10100 sequence=500 time=100
      OW2 unregistered readings=2 level=-7 sequence=501 time=101

      """
  })
}

test "a reading that was lost until the counter had nearly come round again announces nothing" {
  with_server(() => {
    since = checkpoint()
    for count in [100, 30_000, 60_000, 65_000] { send_readings(["OW1 {count} {count} 10000"]) }

    send_commands(["REGISTER OW1 12000 10000"])
    send_readings(["OW1 0 0 12000", "OW1 1 1 11990"])
    expect since.output() == ""

    restart(:kill)
    expect command("STATUS").contains(" recovering readings=6 level=10000 sequence=65000 ")
    send_readings(["OW1 65001 65001 11900"])
    expect announcements(since) == "RECOVERED OW1 level=11900 time=65001\n"
  })
}

test "the very next number announces nothing if it's timed a second before the latest" {
  with_server(() => {
    since = checkpoint()
    send_commands(["REGISTER E 12000 10000 5000"])
    send_readings(["E 65535 6000 10500", "E 0 5999 11950"])
    if each(false, true) { restart(:kill) }
    expect command("STATUS E").contains(" readings=2 level=10500 ") and announcements(since) == ""
    expect_waiting("E check_logger")
    send_readings(["E 1 6000 11950"])
    expect announcements(since) == "RECOVERED E level=11950 time=6000\n"
  })
}

test "a lost reading announces nothing if the laptop started a lap late" {
  with_server(() => {
    since = checkpoint()
    send_readings(["C 65000 65000 10000"])
    send_commands(["REGISTER C 12000 10000 65000"])
    send_readings(["C 0 0 12000"])
    expect command("STATUS C").contains(" recovering readings=2 level=10000 sequence=65000 ")
    expect since.output() == ""
    expect since.log_lines() == [
      `warn: reading counts as older, but is numbered after the latest well="C" sequence=0 taken=0 mm=12000`,
    ]
  })
}

test "the log warns of a reading that's ahead, but is held back by its time" {
  with_server(() => {
    send_readings(["OW1 10 1800000000 10000"])
    since = checkpoint()
    send_readings(["OW1 1100 5 11990"])
    expect since.log_lines() == [
      `warn: reading counts as older, but is numbered after the latest well="OW1" sequence=1100 taken=5 mm=11990`,
    ]
  })
}
