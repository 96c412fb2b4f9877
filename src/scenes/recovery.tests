// When a well with no hold is announced, and what its shut-off time rules out.
import server/scenarios { checkpoint }
import ../main { Stop, announcements, command, restart, send_commands, send_readings, with_server }

with scenarios

test "a well is announced at ninety-five percent, and only once" {
  with_server(() => {
    since = checkpoint()
    send_commands(["REGISTER OW1 12000 10000"])
    send_readings(["OW1 1 100 11899"])
    expect command("STATUS OW1")
      == "OK 1\nOW1 recovering readings=1 level=11899 sequence=1 time=100"
        + " static=12000 shutoff=10000 residual=101 percent=94.9\n"
    expect since.output() == ""

    for datagram in ["OW1 2 110 11900", "OW1 2 110 11900", "OW1 3 120 11800", "OW1 4 130 11950"] {
      send_readings([datagram])
      expect since.output() == "RECOVERED OW1 level=11900 time=110\n"
    }

    expect since.log_lines().filter(line => line.contains("announced"))
      == [`info: recovery announced well="OW1" sequence=2 taken=110 mm=11900`]
    expect command("STATUS OW1")
      == "OK 1\nOW1 recovered readings=4 level=11950 sequence=4 time=130"
        + " static=12000 shutoff=10000 residual=50 percent=97.5 recovered_at=110\n"
  })
}

test "a reading from before the registration, or a late one, announces nothing" {
  with_server(() => {
    since = checkpoint()
    send_readings(["OW1 1 100 12000"])
    send_commands(["REGISTER OW1 12000 10000"])
    send_readings(["OW1 1 100 12000", "OW1 9 900 10000", "OW1 2 200 11990"])
    expect since.output() == ""
      and command("STATUS").contains(" recovering readings=3 level=10000 ")
  })
}

test "a backlog from before the shut-off time announces nothing, and a later reading does" {
  with_server(() => {
    since = checkpoint()
    send_commands(["REGISTER A 12000 10000 5000"])
    send_readings(["A 1 1000 12000", "A 2 5000 11900"])
    expect command("STATUS A")
      == "OK 1\nA recovering readings=2 level=11900 sequence=2 time=5000"
        + " static=12000 shutoff=10000 shutoff_at=5000 residual=100 percent=95.0\n"
    expect announcements(since) == ""

    restart(each(Stop.all))
    send_readings(["A 3 5001 11900"])
    send_commands(["REGISTER A 12000 10000 5000"])
    expect command("REGISTER A 12000 10000 4000").starts_with("ERR already_recovered ")
    expect command("REGISTER A 12000 10000").starts_with("ERR already_recovered ")
    expect announcements(since) == "RECOVERED A level=11900 time=5001\n"
  })
}

test "a registration with no time removes the time" {
  with_server(() => {
    since = checkpoint()
    send_commands(["REGISTER D 12000 10000 5000", "REGISTER D 12000 10000"])
    if each(false, true) { restart(:kill) }
    send_readings(["D 1 0 11900"])
    expect announcements(since) == "RECOVERED D level=11900 time=0\n"
    expect not command("STATUS D").contains("shutoff_at")
    expect command("REGISTER D 12000 10000 0").starts_with("ERR already_recovered ")
  })
}

test "a time that a reading couldn't have is refused, and the connection stays open" {
  with_server(() => {
    send_commands(["REGISTER C 12000 10000 65000"])
    for time in ["-1", "noon", "1.5", "9223372036854775808"] {
      expect command("REGISTER C 12000 10000 {time}").starts_with("ERR bad_time ")
      expect command("STATUS C").ends_with(" shutoff=10000 shutoff_at=65000\n")
    }

    for time in [0, Int.max_value()] {
      send_commands(["REGISTER C 12000 10000 {time}"])
      expect command("STATUS C").ends_with(" shutoff=10000 shutoff_at={time}\n")
    }
  })
}

test "the log only warns of the shut-off time if nothing else stops a reading from declaring" {
  with_server(() => {
    since = checkpoint()
    send_commands(["REGISTER A 12000 10000 5000"])
    send_readings([
      "A 2 2000 11899",  // too low
      "A 1 1000 12000",  // older
      "A 3 3000 11900",
      "A 3 3000 11900",  // a copy
      "A 4 5001 11900",
      "A 2 3500 11900",  // older
    ])
    send_commands(["RESYNC A"])
    send_readings(["A 5 4000 11900"])  // after the announcement
    expect command("STATUS A").contains(" sequence=5 ")
    expect since.log_lines().filter(line => line.starts_with("warn: ")) == [
      `warn: reading would declare recovery, but isn't timed after the shut-off well="A" sequence=3 taken=3000 mm=11900`,
    ]
  })
}
