// HOLD, and how long a well has held.
import server/scenarios { checkpoint }
import ../main {
  Stop, announcements, command, journal_size, restart, send_commands, send_readings, with_server,
}

with scenarios

test "a hold needs a well and a number of seconds, and a refused one isn't saved" {
  with_server(() => {
    expect command("HOLD A 600").starts_with("ERR unknown_well ")
    expect command("HOLD A/ 600").starts_with("ERR bad_id ")
    send_readings(["A 1 4000 12000"])
    send_commands(["HOLD A 600"])
    for seconds in ["-1", "604801", "10m", "1.5", "9223372036854775808"] {
      expect command("HOLD A {seconds}").starts_with("ERR bad_hold ")
    }

    expect command("STATUS A")
      == "OK 1\nA unregistered readings=1 level=12000 sequence=1 time=4000 hold=600\n"
    expect journal_size() == 2
  })
}

test "a well with a hold is announced once it has stayed recovered, whatever came late" {
  with_server(() => {
    since = checkpoint()
    send_readings(["A 1 4000 12000"])
    send_commands(["HOLD A 600", "REGISTER A 12000 10000 5000"])
    send_readings(["A 2 5100 12040"])
    expect command("STATUS A")
      == "OK 1\nA recovering readings=2 level=12040 sequence=2 time=5100 static=12000"
        + " shutoff=10000 shutoff_at=5000 residual=-40 percent=102.0 hold=600 held=0\n"
    send_readings(["A 3 5200 11000"])

    send_readings(["A 4 6000 11900", "A 7 6599 11910"])
    expect command("STATUS A").ends_with(" held=599\n")
    send_readings(["A 5 6200 11899"])
    expect command("STATUS A").ends_with(" held=0\n")
    send_readings(["A 6 6400 11905"])
    expect command("STATUS A").ends_with(" held=199\n")

    restart(each(Stop.all))
    expect command("STATUS A").ends_with(" hold=600 held=199\n")
    send_readings(["A 8 6999 11920"])
    expect announcements(since) == ""
    send_readings(["A 9 7000 11920"])
    expect command("STATUS A").ends_with(" percent=96.0 recovered_at=7000 hold=600\n")
    send_commands(["HOLD A 600"])
    expect command("HOLD A 0").starts_with("ERR already_recovered ")
    expect announcements(since) == "RECOVERED A level=11920 time=7000\n"
  })
}

test "a corrected registration counts earlier readings toward the hold, and waits for the next" {
  with_server(() => {
    since = checkpoint()
    send_commands(["REGISTER B 12119 10000 5000", "HOLD B 600"])
    expect command("STATUS B").ends_with(" shutoff_at=5000 hold=600 held=0\n")
    send_readings(["B 1 6000 11950", "B 2 6600 11950"])
    send_commands(["REGISTER B 12000 10000 5000"])
    expect command("STATUS B").ends_with(" hold=600 held=600\n")
    send_readings(["B 2 6600 11950"])
    expect announcements(since) == ""
    send_readings(["B 3 6660 11950"])
    expect announcements(since) == "RECOVERED B level=11950 time=6660\n"
  })
}

test "a RESYNC counts earlier readings toward the hold, and waits for the next" {
  with_server(() => {
    since = checkpoint()
    send_commands(["REGISTER C 12000 10000 5000", "HOLD C 600"])
    send_readings(["C 900 6000 11900", "C 0 6300 11910", "C 1 6600 11920"])
    expect command("STATUS C").ends_with(" held=0\n")
    send_commands(["RESYNC C"])
    expect command("STATUS C").ends_with(" held=600\n") and announcements(since) == ""
    send_readings(["C 2 6660 11920"])
    expect announcements(since) == "RECOVERED C level=11920 time=6660\n"
  })
}

test "a lost reading can lengthen the span, and a hold can be changed or removed" {
  with_server(() => {
    since = checkpoint()
    send_commands(["REGISTER D 12000 10000", "HOLD D 600"])
    send_readings(["D 2 6600 11950", "D 1 6000 11950"])
    expect command("STATUS D").ends_with(" held=600\n")
    send_commands(["HOLD D 604800"])
    expect command("STATUS D").ends_with(" hold=604800 held=600\n")
    send_commands(["HOLD D 0"])
    if each(false, true) { restart(:kill) }
    expect command("STATUS D").ends_with(" percent=97.5\n") and announcements(since) == ""
    send_readings(["D 3 6601 11950"])
    expect announcements(since) == "RECOVERED D level=11950 time=6601\n"
  })
}
