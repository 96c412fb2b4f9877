// WAITING's reasons, and the stalls that it shows.
import server/scenarios { checkpoint }
import ../main {
  Stop, announcements, command, expect_waiting, journal_size, restart, send_commands, send_readings,
  with_server,
}

with scenarios

test "WAITING says what keeps each well, until the crew can pack up" {
  with_server(() => {
    expect command("WAITING").starts_with("ERR no_wells ")
    send_readings(["A 1 4000 12000"])
    send_commands(["HOLD A 600"])
    expect_waiting("A unregistered")
    send_commands(["REGISTER A 12000 10000 5000"])
    expect_waiting("A before_shutoff")
    send_readings(["A 2 5100 12040", "A 3 5200 11000"])
    expect_waiting("A rising short=900")
    send_readings(["A 4 6000 11900", "A 7 6599 11910"])
    expect_waiting("A holding left=1")
    send_readings(["A 5 6200 11899", "A 6 6400 11905"])
    restart(:kill)
    send_readings(["A 8 6999 11920", "A 9 7000 11920"])
    expect command("WAITING") == "OK 0\n"

    send_commands(["REGISTER B 12119 10000 5000", "HOLD B 600"])
    expect_waiting("B no_readings")
    send_readings(["B 1 6000 11950", "B 2 6600 11950"])
    expect_waiting("B rising short=64")
    send_commands(["REGISTER B 12000 10000 5000"])
    expect_waiting("B next_reading")
    send_readings(["B 2 6600 11950", "B 3 6660 11950"])

    send_commands(["REGISTER C 12000 10000 5000", "HOLD C 600"])
    send_readings(["C 900 6000 11900", "C 0 6300 11910", "C 1 6600 11920"])
    expect_waiting("C check_logger")
    send_commands(["RESYNC C"])
    expect_waiting("C next_reading")
    send_readings(["C 2 6660 11920"])

    send_commands(["REGISTER D 12000 10000", "HOLD D 600"])
    send_readings(["D 2 6600 11950", "D 1 6000 11950"])
    send_commands(["HOLD D 604800"])
    expect_waiting("D holding left=604200")
    send_commands(["HOLD D 0"])
    send_readings(["D 3 6601 11950"])

    send_commands(["REGISTER F 12000 10000 5000", "HOLD F 600"])
    send_readings(["F 1 6000 11899", "F 2 6000 11900", "F 3 6600 11900", "E 1 6000 5"])
    records = journal_size()
    expect command("WAITING") == "OK 2\nE unregistered\nF holding left=600\n"
    expect journal_size() == records
  })
}

test "WAITING shows a well that has stalled because its logger's clock was set back" {
  with_server(() => {
    since = checkpoint()
    send_commands(["REGISTER F 12000 10000 1800000000"])
    for count in 0..500 {
      send_readings(["F {count} {1_800_000_000 + 60 * count} 10500"])
    }

    send_readings(["F 0 1800030000 11000"])
    send_commands(["RESYNC F"])
    send_readings(["F 1 1800022860 11950"])
    expect_waiting("F check_logger")
    send_commands(["RESYNC F"])
    expect_waiting("F next_reading")
    expect announcements(since) == ""
    send_readings(["F 2 1800022920 11950"])
    expect announcements(since) == "RECOVERED F level=11950 time=1800022920\n"
  })
}

test "WAITING goes on showing a stall, through a late reading, a copy and a restart" {
  with_server(() => {
    since = checkpoint()
    send_commands(["REGISTER G 12000 10000 5000"])
    send_readings(["G 5 5300 10500", "G 3 5180 10300"])
    expect_waiting("G rising short=1400")
    send_readings(["G 20000 5360 10500"])
    for datagram in ["G 7 5420 11950", "G 4 5240 10400", "G 5 5300 10500"] {
      send_readings([datagram])
      expect_waiting("G check_logger")
    }

    restart(each(Stop.all))
    expect_waiting("G check_logger")
    send_readings(["G 8 5480 11000"])
    send_commands(["RESYNC G"])
    expect_waiting("G rising short=900")
    expect announcements(since) == ""
  })
}

test "no command but RESYNC hides a stall, even one that began while the well was dropped" {
  with_server(() => {
    send_readings(["G 5 5300 10500"])
    send_commands(["DROP G"])
    send_readings([each("G 5 5301 10500", "G 6 5299 10500", "G 32773 0 10500")])
    send_commands(["REGISTER G 13000 10000 9000", "HOLD G 600", "REGISTER G 12000 10000"])
    expect_waiting("G check_logger")
    send_commands(["RESYNC G"])
    restart(:kill)
    expect_waiting("G rising short=1400")
  })
}

test "a reading that isn't ahead by either number or time just looks late" {
  with_server(() => {
    send_commands(["REGISTER C 12000 10000"])
    send_readings(["C 500 6000 10500"])
    send_readings([each("C 0 10 11950", "C 500 6000 11950", "C 499 6000 11950", "C 33269 0 11950")])
    expect_waiting("C rising short=1400")
  })
}

test "WAITING only shows the stall of a well that's registered and hasn't recovered" {
  with_server(() => {
    since = checkpoint()
    send_readings(["A 5 5300 10500", "A 6 5299 10500"])
    expect_waiting("A unregistered")
    send_commands(["REGISTER A 12000 10000 9000"])
    expect_waiting("A check_logger")
    send_commands(["RESYNC A"])
    expect_waiting("A before_shutoff")
    expect announcements(since) == ""
    send_readings(["A 7 9001 11900"])

    recovered = checkpoint()
    send_readings(["A 8 9000 10000"])
    expect recovered.log_lines() == [
      `warn: reading counts as older, but is numbered after the latest well="A" sequence=8 taken=9000 mm=10000`,
    ]
    expect command("WAITING") == "OK 0\n"
    expect command("STATUS A").contains(" recovered readings=4 level=11900 ")
    expect announcements(since) == "RECOVERED A level=11900 time=9001\n"
  })
}
