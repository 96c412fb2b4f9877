// DROP, and bringing a dropped well back.
import server/scenarios { checkpoint }
import ../drawdown { Drawdown }
import ../main {
  Stop, announcements, command, expect_unknown, expect_waiting, journal_size, restart,
  send_commands, send_readings, with_server,
}

with scenarios

test "DROP takes a well off the test until it's registered, even across a restart" {
  with_server(() => {
    since = checkpoint()
    stop = each(Stop.all)
    expect command("DROP OW1").starts_with("ERR unknown_well ")
    expect command("DROP a/b").starts_with("ERR bad_id ")
    expect command("STATUS") == "OK 0\n"

    send_commands(["REGISTER OW11 12000 10000 5000", "REGISTER OW1 12000 10000 5000"])
    send_readings(["BARO 1 5100 10130"])
    expect command("WAITING") == "OK 3\nBARO unregistered\nOW1 no_readings\nOW11 no_readings\n"
    send_commands(["DROP OW11", "DROP BARO"])
    expect_waiting("OW1 no_readings")
    expect command("STATUS")
      == "OK 1\nOW1 recovering readings=0 static=12000 shutoff=10000 shutoff_at=5000\n"
    expect_unknown("OW11")

    send_readings(["BARO 2 5160 10131"])
    restart(stop)
    send_readings(["BARO 3 5220 10131"])
    expect_waiting("OW1 no_readings")
    expect announcements(since) == ""

    first = "RECOVERED OW1 level=11950 time=6000\n"
    send_readings(["OW1 1 6000 11950"])
    expect announcements(since) == first and command("WAITING") == "OK 0\n"

    send_commands(["REGISTER OW2 12000 10000 5000", "DROP OW2"])
    send_readings(["OW2 1 6000 11950"])
    expect announcements(since) == first and command("WAITING") == "OK 0\n"

    send_commands(["DROP OW1"])
    expect command("STATUS") == "OK 0\n"
    expect command("WAITING") == "ERR no_wells every well has been dropped\n"

    expect command("REGISTER OW11 8000 9000").starts_with("ERR no_drawdown ")
    expect command("STATUS") == "OK 0\n"
    send_commands(["REGISTER OW11 9000 8000 5000"])
    restart(stop)
    expect_waiting("OW11 no_readings")
    send_readings(["OW11 1 6100 8950"])
    expect announcements(since) == first + "RECOVERED OW11 level=8950 time=6100\n"
  })
}

test "a well that was dropped by mistake comes back with its hold and all its readings" {
  with_server(() => {
    since = checkpoint()
    send_commands(["REGISTER A 12000 10000 5000", "HOLD A 600"])
    send_readings(["A 1 6000 11950"])
    send_commands(["DROP A"])
    send_readings(["A 3 6600 11970", "A 2 6300 11960", "A 3 6600 11970"])
    expect_unknown("A")
    expect journal_size() == 6

    if each(false, true) { restart(:kill) }
    send_commands(["REGISTER A 12000 10000 5000"])
    expect command("READINGS A") == "OK 3\n1 6000 11950\n3 6600 11970\n2 6300 11960\n"
    expect command("STATUS A").ends_with(" percent=98.5 hold=600 held=600\n")
    send_readings(["A 3 6600 11970"])
    expect_waiting("A next_reading")
    expect announcements(since) == ""
    send_readings(["A 4 6660 11970"])
    expect announcements(since) == "RECOVERED A level=11970 time=6660\n"
  })
}

test "a dropped well that had been announced comes back as it was, and isn't announced again" {
  with_server(() => {
    since = checkpoint()
    send_commands(["REGISTER A 12000 10000"])
    send_readings(["A 1 6000 11950"])
    before = command("STATUS")
    send_commands(["DROP A"])
    expect command("REGISTER A 13000 10000").starts_with("ERR already_recovered ")
    if each(false, true) { restart(:kill) }
    expect_unknown("A")

    send_commands(["REGISTER A 12000 10000"])
    expect command("STATUS") == before and command("WAITING") == "OK 0\n"
    send_readings(["A 1 6000 11950", "A 2 6060 11960"])
    expect announcements(since) == "RECOVERED A level=11950 time=6000\n"
  })
}

test "refusing an announced well's new levels shows the registration that brings it back" {
  with_server(() => {
    since = checkpoint()
    refusal = "ERR already_recovered its levels can't change once it has been announced"
    send_commands(["REGISTER H 12000 10000 5000"])
    send_readings(["H 1 6000 11950"])
    send_commands(["DROP H"])
    expect command("REGISTER H 12000 10000")
      == "{refusal} static=12000 shutoff=10000 shutoff_at=5000\n"
    expect command("STATUS") == "OK 0\n"
    send_commands(["REGISTER H 12000 10000 5000"])
    expect command("READINGS H") == "OK 1\n1 6000 11950\n"

    send_commands(["REGISTER I 0 -2000"])
    send_readings(["I 1 6000 -50"])
    expect command("REGISTER I 0 -3000") == "{refusal} static=0 shutoff=-2000\n"
    expect announcements(since)
      == "RECOVERED H level=11950 time=6000\nRECOVERED I level=-50 time=6000\n"
  })
}

test "whatever its registration, what the server says is enough to get a dropped well back" (
  registered: Drawdown,
  is_announced: Bool,
) {
  with_server(() => {
    time = registered.shutoff_time.map(seconds => " {seconds}") else ""
    send_commands(["REGISTER A {registered.static_level} {registered.shutoff_level}{time}"])
    level = if is_announced { registered.static_level } else { registered.shutoff_level }
    send_readings(["A 1 {Int.max_value()} {level}"])
    before = command("READINGS A")
    send_commands(["DROP A"])
    restart(:kill)

    // The operator guesses, and then sends any numbers that the reply gives.
    reply = command("REGISTER A 2 1")
    numbers = reply.words().filter_map(word => word.cut('=').1)
    if reply != "OK\n" { send_commands(["REGISTER A {numbers.join(" ")}"]) }
    expect command("READINGS A") == before
  })
}
