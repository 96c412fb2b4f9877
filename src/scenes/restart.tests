// Stopping and starting the server, and what it keeps meanwhile.
import server/scenarios { checkpoint, send_sigterm, start_command }
import ../main {
  Stop, announcements, command, refused_start, restart, send_commands, send_readings, with_server,
}

with scenarios

test "a shutdown doesn't wait for an idle operator" {
  with_server(() => {
    expect command("STATUS") == "OK 0\n"
    since = checkpoint()
    send_sigterm()
    expect since.exit_codes() == [0] and checkpoint().at - since.at < 1000
  })
}

test "a restart keeps the wells, knows copies, and doesn't announce again" {
  with_server(() => {
    send_commands(["REGISTER OW1 12000 10000"])
    send_readings(["OW1 65535 100 10000", "OW1 0 110 11900", "OW2 7 100 500"])
    before = command("STATUS")
    since = checkpoint()
    restart(each(Stop.all))
    send_readings(["OW1 0 110 11900"])
    expect command("STATUS") == before
    expect since.was_logged(`well restored well="OW1" stage="recovered" readings=2`)
    send_readings(["OW1 1 120 11990"])
    expect not since.output().contains("RECOVERED")
  })
}

test "a restart keeps late readings, in their order of arrival" {
  with_server(() => {
    send_readings(["OW1 1 103 30", "OW1 65535 101 10", "OW1 1 103 31", "OW1 2 104 40"])
    restart(each(Stop.all))
    expect command("READINGS OW1") == "OK 4\n1 103 30\n65535 101 10\n1 103 31\n2 104 40\n"
  })
}

test "after a restart, a well is judged by its corrected levels, and not by refused ones" {
  with_server(() => {
    since = checkpoint()
    stop = each(Stop.all)
    send_commands(["REGISTER OW1 11000 10000", "REGISTER OW1 12000 10000"])
    restart(stop)
    send_readings(["OW1 1 100 11000"])
    expect announcements(since) == ""
    send_readings(["OW1 2 110 11900"])
    expect command("REGISTER OW1 13000 10000").starts_with("ERR already_recovered ")

    restart(stop)
    send_readings(["OW1 3 120 13000"])
    expect command("STATUS OW1").contains(" static=12000 ")
    expect announcements(since) == "RECOVERED OW1 level=11900 time=110\n"
  })
}

test "a second server refuses data that's in use, and the first carries on" {
  with_server(() => {
    send_readings(["OW1 1 100 10"])
    expect refused_start() == 3
    send_readings(["OW1 2 110 20"])
    restart(:kill)
    expect command("READINGS OW1") == "OK 2\n1 100 10\n2 110 20\n"
  })
}

test "each start logs the wells that are on the test, and no dropped one" {
  with_server(() => {
    send_commands(["REGISTER A 12000 10000"])
    send_readings(["B 1 100 5"])
    send_commands(["DROP A"])
    since = checkpoint()
    restart(:kill)
    expect since.log_lines().filter(line => line.contains("well restored"))
      == [`info: well restored well="B" stage="unregistered" readings=1`]
  })
}

test "a second server exits if a port is taken or an option is missing, and the first carries on" {
  with_server(() => {
    send_commands(["REGISTER A 12000 10000"])
    send_readings(["B 1 100 5"])
    send_commands(["DROP A"])
    restart(:kill)
    for (options, code) in [
      ("--data other --loggers 127.0.0.1:8093 --operator 127.0.0.1:8090", 1),
      ("--data other --loggers 127.0.0.1:8091 --operator 127.0.0.1:8092", 1),
      ("--loggers 127.0.0.1:8093 --operator 127.0.0.1:8092", 2),
    ] {
      expect start_command(options).wait_for_exit(60s) == code
    }

    expect command("STATUS") == "OK 1\nB unregistered readings=1 level=5 sequence=1 time=100\n"
  })
}
