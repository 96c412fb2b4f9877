// REGISTER, its corrections, and the room for wells.
import bytes
import server/scenarios { checkpoint, send_sigterm, start }
import ../journal { Entry }
import ../main {
  command, journal_size, plant_records, radio, send_commands, send_readings, with_server,
}
import ../reading { Reading }

with scenarios

test "a mistaken registration is refused, and the connection stays open" {
  with_server(() => {
    expect command("REGISTER OW1 10000 12000").starts_with("ERR no_drawdown ")
    expect command("REGISTER OW1 10000 10000").starts_with("ERR no_drawdown ")
    expect command("REGISTER OW1 12.5 10").starts_with("ERR bad_level ")
    expect command("REGISTER OW1 2147483648 10").starts_with("ERR bad_level ")
    expect command("REGISTER OW/1 12000 10000").starts_with("ERR bad_id ")
    expect command("REGISTER {"w".repeat(33)} 12000 10000").starts_with("ERR bad_id ")
    expect command("STATUS") == "OK 0\n"
  })
}

test "a well's levels can be corrected until it's announced" {
  with_server(() => {
    since = checkpoint()
    send_commands(["REGISTER OW1 21000 10000"])
    send_readings(["OW1 1 100 11950"])
    send_commands(["REGISTER OW1 12000 10000"])
    send_readings(["OW1 2 110 11960"])
    expect command("REGISTER OW1 12000 11000").starts_with("ERR already_recovered ")
    send_commands(["REGISTER OW1 12000 10000"])
    send_readings(["OW1 3 120 11970"])
    expect since.output() == "RECOVERED OW1 level=11960 time=110\n"
  })
}

test "once there are a thousand wells, a new logger is only heard if it's registered" {
  with_server(() => {
    send_sigterm()
    reading = Reading { sequence: 1, time: 100, level: 10 }
    plant_records(
      List.filled_by(999, number => bytes.encode(Entry.heard("stray{number}", reading)))
    )
    start([])
    since = checkpoint()
    expect radio("OW1 1 100 10") == "OK OW1 1\n"
    expect radio("OW2 1 100 10") == ""
    expect since.was_logged(`reading not acknowledged well="OW2" why="too_many_wells"`)
    expect command("STATUS OW2").starts_with("ERR unknown_well ") and journal_size() == 1_000

    expect radio("OW1 2 110 20") == "OK OW1 2\n"
    send_commands(["REGISTER OW2 12000 10000"])
    expect radio("OW2 1 100 10") == "OK OW2 1\n"
  })
}
