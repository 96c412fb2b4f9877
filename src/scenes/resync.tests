// RESYNC, for a logger whose counter or clock has restarted.
import server/scenarios { checkpoint }
import ../main {
  Stop, announcements, command, journal_size, restart, send_commands, send_readings, with_server,
}

with scenarios

// Where a logger's counter and clock begin, each time that it's started.
data LoggerStart { sequence: u16, time: u32 }

test "RESYNC frees a well whose logger has restarted its counter, each time that it does" {
  with_server(() => {
    since = checkpoint()
    send_readings(["B 5000 5000 10000"])
    send_commands(["REGISTER B 12000 10000 5000"])
    send_readings(["B 0 5060 11000", "B 1 5120 11950"])
    expect command("STATUS B").contains(" level=10000 ")
    send_commands(["RESYNC B"])
    resynced = "OK 1\nB recovering readings=3 level=11950 sequence=1 time=5120"
      + " static=12000 shutoff=10000 shutoff_at=5000 residual=50 percent=97.5\n"
    expect command("STATUS B") == resynced

    restart(each(Stop.all))
    send_readings(["B 5000 5000 10000"])
    expect command("STATUS B") == resynced
    send_readings(["B 4999 4940 10010"])
    expect command("STATUS B") == resynced.replace("readings=3", "readings=4")
    expect announcements(since) == ""
    send_readings(["B 2 5180 11960"])
    expect announcements(since) == "RECOVERED B level=11960 time=5180\n"

    send_readings(["B 0 5240 11970"])
    send_commands(["RESYNC B"])
    send_readings(["B 1 5300 11980"])
    expect command("STATUS B")
      == "OK 1\nB recovered readings=7 level=11980 sequence=1 time=5300"
        + " static=12000 shutoff=10000 shutoff_at=5000 residual=20 percent=99.0 recovered_at=5180\n"
    expect announcements(since) == "RECOVERED B level=11960 time=5180\n"
  })
}

test "RESYNC frees a well whose clock was set back, which may then need a new shut-off time" {
  with_server(() => {
    since = checkpoint()
    send_readings(["B 10 1800000000 10000"])
    send_commands(["REGISTER B 12000 10000 1800000000"])
    send_readings(["B 1100 5 11000"])
    expect command("STATUS B").contains(" level=10000 ")
    send_commands(["RESYNC B"])
    send_readings(["B 1101 6 11900"])
    expect command("STATUS B").contains(" recovering readings=3 level=11900 ")

    send_commands(["REGISTER B 12000 10000 5"])
    send_readings(["B 1102 7 11910"])
    expect since.output() == "RECOVERED B level=11910 time=7\n"
  })
}

test "after a RESYNC, a lost reading from before the counter restarted is only filed" {
  with_server(() => {
    send_readings(["B 500 5000 10000", "B 0 5060 11000"])
    send_commands(["RESYNC B"])
    send_readings(["B 499 4940 10010", "B 1 5120 11500"])
    expect command("STATUS B").contains(" readings=4 level=11500 ")
  })
}

test "after a RESYNC, a lost reading by the old clock may pass for new, until a second RESYNC" {
  with_server(() => {
    send_readings(["B 500 5000 10000", "B 0 60 11000"])
    send_commands(["RESYNC B"])
    send_readings(["B 499 4940 10010", "B 1 120 11500"])
    expect command("STATUS B").contains(" level=10010 ")
    send_commands(["RESYNC B"])
    expect command("STATUS B").contains(" level=11500 ")
  })
}

test "RESYNC needs a well with a reading, and a refused one isn't saved" {
  with_server(() => {
    expect command("RESYNC D").starts_with("ERR unknown_well ")
    expect command("RESYNC D/").starts_with("ERR bad_id ")
    expect command("STATUS") == "OK 0\n"
    send_commands(["REGISTER D 12000 10000 5000"])
    expect command("RESYNC D").starts_with("ERR no_readings ")
    expect journal_size() == 1
  })
}

test "however a logger restarts, after RESYNC its well follows it and is announced once" (
  first: LoggerStart,
  later: List<LoggerStart>,
) {
  with_server(() => {
    since = checkpoint()
    send_commands(["REGISTER OW1 12000 0"])
    starts = [first] + later
    var count = 0
    for at, begun in starts {
      for step in 0..3 {
        // No two levels are the same, and the water is only back once the last start is reached.
        count += 1
        level = if at == later.size { 12_000 + count } else { -count }
        (sequence, time) = ((Int(begun.sequence) + step) % 65_536, Int(begun.time) + step)
        send_readings(["OW1 {sequence} {time} {level}"])
        if step == 0 { send_commands(["RESYNC OW1"]) }
        expect command("STATUS OW1")
          .contains(" readings={count} level={level} sequence={sequence} time={time} ")
      }
    }

    expect announcements(since).count("RECOVERED OW1 ") == 1
  })
}
