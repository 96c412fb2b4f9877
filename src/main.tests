// These tests run the real main on a simulated network and clock. Those in src/scenes/ use the
// helpers here.
import bytes
import codec
import concurrency_check { Timing }
import tasks
import server/scenarios {
  Checkpoint, checkpoint, close, kill, main_host, power_loss, read_file_bytes, send_sigterm,
  set_disk_fault, start, start_command, udp_connect_to, wait, write_bytes, write_file,
}
import server/wal
import ./drawdown { Drawdown }
import ./journal { Entry }
import ./model { Model, Name, Patience, Step, Survey, Turn }
import ./reading { Reading }

with scenarios

pub fn with_server(scenario: fn()) {
  scenarios.run(
    main,
    settings: ["--data", "data", "--loggers", "127.0.0.1:8091", "--operator", "127.0.0.1:8090"],
    scenario,
  )
}

// Sends one of the operator's commands, and returns the reply.
pub fn command(line: Str, connection: Str = "operator") -> Text {
  write_bytes(connection, "{line}\n", 1s).bytes().utf8_lossy()
}

// Sends a logger's datagram, and returns the reply, which is empty if there's none.
pub fn radio(datagram: Str, logger: Str = "logger") -> Text {
  udp_connect_to(logger, 8091)
  write_bytes(logger, datagram, 1s).bytes().utf8_lossy()
}

// Sends commands that all have to get OK.
pub fn send_commands(lines: [Str]) {
  for line in lines { expect command(line) == "OK\n" }
}

// Sends datagrams that each have to be acknowledged, with their id and sequence number.
pub fn send_readings(datagrams: [Str]) {
  for datagram in datagrams {
    expect radio(datagram) == "OK {datagram.words().list()[..2].join(" ")}\n"
  }
}

// Expects WAITING to list just this line.
pub fn expect_waiting(line: Str) { expect command("WAITING") == "OK 1\n{line}\n" }

// Expects every command that names a well, except REGISTER, not to know it.
fn expect_unknown(id: Str) {
  for line in ["STATUS {id}", "READINGS {id}", "HOLD {id} 600", "RESYNC {id}", "DROP {id}"] {
    expect command(line) == "ERR unknown_well no such well\n"
  }
}

pub type Stop = sigterm | kill | power_loss

fn stop_server(stop: Stop) {
  match stop {
    :sigterm => send_sigterm()
    :kill => kill()
    :power_loss => power_loss()
  }
}

pub fn restart(stop: Stop) {
  stop_server(stop)
  start([])

  // The operator's next command needs a new connection, and only an open one can be closed.
  _ = write_bytes("operator", "", 1ms)
  close("operator")
}

// The lines of the server's output that announce a well.
pub fn announcements(since: Checkpoint) -> Text {
  since.output().replace("listening on 127.0.0.1:8090\n", "")
}

// Starts another server on the same data, and returns its exit code if it refuses to serve.
fn refused_start() -> Int? {
  process = start_command("--data data --loggers 127.0.0.1:8093 --operator 127.0.0.1:8092")
  code = process.wait_for_exit(60s)
  if process.stdout() == "" { code } else { none }
}

const journal_file = "data/journal.0"

// How many records the journal has.
pub fn journal_size() -> Int {
  var records = 0
  main_host().run_function(() => {
    wal.read("data", "journal", _ => {
      records += 1
      true
    }) catch e {
      panic("can't read: {e}")
    }
  })

  records
}

// Adds records to a stopped server's journal, with checksums that are right.
pub fn plant_records(records: [List<u8>]) {
  main_host().run_function(() => {
    var log = wal.open_blocking("data", "journal", _ => true) catch e { panic("can't open: {e}") }
    for record in records {
      log.append(record) catch e { panic("can't append: {e}") }
    }

    wal.ended(log)
  })
}

// Starts the server again on records that an earlier build wrote, which are given in hex.
fn upgrade_from(records: [Text]) {
  send_sigterm()
  plant_records(records.map(record => codec.from_hex(record) else panic("that isn't hex")))
  start([])
}

test "RESYNC frees a well whose logger has restarted its counter, each time that it does" {
  with_server(() => {
    since = checkpoint()
    send_readings(["B 5000 5000 10000"])
    send_commands(["REGISTER B 12000 10000 5000"])
    send_readings(["B 0 5060 11000", "B 1 5120 11950"])
    expect command("STATUS B").contains(" level=10000 ")
    send_commands(["RESYNC B"])
    resynced = "OK 1\nB recovering readings=3 level=11950 sequence=1 time=5120"
      + " static=12000 shutoff=10000 shutoff_at=5000 residual=50 percent=97.5\n"
    expect command("STATUS B") == resynced

    restart(each(Stop.all))
    send_readings(["B 5000 5000 10000"])
    expect command("STATUS B") == resynced
    send_readings(["B 4999 4940 10010"])
    expect command("STATUS B") == resynced.replace("readings=3", "readings=4")
    expect announcements(since) == ""
    send_readings(["B 2 5180 11960"])
    expect announcements(since) == "RECOVERED B level=11960 time=5180\n"

    send_readings(["B 0 5240 11970"])
    send_commands(["RESYNC B"])
    send_readings(["B 1 5300 11980"])
    expect command("STATUS B")
      == "OK 1\nB recovered readings=7 level=11980 sequence=1 time=5300"
        + " static=12000 shutoff=10000 shutoff_at=5000 residual=20 percent=99.0 recovered_at=5180\n"
    expect announcements(since) == "RECOVERED B level=11960 time=5180\n"
  })
}

test "RESYNC frees a well whose clock was set back, which may then need a new shut-off time" {
  with_server(() => {
    since = checkpoint()
    send_readings(["B 10 1800000000 10000"])
    send_commands(["REGISTER B 12000 10000 1800000000"])
    send_readings(["B 1100 5 11000"])
    expect command("STATUS B").contains(" level=10000 ")
    send_commands(["RESYNC B"])
    send_readings(["B 1101 6 11900"])
    expect command("STATUS B").contains(" recovering readings=3 level=11900 ")

    send_commands(["REGISTER B 12000 10000 5"])
    send_readings(["B 1102 7 11910"])
    expect since.output() == "RECOVERED B level=11910 time=7\n"
  })
}

test "after a RESYNC, a lost reading from before the counter restarted is only filed" {
  with_server(() => {
    send_readings(["B 500 5000 10000", "B 0 5060 11000"])
    send_commands(["RESYNC B"])
    send_readings(["B 499 4940 10010", "B 1 5120 11500"])
    expect command("STATUS B").contains(" readings=4 level=11500 ")
  })
}

test "after a RESYNC, a lost reading by the old clock may pass for new, until a second RESYNC" {
  with_server(() => {
    send_readings(["B 500 5000 10000", "B 0 60 11000"])
    send_commands(["RESYNC B"])
    send_readings(["B 499 4940 10010", "B 1 120 11500"])
    expect command("STATUS B").contains(" level=10010 ")
    send_commands(["RESYNC B"])
    expect command("STATUS B").contains(" level=11500 ")
  })
}

test "RESYNC needs a well with a reading, and a refused one isn't saved" {
  with_server(() => {
    expect command("RESYNC D").starts_with("ERR unknown_well ")
    expect command("RESYNC D/").starts_with("ERR bad_id ")
    expect command("STATUS") == "OK 0\n"
    send_commands(["REGISTER D 12000 10000 5000"])
    expect command("RESYNC D").starts_with("ERR no_readings ")
    expect journal_size() == 1
  })
}

test "a hold needs a well and a number of seconds, and a refused one isn't saved" {
  with_server(() => {
    expect command("HOLD A 600").starts_with("ERR unknown_well ")
    expect command("HOLD A/ 600").starts_with("ERR bad_id ")
    send_readings(["A 1 4000 12000"])
    send_commands(["HOLD A 600"])
    for seconds in ["-1", "604801", "10m", "1.5", "9223372036854775808"] {
      expect command("HOLD A {seconds}").starts_with("ERR bad_hold ")
    }

    expect command("STATUS A")
      == "OK 1\nA unregistered readings=1 level=12000 sequence=1 time=4000 hold=600\n"
    expect journal_size() == 2
  })
}

test "a well with a hold is announced once it has stayed recovered, whatever came late" {
  with_server(() => {
    since = checkpoint()
    send_readings(["A 1 4000 12000"])
    send_commands(["HOLD A 600", "REGISTER A 12000 10000 5000"])
    send_readings(["A 2 5100 12040"])
    expect command("STATUS A")
      == "OK 1\nA recovering readings=2 level=12040 sequence=2 time=5100 static=12000"
        + " shutoff=10000 shutoff_at=5000 residual=-40 percent=102.0 hold=600 held=0\n"
    send_readings(["A 3 5200 11000"])

    send_readings(["A 4 6000 11900", "A 7 6599 11910"])
    expect command("STATUS A").ends_with(" held=599\n")
    send_readings(["A 5 6200 11899"])
    expect command("STATUS A").ends_with(" held=0\n")
    send_readings(["A 6 6400 11905"])
    expect command("STATUS A").ends_with(" held=199\n")

    restart(each(Stop.all))
    expect command("STATUS A").ends_with(" hold=600 held=199\n")
    send_readings(["A 8 6999 11920"])
    expect announcements(since) == ""
    send_readings(["A 9 7000 11920"])
    expect command("STATUS A").ends_with(" percent=96.0 recovered_at=7000 hold=600\n")
    send_commands(["HOLD A 600"])
    expect command("HOLD A 0").starts_with("ERR already_recovered ")
    expect announcements(since) == "RECOVERED A level=11920 time=7000\n"
  })
}

test "a corrected registration counts earlier readings toward the hold, and waits for the next" {
  with_server(() => {
    since = checkpoint()
    send_commands(["REGISTER B 12119 10000 5000", "HOLD B 600"])
    expect command("STATUS B").ends_with(" shutoff_at=5000 hold=600 held=0\n")
    send_readings(["B 1 6000 11950", "B 2 6600 11950"])
    send_commands(["REGISTER B 12000 10000 5000"])
    expect command("STATUS B").ends_with(" hold=600 held=600\n")
    send_readings(["B 2 6600 11950"])
    expect announcements(since) == ""
    send_readings(["B 3 6660 11950"])
    expect announcements(since) == "RECOVERED B level=11950 time=6660\n"
  })
}

test "a RESYNC counts earlier readings toward the hold, and waits for the next" {
  with_server(() => {
    since = checkpoint()
    send_commands(["REGISTER C 12000 10000 5000", "HOLD C 600"])
    send_readings(["C 900 6000 11900", "C 0 6300 11910", "C 1 6600 11920"])
    expect command("STATUS C").ends_with(" held=0\n")
    send_commands(["RESYNC C"])
    expect command("STATUS C").ends_with(" held=600\n") and announcements(since) == ""
    send_readings(["C 2 6660 11920"])
    expect announcements(since) == "RECOVERED C level=11920 time=6660\n"
  })
}

test "a lost reading can lengthen the span, and a hold can be changed or removed" {
  with_server(() => {
    since = checkpoint()
    send_commands(["REGISTER D 12000 10000", "HOLD D 600"])
    send_readings(["D 2 6600 11950", "D 1 6000 11950"])
    expect command("STATUS D").ends_with(" held=600\n")
    send_commands(["HOLD D 604800"])
    expect command("STATUS D").ends_with(" hold=604800 held=600\n")
    send_commands(["HOLD D 0"])
    if each(false, true) { restart(:kill) }
    expect command("STATUS D").ends_with(" percent=97.5\n") and announcements(since) == ""
    send_readings(["D 3 6601 11950"])
    expect announcements(since) == "RECOVERED D level=11950 time=6601\n"
  })
}

test "WAITING says what keeps each well, until the crew can pack up" {
  with_server(() => {
    expect command("WAITING").starts_with("ERR no_wells ")
    send_readings(["A 1 4000 12000"])
    send_commands(["HOLD A 600"])
    expect_waiting("A unregistered")
    send_commands(["REGISTER A 12000 10000 5000"])
    expect_waiting("A before_shutoff")
    send_readings(["A 2 5100 12040", "A 3 5200 11000"])
    expect_waiting("A rising short=900")
    send_readings(["A 4 6000 11900", "A 7 6599 11910"])
    expect_waiting("A holding left=1")
    send_readings(["A 5 6200 11899", "A 6 6400 11905"])
    restart(:kill)
    send_readings(["A 8 6999 11920", "A 9 7000 11920"])
    expect command("WAITING") == "OK 0\n"

    send_commands(["REGISTER B 12119 10000 5000", "HOLD B 600"])
    expect_waiting("B no_readings")
    send_readings(["B 1 6000 11950", "B 2 6600 11950"])
    expect_waiting("B rising short=64")
    send_commands(["REGISTER B 12000 10000 5000"])
    expect_waiting("B next_reading")
    send_readings(["B 2 6600 11950", "B 3 6660 11950"])

    send_commands(["REGISTER C 12000 10000 5000", "HOLD C 600"])
    send_readings(["C 900 6000 11900", "C 0 6300 11910", "C 1 6600 11920"])
    expect_waiting("C check_logger")
    send_commands(["RESYNC C"])
    expect_waiting("C next_reading")
    send_readings(["C 2 6660 11920"])

    send_commands(["REGISTER D 12000 10000", "HOLD D 600"])
    send_readings(["D 2 6600 11950", "D 1 6000 11950"])
    send_commands(["HOLD D 604800"])
    expect_waiting("D holding left=604200")
    send_commands(["HOLD D 0"])
    send_readings(["D 3 6601 11950"])

    send_commands(["REGISTER F 12000 10000 5000", "HOLD F 600"])
    send_readings(["F 1 6000 11899", "F 2 6000 11900", "F 3 6600 11900", "E 1 6000 5"])
    records = journal_size()
    expect command("WAITING") == "OK 2\nE unregistered\nF holding left=600\n"
    expect journal_size() == records
  })
}

test "WAITING shows a well that has stalled because its logger's clock was set back" {
  with_server(() => {
    since = checkpoint()
    send_commands(["REGISTER F 12000 10000 1800000000"])
    for count in 0..500 {
      send_readings(["F {count} {1_800_000_000 + 60 * count} 10500"])
    }

    send_readings(["F 0 1800030000 11000"])
    send_commands(["RESYNC F"])
    send_readings(["F 1 1800022860 11950"])
    expect_waiting("F check_logger")
    send_commands(["RESYNC F"])
    expect_waiting("F next_reading")
    expect announcements(since) == ""
    send_readings(["F 2 1800022920 11950"])
    expect announcements(since) == "RECOVERED F level=11950 time=1800022920\n"
  })
}

test "WAITING goes on showing a stall, through a late reading, a copy and a restart" {
  with_server(() => {
    since = checkpoint()
    send_commands(["REGISTER G 12000 10000 5000"])
    send_readings(["G 5 5300 10500", "G 3 5180 10300"])
    expect_waiting("G rising short=1400")
    send_readings(["G 20000 5360 10500"])
    for datagram in ["G 7 5420 11950", "G 4 5240 10400", "G 5 5300 10500"] {
      send_readings([datagram])
      expect_waiting("G check_logger")
    }

    restart(each(Stop.all))
    expect_waiting("G check_logger")
    send_readings(["G 8 5480 11000"])
    send_commands(["RESYNC G"])
    expect_waiting("G rising short=900")
    expect announcements(since) == ""
  })
}

test "no command but RESYNC hides a stall, even one that began while the well was dropped" {
  with_server(() => {
    send_readings(["G 5 5300 10500"])
    send_commands(["DROP G"])
    send_readings([each("G 5 5301 10500", "G 6 5299 10500", "G 32773 0 10500")])
    send_commands(["REGISTER G 13000 10000 9000", "HOLD G 600", "REGISTER G 12000 10000"])
    expect_waiting("G check_logger")
    send_commands(["RESYNC G"])
    restart(:kill)
    expect_waiting("G rising short=1400")
  })
}

test "a reading that isn't ahead by either number or time just looks late" {
  with_server(() => {
    send_commands(["REGISTER C 12000 10000"])
    send_readings(["C 500 6000 10500"])
    send_readings([each("C 0 10 11950", "C 500 6000 11950", "C 499 6000 11950", "C 33269 0 11950")])
    expect_waiting("C rising short=1400")
  })
}

test "DROP takes a well off the test until it's registered, even across a restart" {
  with_server(() => {
    since = checkpoint()
    stop = each(Stop.all)
    expect command("DROP OW1").starts_with("ERR unknown_well ")
    expect command("DROP a/b").starts_with("ERR bad_id ")
    expect command("STATUS") == "OK 0\n"

    send_commands(["REGISTER OW11 12000 10000 5000", "REGISTER OW1 12000 10000 5000"])
    send_readings(["BARO 1 5100 10130"])
    expect command("WAITING") == "OK 3\nBARO unregistered\nOW1 no_readings\nOW11 no_readings\n"
    send_commands(["DROP OW11", "DROP BARO"])
    expect_waiting("OW1 no_readings")
    expect command("STATUS")
      == "OK 1\nOW1 recovering readings=0 static=12000 shutoff=10000 shutoff_at=5000\n"
    expect_unknown("OW11")

    send_readings(["BARO 2 5160 10131"])
    restart(stop)
    send_readings(["BARO 3 5220 10131"])
    expect_waiting("OW1 no_readings")
    expect announcements(since) == ""

    first = "RECOVERED OW1 level=11950 time=6000\n"
    send_readings(["OW1 1 6000 11950"])
    expect announcements(since) == first and command("WAITING") == "OK 0\n"

    send_commands(["REGISTER OW2 12000 10000 5000", "DROP OW2"])
    send_readings(["OW2 1 6000 11950"])
    expect announcements(since) == first and command("WAITING") == "OK 0\n"

    send_commands(["DROP OW1"])
    expect command("STATUS") == "OK 0\n"
    expect command("WAITING") == "ERR no_wells every well has been dropped\n"

    expect command("REGISTER OW11 8000 9000").starts_with("ERR no_drawdown ")
    expect command("STATUS") == "OK 0\n"
    send_commands(["REGISTER OW11 9000 8000 5000"])
    restart(stop)
    expect_waiting("OW11 no_readings")
    send_readings(["OW11 1 6100 8950"])
    expect announcements(since) == first + "RECOVERED OW11 level=8950 time=6100\n"
  })
}

test "a well that was dropped by mistake comes back with its hold and all its readings" {
  with_server(() => {
    since = checkpoint()
    send_commands(["REGISTER A 12000 10000 5000", "HOLD A 600"])
    send_readings(["A 1 6000 11950"])
    send_commands(["DROP A"])
    send_readings(["A 3 6600 11970", "A 2 6300 11960", "A 3 6600 11970"])
    expect_unknown("A")
    expect journal_size() == 6

    if each(false, true) { restart(:kill) }
    send_commands(["REGISTER A 12000 10000 5000"])
    expect command("READINGS A") == "OK 3\n1 6000 11950\n3 6600 11970\n2 6300 11960\n"
    expect command("STATUS A").ends_with(" percent=98.5 hold=600 held=600\n")
    send_readings(["A 3 6600 11970"])
    expect_waiting("A next_reading")
    expect announcements(since) == ""
    send_readings(["A 4 6660 11970"])
    expect announcements(since) == "RECOVERED A level=11970 time=6660\n"
  })
}

test "a dropped well that had been announced comes back as it was, and isn't announced again" {
  with_server(() => {
    since = checkpoint()
    send_commands(["REGISTER A 12000 10000"])
    send_readings(["A 1 6000 11950"])
    before = command("STATUS")
    send_commands(["DROP A"])
    expect command("REGISTER A 13000 10000").starts_with("ERR already_recovered ")
    if each(false, true) { restart(:kill) }
    expect_unknown("A")

    send_commands(["REGISTER A 12000 10000"])
    expect command("STATUS") == before and command("WAITING") == "OK 0\n"
    send_readings(["A 1 6000 11950", "A 2 6060 11960"])
    expect announcements(since) == "RECOVERED A level=11950 time=6000\n"
  })
}

test "refusing an announced well's new levels shows the registration that brings it back" {
  with_server(() => {
    since = checkpoint()
    refusal = "ERR already_recovered its levels can't change once it has been announced"
    send_commands(["REGISTER H 12000 10000 5000"])
    send_readings(["H 1 6000 11950"])
    send_commands(["DROP H"])
    expect command("REGISTER H 12000 10000")
      == "{refusal} static=12000 shutoff=10000 shutoff_at=5000\n"
    expect command("STATUS") == "OK 0\n"
    send_commands(["REGISTER H 12000 10000 5000"])
    expect command("READINGS H") == "OK 1\n1 6000 11950\n"

    send_commands(["REGISTER I 0 -2000"])
    send_readings(["I 1 6000 -50"])
    expect command("REGISTER I 0 -3000") == "{refusal} static=0 shutoff=-2000\n"
    expect announcements(since)
      == "RECOVERED H level=11950 time=6000\nRECOVERED I level=-50 time=6000\n"
  })
}

test "whatever its registration, what the server says is enough to get a dropped well back" (
  registered: Drawdown,
  is_announced: Bool,
) {
  with_server(() => {
    time = registered.shutoff_time.map(seconds => " {seconds}") else ""
    send_commands(["REGISTER A {registered.static_level} {registered.shutoff_level}{time}"])
    level = if is_announced { registered.static_level } else { registered.shutoff_level }
    send_readings(["A 1 {Int.max_value()} {level}"])
    before = command("READINGS A")
    send_commands(["DROP A"])
    restart(:kill)

    // The operator guesses, and then sends any numbers that the reply gives.
    reply = command("REGISTER A 2 1")
    numbers = reply.words().filter_map(word => word.cut('=').1)
    if reply != "OK\n" { send_commands(["REGISTER A {numbers.join(" ")}"]) }
    expect command("READINGS A") == before
  })
}

test "a shutdown doesn't wait for an idle operator" {
  with_server(() => {
    expect command("STATUS") == "OK 0\n"
    since = checkpoint()
    send_sigterm()
    expect since.exit_codes() == [0] and checkpoint().at - since.at < 1000
  })
}

test "a restart keeps the wells, knows copies, and doesn't announce again" {
  with_server(() => {
    send_commands(["REGISTER OW1 12000 10000"])
    send_readings(["OW1 65535 100 10000", "OW1 0 110 11900", "OW2 7 100 500"])
    before = command("STATUS")
    since = checkpoint()
    restart(each(Stop.all))
    send_readings(["OW1 0 110 11900"])
    expect command("STATUS") == before
    expect since.was_logged(`well restored well="OW1" stage="recovered" readings=2`)
    send_readings(["OW1 1 120 11990"])
    expect not since.output().contains("RECOVERED")
  })
}

test "a restart keeps late readings, in their order of arrival" {
  with_server(() => {
    send_readings(["OW1 1 103 30", "OW1 65535 101 10", "OW1 1 103 31", "OW1 2 104 40"])
    restart(each(Stop.all))
    expect command("READINGS OW1") == "OK 4\n1 103 30\n65535 101 10\n1 103 31\n2 104 40\n"
  })
}

test "after a restart, a well is judged by its corrected levels, and not by refused ones" {
  with_server(() => {
    since = checkpoint()
    stop = each(Stop.all)
    send_commands(["REGISTER OW1 11000 10000", "REGISTER OW1 12000 10000"])
    restart(stop)
    send_readings(["OW1 1 100 11000"])
    expect announcements(since) == ""
    send_readings(["OW1 2 110 11900"])
    expect command("REGISTER OW1 13000 10000").starts_with("ERR already_recovered ")

    restart(stop)
    send_readings(["OW1 3 120 13000"])
    expect command("STATUS OW1").contains(" static=12000 ")
    expect announcements(since) == "RECOVERED OW1 level=11900 time=110\n"
  })
}

test "a second server refuses data that's in use, and the first carries on" {
  with_server(() => {
    send_readings(["OW1 1 100 10"])
    expect refused_start() == 3
    send_readings(["OW1 2 110 20"])
    restart(:kill)
    expect command("READINGS OW1") == "OK 2\n1 100 10\n2 110 20\n"
  })
}

test "the server refuses a journal that's damaged or cut short, and leaves it to be mended" {
  with_server(() => {
    for count in 0..4 { send_readings(["OW{count} 1 100 10"]) }

    before = command("STATUS")
    send_sigterm()
    intact = read_file_bytes(journal_file) else panic("there's no journal")
    at = intact.find_bytes("OW{each(0..4)}") else panic("a reading isn't in the journal")
    var damaged = copy intact
    if each(true, false) { damaged[at] = 'X' } else { damaged.truncate(at) }
    write_file(journal_file, damaged)
    expect refused_start() == 4
    expect read_file_bytes(journal_file) == damaged

    write_file(journal_file, intact)
    start([])
    expect command("STATUS", connection: "later") == before
  })
}

test "the server refuses a record that it can't read, rather than skip it" {
  with_server(() => {
    send_readings(["OW1 1 100 10"])
    send_sigterm()
    whole = bytes.encode(Entry.heard("OW1", Reading { sequence: 2, time: 110, level: 20 }))
    record = match each(0..4) {
      0 => copy "not an entry".bytes
      1 => copy whole[..whole.size - 1]
      2 => whole + [0]
      else => whole.replace("OW1", "OW/")
    }

    plant_records([record])
    expect refused_start() == 4
  })
}

test "the server refuses a record that changes an announced well's levels" {
  with_server(() => {
    send_commands(["REGISTER OW1 12000 10000"])
    send_readings(["OW1 1 100 11900"])
    send_sigterm()
    changed = Drawdown { static_level: 13_000, shutoff_level: 10_000 }
    plant_records([bytes.encode(Entry.registered("OW1", changed))])
    expect refused_start() == 4
  })
}

test "the server refuses a record that resyncs a well with no readings" {
  with_server(() => {
    send_commands(["REGISTER OW1 12000 10000"])
    send_sigterm()
    plant_records([bytes.encode(Entry.resynced(each("OW1", "OW2")))])
    expect refused_start() == 4
  })
}

test "the server refuses a record that gives a hold to an unknown or an announced well" {
  with_server(() => {
    send_commands(["REGISTER OW1 12000 10000"])
    send_readings(["OW1 1 100 11900"])
    send_sigterm()
    plant_records([bytes.encode(Entry.hold_set(each("OW1", "OW2"), 600))])
    expect refused_start() == 4
  })
}

test "the server refuses a record that drops an unknown or a dropped well" {
  with_server(() => {
    send_commands(["REGISTER OW1 12000 10000", "DROP OW1"])
    send_sigterm()
    plant_records([bytes.encode(Entry.dropped(each("OW1", "OW2")))])
    expect refused_start() == 4
  })
}

test "a journal in the first layout still opens, and shows the same statuses" {
  records: List<Text> = [
    "c28889414182a051c78219e02e191027",            // REGISTER A 12000 10000
    "c28207414183447cd8c62bd319e02e19e80301",      // A 1 1000 12000
    "c28207414183447cd8c62bd319102719881302",      // A 2 5000 10000
    "c28207414283447cd8c62bd3191027198813198813",  // B 5000 5000 10000
    "c28889414282a051c78219e02e191027",            // REGISTER B 12000 10000
    "c28207414283447cd8c62bd319f82a19c41300",      // B 0 5060 11000
  ]

  with_server(() => {
    since = checkpoint()
    upgrade_from(records)
    common = "time=5000 static=12000 shutoff=10000 residual=2000 percent=0.0"
    expect command("STATUS") == """
      OK 2
      A recovered readings=2 level=10000 sequence=2 {common} recovered_at=1000
      B recovering readings=2 level=10000 sequence=5000 {common}

      """
    send_commands(["REGISTER A 12000 10000"])
    expect announcements(since) == ""
  })
}

test "a journal from before DROP still opens, and shows the same status" {
  records: List<Text> = [
    "c28889414183a051bc7dc78219e02e198813191027",  // REGISTER A 12000 10000 5000
    "c235144141195802",                            // HOLD A 600
    "c28207414183447cd8c62bd3197c2e197017198403",  // A 900 6000 11900
    "c28207414183447cd8c62bd319862e199c1800",      // A 0 6300 11910
    "c190194141",                                  // RESYNC A
  ]

  with_server(() => {
    upgrade_from(records)
    expect command("STATUS")
      == "OK 1\nA recovering readings=2 level=11910 sequence=0 time=6300 static=12000"
        + " shutoff=10000 shutoff_at=5000 residual=90 percent=95.5 hold=600 held=300\n"
  })
}

test "an upgrade keeps the latest reading that an earlier build took from a clock set back" {
  records: List<Text> = [
    "c28889414a83a051bc7dc78219e02e198813191027",  // REGISTER J 12000 10000 5000
    "c28207414a83447cd8c62bd319042919701701",      // J 1 6000 10500
    "c28207414a83447cd8c62bd319ae2e19661702",      // J 2 5990 11950
    "c28889414b83a051bc7dc78219e02e198813191027",  // REGISTER K 12000 10000 5000
    "c28207414b83447cd8c62bd319042919701701",      // K 1 6000 10500
    "c28207414b83447cd8c62bd319a02819661719f401",  // K 500 5990 10400
    "c28207414b83447cd8c62bd319ae2e19ac1702",      // K 2 6060 11950
    "c28889414b83a051bc7dc78219c832198813191027",  // REGISTER K 13000 10000 5000
  ]

  with_server(() => {
    since = checkpoint()
    upgrade_from(records)
    expect command("STATUS")
      == "OK 2\n"
        + "J recovered readings=2 level=11950 sequence=2 time=5990 static=12000 shutoff=10000"
        + " shutoff_at=5000 residual=50 percent=97.5 recovered_at=5990\n"
        + "K recovering readings=3 level=10400 sequence=500 time=5990 static=13000 shutoff=10000"
        + " shutoff_at=5000 residual=2600 percent=13.3\n"
    expect_waiting("K check_logger")

    send_readings(["J 3 6100 11960", "K 501 5980 12900"])
    restart(each(Stop.all))
    expect command("STATUS J").ends_with(" recovered_at=5990\n")
    expect command("STATUS K").contains(" readings=4 level=10400 ")
    expect announcements(since) == ""
  })
}

test "an upgrade keeps a reading older if it was too far ahead, or from an earlier lap" {
  records: List<Text> = [
    "c28207414c83447cd8c62bd319102718641864",      // L 100 100 10000
    "c28207414c83447cd8c62bd3191027193075193075",  // L 30000 30000 10000
    "c28207414c83447cd8c62bd31910271960ea1960ea",  // L 60000 60000 10000
    "c28207414c83447cd8c62bd319102719e8fd19e8fd",  // L 65000 65000 10000
    "c28889414c83a051bc7dc78219e02ee0191027",      // REGISTER L 12000 10000
    "c28207414c83447cd8c62bd319e02e0000",          // L 0 0 12000
    "c28207414d83447cd8c62bd319102719282301",      // M 1 9000 10000
    "c28207414d83447cd8c62bd3197427192723190204",  // M 1026 8999 10100
    "c28207414d83447cd8c62bd319d82705190104",      // M 1025 5 10200
  ]

  with_server(() => {
    upgrade_from(records)
    expect command("STATUS L").contains(" recovering readings=5 level=10000 sequence=65000 ")
    expect command("STATUS M").contains(" readings=3 level=10200 sequence=1025 ")
  })
}

test "copies, queries and refused requests don't grow the journal" {
  with_server(() => {
    datagrams = ["OW1 2 110 11900", "OW1 1 100 11000"]
    send_commands(["REGISTER OW1 12000 10000"])
    send_readings(datagrams)
    if each(false, true) { restart(:kill) }
    send_readings(datagrams)
    expect command("REGISTER OW1 13000 10000").starts_with("ERR already_recovered ")
    expect command("STATUS").starts_with("OK 1\n") and command("READINGS OW1").starts_with("OK 2\n")
    expect journal_size() == 3
  })
}

test "while the disk fails nothing is acknowledged or announced, and then a copy brings both" {
  with_server(() => {
    send_commands(["REGISTER OW1 12000 10000"])
    since = checkpoint()
    set_disk_fault(each(:full, :error))
    expect radio("OW1 1 100 11900") == ""
    wait(10s)
    expect since.output() == ""

    set_disk_fault(:ok)
    wait(10s)
    expect radio("OW1 1 100 11900") == "OK OW1 1\n"
    expect since.output() == "RECOVERED OW1 level=11900 time=100\n"
  })
}

test "a shutdown during a slow sync still announces the well" {
  with_server(() => {
    send_commands(["REGISTER OW1 12000 10000"])
    since = checkpoint()
    set_disk_fault(:slow(2s))
    expect radio("OW1 1 100 11900") == ""
    send_sigterm()
    expect since.output() == "RECOVERED OW1 level=11900 time=100\n" and since.exit_codes() == [0]
  })
}

test "a recovery whose sync outlasts its reply is announced as soon as it's on disk" {
  with_server(() => {
    send_commands(["REGISTER OW1 12000 10000"])
    since = checkpoint()
    set_disk_fault(each(:slow(8s), :error))
    expect radio("OW1 1 100 11900") == ""
    wait(6s)
    expect since.output() == ""

    set_disk_fault(:ok)
    wait(30s)
    expect since.output() == "RECOVERED OW1 level=11900 time=100\n"
  })
}

test "a recovery that's waiting for the disk is still announced if its well is dropped" {
  with_server(() => {
    send_commands(["REGISTER OW1 12000 10000"])
    since = checkpoint()
    set_disk_fault(:slow(30s))
    expect radio("OW1 1 100 11900") == ""
    expect write_bytes("operator", "DROP OW1\n", 15s).bytes().starts_with("ERR unavailable ")
    expect since.output() == ""

    set_disk_fault(:ok)
    wait(60s)
    expect_unknown("OW1")
    expect since.output() == "RECOVERED OW1 level=11900 time=100\n"
  })
}

test "a shutdown just after the disk has mended still announces the well" {
  with_server(() => {
    send_commands(["REGISTER OW1 12000 10000"])
    since = checkpoint()
    set_disk_fault(each(:slow(8s), :error))
    expect radio("OW1 1 100 11900") == ""
    wait(6s)
    set_disk_fault(:ok)
    wait(each(0s, 1s, 3s, 30s))
    restart(:sigterm)
    send_readings(["OW1 1 100 11900"])
    expect announcements(since) == "RECOVERED OW1 level=11900 time=100\n"
  })
}

test "a shutdown during which the disk mends still announces the well" {
  with_server(() => {
    send_commands(["REGISTER OW1 12000 10000"])
    since = checkpoint()
    set_disk_fault(:error)
    expect radio("OW1 1 100 11900") == ""
    wait(6s)
    tasks.all(send_sigterm, () => {
      wait(2s)
      set_disk_fault(:ok)
    })

    expect since.output() == "RECOVERED OW1 level=11900 time=100\n" and since.exit_codes() == [0]
  })
}

test "a shutdown doesn't wait for ever on a disk that stays broken, and announces nothing" {
  with_server(() => {
    send_commands(["REGISTER OW1 12000 10000"])
    since = checkpoint()
    set_disk_fault(:error)
    expect radio("OW1 1 100 11900") == ""
    expect write_bytes("operator", "STATUS OW1\n", 10s).bytes().starts_with("ERR unavailable ")

    stopping = checkpoint()
    send_sigterm()
    expect checkpoint().at - stopping.at < 15_000 and since.output() == ""
    expect since.was_logged(`recovery was never announced well="OW1"`) and since.exit_codes() == [1]
  })
}

test "a recovery that can't be printed isn't logged as announced" {
  with_server(() => {
    send_sigterm()
    process = start_command("--data data --loggers 127.0.0.1:8091 --operator 127.0.0.1:8090")
    wait(1s)
    send_commands(["REGISTER OW1 12000 10000"])
    process.close_output()
    send_readings(["OW1 1 100 11900"])
    expect command("STATUS OW1").contains(" recovered ")

    process.signal(:term)
    code = process.wait_for_exit(15s)
    expect not process.stderr().contains("recovery announced")
    expect process.stderr().contains(`error: recovery was never announced well="OW1"`) and code == 1
  })
}

test "whatever fails, no acknowledged reading is lost and no well is announced twice" {
  with_server(() => {
    ids: List<Text> = ["OW1", "OW2"]
    for id in ids { send_commands(["REGISTER {id} 12000 10000"]) }

    since = checkpoint()
    replies = simulate(() => tasks.map(ids, id => radio("{id} 1 100 11900", logger: id)))
    power_loss()
    start([])
    for at, id in ids {
      was_announced = since.output().contains("RECOVERED {id} ")
      if replies[at] != "" or was_announced {
        // The power may fail before a write that standard output refused is tried again.
        expect was_announced or since.was_logged("announcement is waiting for standard output")
        expect command("STATUS {id}", connection: "later").contains(" recovered readings=1 ")
      }

      send_readings(["{id} 1 100 11900", "{id} 2 110 11950"])
      expect command("STATUS {id}", connection: "later").contains(" recovered readings=2 ")
      expect since.output().count("RECOVERED {id} ") <= 1
    }
  })
}

test "whatever fails, an acknowledged correction or late reading is kept" {
  with_server(() => {
    send_commands(["REGISTER OW1 11000 10000"])
    send_readings(["OW1 5 150 10500"])
    (corrected, late) = simulate(
      () => tasks.all(() => command("REGISTER OW1 12000 10000 150"), () => radio("OW1 4 140 10400"))
    )
    power_loss()
    start([])
    status = command("STATUS OW1", connection: "later")
    expect status.contains(" level=10500 ")
    if corrected == "OK\n" {
      expect status.contains(" static=12000 shutoff=10000 shutoff_at=150 ")
    }

    if late != "" {
      expect command("READINGS OW1", connection: "later") == "OK 2\n5 150 10500\n4 140 10400\n"
    }
  })
}

test "whatever fails, an acknowledged RESYNC is kept, and announces nothing" {
  with_server(() => {
    send_commands(["REGISTER OW1 12000 10000"])
    send_readings(["OW1 500 100 10000", "OW1 0 110 11950"])
    since = checkpoint()
    reply = simulate(() => command("RESYNC OW1"))
    power_loss()
    start([])
    status = command("STATUS OW1", connection: "later")
    expect status.contains(" recovering readings=2 ") and not since.output().contains("RECOVERED")
    if reply == "OK\n" { expect status.contains(" level=11950 ") }
  })
}

test "whatever fails, an acknowledged hold is kept, and announces nothing" {
  with_server(() => {
    send_readings(["OW1 1 100 11900", "OW1 2 700 11900"])
    send_commands(["REGISTER OW1 12000 10000"])
    since = checkpoint()
    reply = simulate(() => command("HOLD OW1 600"))
    power_loss()
    start([])
    status = command("STATUS OW1", connection: "later")
    expect status.contains(" recovering readings=2 ") and not since.output().contains("RECOVERED")
    if reply == "OK\n" { expect status.ends_with(" hold=600 held=600\n") }
  })
}

test "whatever fails, an acknowledged DROP is kept, and no later reading announces its well" {
  with_server(() => {
    send_commands(["REGISTER OW1 12000 10000", "REGISTER OW2 12000 10000"])
    other = command("STATUS OW2")
    since = checkpoint()
    (dropped, acknowledged) = simulate(() => (command("DROP OW1"), radio("OW1 1 100 11900")))
    power_loss()
    start([])
    expect command("STATUS OW2", connection: "later") == other
    if dropped == "OK\n" {
      // The first reading's acknowledgment may still be on its way, so this has its own socket.
      expect radio("OW1 2 110 11950", logger: "later-logger") == "OK OW1 2\n"
      expect command("STATUS", connection: "later") == other
      expect not since.output().contains("RECOVERED")
    }

    expect command("REGISTER OW1 12000 10000", connection: "later") == "OK\n"
    if acknowledged != "" {
      expect command("READINGS OW1", connection: "later").contains("\n1 100 11900\n")
    }
  })
}

// Only the end of the process can lose an announcement, as NOTES.md says.
test "unless the server dies, a well that shows as recovered has been announced" {
  with_server(() => {
    ids: List<Text> = ["OW1", "OW2"]
    for id in ids { send_commands(["REGISTER {id} 12000 10000"]) }

    since = checkpoint()
    simulate(except: [:crash, :power_loss], () => {
      _ = tasks.map(ids, id => radio("{id} 1 100 11900", logger: id))

      // This has to be inside, since the end of a simulation kills a server whose sync has failed.
      wait(20s)
    })

    output = since.output()
    restart(:sigterm)
    for id in ids {
      is_recovered = command("STATUS {id}").contains(" recovered ")
      expect output.count("RECOVERED {id} ") == if is_recovered { 1 } else { 0 }
    }
  })
}

fn take_step(step: Step, logger: Str = "logger", connection: Str = "operator") -> Text {
  if step is :send(_, _, _) {
    radio(step.message(), logger)
  } else {
    command(step.message(), connection)
  }
}

// The model knows nothing of restarts, since they should change nothing.
type Event = step(Step) | restart(Stop)

fn compare_with_model(events: [Event]) {
  with_server(() => {
    since = checkpoint()
    var expected = Model {}
    for event in events {
      match event {
        :step(step) => expect take_step(step) == expected.reply_to(step)
        :restart(stop) => restart(stop)
      }

      expect announcements(since) == expected.announcements
    }
  })
}

const read_everything: List<Event> = [
  :step(:waiting),
  :step(:all_statuses),
  :step(:status(:east)),
  :step(:status(:west)),
  :step(:readings(:east, false)),
  :step(:readings(:west, false)),
]

test "the server agrees with a plain model" (steps: List<Step>) {
  compare_with_model(steps.map(step => Event.step(step)) + read_everything)
}

// Few random steps get as far as a hold that's met, so here the wells begin with one.
test "the server agrees with the model on wells that have holds" (
  survey: Survey,
  patience: Patience,
  steps: List<Step>,
) {
  setup = Name.all.flat_map(name => [Step.register(name, survey), Step.hold(name, patience)])
  compare_with_model((setup + steps).map(step => Event.step(step)) + read_everything)
}

// Few random steps stall a well and then look at it, so here any two readings are followed by all
// the rest, and WAITING follows each.
test "the server agrees with the model on WAITING's reasons, after any two readings" {
  var turns: List<Turn> = [each(Turn.all), each(Turn.all)]
  turns.extend(Turn.all)
  sends = turns.flat_map(turn => [Step.send(:east, turn, :nearly), Step.waiting])
  compare_with_model(([Step.register(:east, :timed)] + sends).map(step => Event.step(step)))
}

// Few random steps bring a dropped well back, so here the steps are on both sides of that.
test "the server agrees with the model on wells that are dropped and registered again" (
  survey: Survey,
  before: List<Step>,
  meanwhile: List<Step>,
  after: List<Step>,
) {
  registrations = Name.all.map(name => Step.register(name, survey))
  drops = Name.all.map(name => Step.drop(name))
  steps = registrations + before + drops + meanwhile + registrations + after
  compare_with_model(steps.map(step => Event.step(step)) + read_everything)
}

test "the server agrees with the model if it's restarted between steps" (
  runs: List<(List<Step>, Stop)>,
) {
  set_time_limit(120s)
  compare_with_model(
    runs.flat_map(
      ((steps, stop)) => steps.map(step => Event.step(step)) + [:restart(stop)] + read_everything
    )
  )
}

// Where a logger's counter and clock begin, each time that it's started.
data LoggerStart { sequence: u16, time: u32 }

test "however a logger restarts, after RESYNC its well follows it and is announced once" (
  first: LoggerStart,
  later: List<LoggerStart>,
) {
  with_server(() => {
    since = checkpoint()
    send_commands(["REGISTER OW1 12000 0"])
    starts = [first] + later
    var count = 0
    for at, begun in starts {
      for step in 0..3 {
        // No two levels are the same, and the water is only back once the last start is reached.
        count += 1
        level = if at == later.size { 12_000 + count } else { -count }
        (sequence, time) = ((Int(begun.sequence) + step) % 65_536, Int(begun.time) + step)
        send_readings(["OW1 {sequence} {time} {level}"])
        if step == 0 { send_commands(["RESYNC OW1"]) }
        expect command("STATUS OW1")
          .contains(" readings={count} level={level} sequence={sequence} time={time} ")
      }
    }

    expect announcements(since).count("RECOVERED OW1 ") == 1
  })
}

// Each caller takes its steps in turn, while the others take theirs. The east well has to end up on
// the test, since its status says whether it should have been announced.
fn check_concurrent(callers: List<List<Step>>) {
  with_server(() => {
    since = checkpoint()
    pace = Timing { gaps: [0s, 0s, 1ms, 150ms] }
    calls = simulate(
      only: [],
      () => concurrency_check.merge(tasks.map_index(callers.size, caller => {
        callers[caller].map(
          step => concurrency_check.call(
            step,
            pace,
            step_taken => take_step(step_taken, "logger-{caller}", "operator-{caller}"),
          )
        )
      })),
    )

    violation = concurrency_check.find_violation(Model {}, calls, (expected, call) => {
      reply = expected.reply_to(call.request)
      call.result == reply
    })

    expect violation is none

    is_recovered = command("STATUS east").contains(" recovered ")
    expect since.output().count("RECOVERED east ") == if is_recovered { 1 } else { 0 }
  })
}

test "some order of concurrent readings and queries explains every reply" {
  check_concurrent([
    [:send(:east, :before_wrap, :nearly), :send(:east, :at_wrap, :just_enough), :status(:east)],
    [:send(:east, :after_wrap, :above_static), :send(:east, :before_wrap, :nearly), :status(:east)],
    [:send(:east, :at_wrap, :just_enough), :status(:east), :send(:east, :last, :just_enough)],
    [:register(:east, :right), :status(:east), :register(:east, :mistyped), :status(:east)],
    [:send(:west, :at_wrap, :just_enough), :readings(:east, false), :all_statuses],
    [:resync(:east), :status(:east)],
    [:hold(:east, :one_second), :status(:east), :waiting],
  ])
}

test "some order explains drops and registrations that race with readings" {
  check_concurrent([
    [:register(:east, :right), :drop(:east), :status(:east), :register(:east, :right)],
    [:drop(:east), :waiting, :register(:east, :right), :drop(:west)],
    [:send(:east, :at_wrap, :just_enough), :send(:east, :after_wrap, :above_static), :all_statuses],
    [:send(:west, :at_wrap, :nearly), :readings(:east, false), :waiting],
  ])
}

test "some order explains readings by a changed clock that race with RESYNC and WAITING" {
  check_concurrent([
    [:register(:east, :timed), :waiting, :resync(:east), :waiting],
    [:send(:east, :at_wrap, :nearly), :send(:east, :clock_back, :just_enough), :waiting],
    [:send(:east, :clock_ahead, :nearly), :send(:east, :first, :above_static), :waiting],
    [:send(:east, :after_wrap, :nearly), :status(:east)],
  ])
}
