// What goes in the journal, and the journals that the server won't start on.
import bytes
import server/scenarios { read_file_bytes, send_sigterm, start, write_file }
import ../drawdown { Drawdown }
import ../journal { Entry }
import ../main {
  command, journal_size, plant_records, refused_start, restart, send_commands, send_readings,
  with_server,
}
import ../reading { Reading }

with scenarios

const journal_file = "data/journal.0"

test "copies, queries and refused requests don't grow the journal" {
  with_server(() => {
    datagrams = ["OW1 2 110 11900", "OW1 1 100 11000"]
    send_commands(["REGISTER OW1 12000 10000"])
    send_readings(datagrams)
    if each(false, true) { restart(:kill) }
    send_readings(datagrams)
    expect command("REGISTER OW1 13000 10000").starts_with("ERR already_recovered ")
    expect command("STATUS").starts_with("OK 1\n") and command("READINGS OW1").starts_with("OK 2\n")
    expect journal_size() == 3
  })
}

test "the server refuses a journal that's damaged or cut short, and leaves it to be mended" {
  with_server(() => {
    for count in 0..4 { send_readings(["OW{count} 1 100 10"]) }

    before = command("STATUS")
    send_sigterm()
    intact = read_file_bytes(journal_file) else panic("there's no journal")
    at = intact.find_bytes("OW{each(0..4)}") else panic("a reading isn't in the journal")
    var damaged = copy intact
    if each(true, false) { damaged[at] = 'X' } else { damaged.truncate(at) }
    write_file(journal_file, damaged)
    expect refused_start() == 4
    expect read_file_bytes(journal_file) == damaged

    write_file(journal_file, intact)
    start([])
    expect command("STATUS", connection: "later") == before
  })
}

test "the server refuses a record that it can't read, rather than skip it" {
  with_server(() => {
    send_readings(["OW1 1 100 10"])
    send_sigterm()
    whole = bytes.encode(Entry.heard("OW1", Reading { sequence: 2, time: 110, level: 20 }))
    record = match each(0..4) {
      0 => copy "not an entry".bytes
      1 => copy whole[..whole.size - 1]
      2 => whole + [0]
      else => whole.replace("OW1", "OW/")
    }

    plant_records([record])
    expect refused_start() == 4
  })
}

test "the server refuses a record that changes an announced well's levels" {
  with_server(() => {
    send_commands(["REGISTER OW1 12000 10000"])
    send_readings(["OW1 1 100 11900"])
    send_sigterm()
    changed = Drawdown { static_level: 13_000, shutoff_level: 10_000 }
    plant_records([bytes.encode(Entry.registered("OW1", changed))])
    expect refused_start() == 4
  })
}

test "the server refuses a record that resyncs a well with no readings" {
  with_server(() => {
    send_commands(["REGISTER OW1 12000 10000"])
    send_sigterm()
    plant_records([bytes.encode(Entry.resynced(each("OW1", "OW2")))])
    expect refused_start() == 4
  })
}

test "the server refuses a record that gives a hold to an unknown or an announced well" {
  with_server(() => {
    send_commands(["REGISTER OW1 12000 10000"])
    send_readings(["OW1 1 100 11900"])
    send_sigterm()
    plant_records([bytes.encode(Entry.hold_set(each("OW1", "OW2"), 600))])
    expect refused_start() == 4
  })
}

test "the server refuses a record that drops an unknown or a dropped well" {
  with_server(() => {
    send_commands(["REGISTER OW1 12000 10000", "DROP OW1"])
    send_sigterm()
    plant_records([bytes.encode(Entry.dropped(each("OW1", "OW2")))])
    expect refused_start() == 4
  })
}

test "a restart keeps every well that was saved, even beyond the room for new ones" {
  with_server(() => {
    send_sigterm()
    drawdown = Drawdown { static_level: 12_000, shutoff_level: 10_000 }
    plant_records(
      List.filled_by(2_001, number => bytes.encode(Entry.registered("OW{number}", drawdown)))
    )
    start([])
    expect command("STATUS OW2000").starts_with("OK 1\n")
    expect command("REGISTER OW2001 12000 10000")
      == "ERR too_many_wells there's no room for another well\n"
  })
}
