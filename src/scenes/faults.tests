// Crashes, power failures, a bad disk and lost messages, at any point in a request.
import tasks
import server/scenarios { checkpoint, power_loss, start, wait }
import ../main { command, radio, restart, send_commands, send_readings, with_server }

with scenarios

test "whatever fails, no acknowledged reading is lost and no well is announced twice" {
  with_server(() => {
    ids: List<Text> = ["OW1", "OW2"]
    for id in ids { send_commands(["REGISTER {id} 12000 10000"]) }

    since = checkpoint()
    replies = simulate(() => tasks.map(ids, id => radio("{id} 1 100 11900", logger: id)))
    power_loss()
    start([])
    for at, id in ids {
      was_announced = since.output().contains("RECOVERED {id} ")
      if replies[at] != "" or was_announced {
        // The power may fail before a write that standard output refused is tried again.
        expect was_announced or since.was_logged("announcement is waiting for standard output")
        expect command("STATUS {id}", connection: "later").contains(" recovered readings=1 ")
      }

      send_readings(["{id} 1 100 11900", "{id} 2 110 11950"])
      expect command("STATUS {id}", connection: "later").contains(" recovered readings=2 ")
      expect since.output().count("RECOVERED {id} ") <= 1
    }
  })
}

test "whatever fails, an acknowledged correction or late reading is kept" {
  with_server(() => {
    send_commands(["REGISTER OW1 11000 10000"])
    send_readings(["OW1 5 150 10500"])
    (corrected, late) = simulate(
      () => tasks.all(() => command("REGISTER OW1 12000 10000 150"), () => radio("OW1 4 140 10400"))
    )
    power_loss()
    start([])
    status = command("STATUS OW1", connection: "later")
    expect status.contains(" level=10500 ")
    if corrected == "OK\n" {
      expect status.contains(" static=12000 shutoff=10000 shutoff_at=150 ")
    }

    if late != "" {
      expect command("READINGS OW1", connection: "later") == "OK 2\n5 150 10500\n4 140 10400\n"
    }
  })
}

test "whatever fails, an acknowledged RESYNC is kept, and announces nothing" {
  with_server(() => {
    send_commands(["REGISTER OW1 12000 10000"])
    send_readings(["OW1 500 100 10000", "OW1 0 110 11950"])
    since = checkpoint()
    reply = simulate(() => command("RESYNC OW1"))
    power_loss()
    start([])
    status = command("STATUS OW1", connection: "later")
    expect status.contains(" recovering readings=2 ") and not since.output().contains("RECOVERED")
    if reply == "OK\n" { expect status.contains(" level=11950 ") }
  })
}

test "whatever fails, an acknowledged hold is kept, and announces nothing" {
  with_server(() => {
    send_readings(["OW1 1 100 11900", "OW1 2 700 11900"])
    send_commands(["REGISTER OW1 12000 10000"])
    since = checkpoint()
    reply = simulate(() => command("HOLD OW1 600"))
    power_loss()
    start([])
    status = command("STATUS OW1", connection: "later")
    expect status.contains(" recovering readings=2 ") and not since.output().contains("RECOVERED")
    if reply == "OK\n" { expect status.ends_with(" hold=600 held=600\n") }
  })
}

test "whatever fails, an acknowledged DROP is kept, and no later reading announces its well" {
  with_server(() => {
    send_commands(["REGISTER OW1 12000 10000", "REGISTER OW2 12000 10000"])
    other = command("STATUS OW2")
    since = checkpoint()
    (dropped, acknowledged) = simulate(() => (command("DROP OW1"), radio("OW1 1 100 11900")))
    power_loss()
    start([])
    expect command("STATUS OW2", connection: "later") == other
    if dropped == "OK\n" {
      // The first reading's acknowledgment may still be on its way, so this has its own socket.
      expect radio("OW1 2 110 11950", logger: "later-logger") == "OK OW1 2\n"
      expect command("STATUS", connection: "later") == other
      expect not since.output().contains("RECOVERED")
    }

    expect command("REGISTER OW1 12000 10000", connection: "later") == "OK\n"
    if acknowledged != "" {
      expect command("READINGS OW1", connection: "later").contains("\n1 100 11900\n")
    }
  })
}

// Only the end of the process can lose an announcement, as NOTES.md says.
test "unless the server dies, a well that shows as recovered has been announced" {
  with_server(() => {
    ids: List<Text> = ["OW1", "OW2"]
    for id in ids { send_commands(["REGISTER {id} 12000 10000"]) }

    since = checkpoint()
    simulate(except: [:crash, :power_loss], () => {
      _ = tasks.map(ids, id => radio("{id} 1 100 11900", logger: id))

      // This has to be inside, since the end of a simulation kills a server whose sync has failed.
      wait(20s)
    })

    output = since.output()
    restart(:sigterm)
    for id in ids {
      is_recovered = command("STATUS {id}").contains(" recovered ")
      expect output.count("RECOVERED {id} ") == if is_recovered { 1 } else { 0 }
    }
  })
}
