// What the tests in src/scenes/ share. They run the real main on a simulated network, disk and
// clock, and each file there has the tests for one subject.
import server/scenarios {
  Checkpoint, close, kill, main_host, power_loss, send_sigterm, start, start_command,
  udp_connect_to, write_bytes,
}
import server/wal
import ./model { Step }

with scenarios

pub fn with_server(scenario: fn()) {
  scenarios.run(
    main,
    settings: ["--data", "data", "--loggers", "127.0.0.1:8091", "--operator", "127.0.0.1:8090"],
    scenario,
  )
}

// Sends one of the operator's commands, and returns the reply.
pub fn command(line: Str, connection: Str = "operator") -> Text {
  write_bytes(connection, "{line}\n", 1s).bytes().utf8_lossy()
}

// Sends a logger's datagram, and returns the reply, which is empty if there's none.
pub fn radio(datagram: Str, logger: Str = "logger") -> Text {
  udp_connect_to(logger, 8091)
  write_bytes(logger, datagram, 1s).bytes().utf8_lossy()
}

// Sends commands that all have to get OK.
pub fn send_commands(lines: [Str]) {
  for line in lines { expect command(line) == "OK\n" }
}

// Sends datagrams that each have to be acknowledged, with their id and sequence number.
pub fn send_readings(datagrams: [Str]) {
  for datagram in datagrams {
    expect radio(datagram) == "OK {datagram.words().list()[..2].join(" ")}\n"
  }
}

// Expects WAITING to list just this line.
pub fn expect_waiting(line: Str) { expect command("WAITING") == "OK 1\n{line}\n" }

// Expects every command that names a well, except REGISTER, not to know it.
pub fn expect_unknown(id: Str) {
  for line in ["STATUS {id}", "READINGS {id}", "HOLD {id} 600", "RESYNC {id}", "DROP {id}"] {
    expect command(line) == "ERR unknown_well no such well\n"
  }
}

pub type Stop = sigterm | kill | power_loss

fn stop_server(stop: Stop) {
  match stop {
    :sigterm => send_sigterm()
    :kill => kill()
    :power_loss => power_loss()
  }
}

pub fn restart(stop: Stop) {
  stop_server(stop)
  start([])

  // The operator's next command needs a new connection, and only an open one can be closed.
  _ = write_bytes("operator", "", 1ms)
  close("operator")
}

// The lines of the server's output that announce a well.
pub fn announcements(since: Checkpoint) -> Text {
  since.output().replace("listening on 127.0.0.1:8090\n", "")
}

// Starts another server on the same data, and returns its exit code if it refuses to serve.
pub fn refused_start() -> Int? {
  process = start_command("--data data --loggers 127.0.0.1:8093 --operator 127.0.0.1:8092")
  code = process.wait_for_exit(60s)
  if process.stdout() == "" { code } else { none }
}

// How many records the journal has.
pub fn journal_size() -> Int {
  var records = 0
  main_host().run_function(() => {
    wal.read("data", "journal", _ => {
      records += 1
      true
    }) catch e {
      panic("can't read: {e}")
    }
  })

  records
}

// Adds records to a stopped server's journal, with checksums that are right.
pub fn plant_records(records: [List<u8>]) {
  main_host().run_function(() => {
    var log = wal.open_blocking("data", "journal", _ => true) catch e { panic("can't open: {e}") }
    for record in records {
      log.append(record) catch e { panic("can't append: {e}") }
    }

    wal.ended(log)
  })
}

// Sends the message for one of the model's steps, and returns the reply.
pub fn take_step(step: Step, logger: Str = "logger", connection: Str = "operator") -> Text {
  if step is :send(_, _, _) {
    radio(step.message(), logger)
  } else {
    command(step.message(), connection)
  }
}
