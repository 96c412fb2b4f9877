// These tests run the real main on a simulated network and clock. Those in src/scenes/ use the
// helpers here.
import concurrency_check { Timing }
import tasks
import server/scenarios {
  Checkpoint, checkpoint, close, kill, main_host, power_loss, send_sigterm, start, start_command,
  udp_connect_to, write_bytes,
}
import server/wal
import ./model { Model, Name, Patience, Step, Survey, Turn }

with scenarios

pub fn with_server(scenario: fn()) {
  scenarios.run(
    main,
    settings: ["--data", "data", "--loggers", "127.0.0.1:8091", "--operator", "127.0.0.1:8090"],
    scenario,
  )
}

// Sends one of the operator's commands, and returns the reply.
pub fn command(line: Str, connection: Str = "operator") -> Text {
  write_bytes(connection, "{line}\n", 1s).bytes().utf8_lossy()
}

// Sends a logger's datagram, and returns the reply, which is empty if there's none.
pub fn radio(datagram: Str, logger: Str = "logger") -> Text {
  udp_connect_to(logger, 8091)
  write_bytes(logger, datagram, 1s).bytes().utf8_lossy()
}

// Sends commands that all have to get OK.
pub fn send_commands(lines: [Str]) {
  for line in lines { expect command(line) == "OK\n" }
}

// Sends datagrams that each have to be acknowledged, with their id and sequence number.
pub fn send_readings(datagrams: [Str]) {
  for datagram in datagrams {
    expect radio(datagram) == "OK {datagram.words().list()[..2].join(" ")}\n"
  }
}

// Expects WAITING to list just this line.
pub fn expect_waiting(line: Str) { expect command("WAITING") == "OK 1\n{line}\n" }

// Expects every command that names a well, except REGISTER, not to know it.
pub fn expect_unknown(id: Str) {
  for line in ["STATUS {id}", "READINGS {id}", "HOLD {id} 600", "RESYNC {id}", "DROP {id}"] {
    expect command(line) == "ERR unknown_well no such well\n"
  }
}

pub type Stop = sigterm | kill | power_loss

fn stop_server(stop: Stop) {
  match stop {
    :sigterm => send_sigterm()
    :kill => kill()
    :power_loss => power_loss()
  }
}

pub fn restart(stop: Stop) {
  stop_server(stop)
  start([])

  // The operator's next command needs a new connection, and only an open one can be closed.
  _ = write_bytes("operator", "", 1ms)
  close("operator")
}

// The lines of the server's output that announce a well.
pub fn announcements(since: Checkpoint) -> Text {
  since.output().replace("listening on 127.0.0.1:8090\n", "")
}

// Starts another server on the same data, and returns its exit code if it refuses to serve.
pub fn refused_start() -> Int? {
  process = start_command("--data data --loggers 127.0.0.1:8093 --operator 127.0.0.1:8092")
  code = process.wait_for_exit(60s)
  if process.stdout() == "" { code } else { none }
}

// How many records the journal has.
pub fn journal_size() -> Int {
  var records = 0
  main_host().run_function(() => {
    wal.read("data", "journal", _ => {
      records += 1
      true
    }) catch e {
      panic("can't read: {e}")
    }
  })

  records
}

// Adds records to a stopped server's journal, with checksums that are right.
pub fn plant_records(records: [List<u8>]) {
  main_host().run_function(() => {
    var log = wal.open_blocking("data", "journal", _ => true) catch e { panic("can't open: {e}") }
    for record in records {
      log.append(record) catch e { panic("can't append: {e}") }
    }

    wal.ended(log)
  })
}

fn take_step(step: Step, logger: Str = "logger", connection: Str = "operator") -> Text {
  if step is :send(_, _, _) {
    radio(step.message(), logger)
  } else {
    command(step.message(), connection)
  }
}

// The model knows nothing of restarts, since they should change nothing.
type Event = step(Step) | restart(Stop)

fn compare_with_model(events: [Event]) {
  with_server(() => {
    since = checkpoint()
    var expected = Model {}
    for event in events {
      match event {
        :step(step) => expect take_step(step) == expected.reply_to(step)
        :restart(stop) => restart(stop)
      }

      expect announcements(since) == expected.announcements
    }
  })
}

const read_everything: List<Event> = [
  :step(:waiting),
  :step(:all_statuses),
  :step(:status(:east)),
  :step(:status(:west)),
  :step(:readings(:east, false)),
  :step(:readings(:west, false)),
]

test "the server agrees with a plain model" (steps: List<Step>) {
  compare_with_model(steps.map(step => Event.step(step)) + read_everything)
}

// Few random steps get as far as a hold that's met, so here the wells begin with one.
test "the server agrees with the model on wells that have holds" (
  survey: Survey,
  patience: Patience,
  steps: List<Step>,
) {
  setup = Name.all.flat_map(name => [Step.register(name, survey), Step.hold(name, patience)])
  compare_with_model((setup + steps).map(step => Event.step(step)) + read_everything)
}

// Few random steps stall a well and then look at it, so here any two readings are followed by all
// the rest, and WAITING follows each.
test "the server agrees with the model on WAITING's reasons, after any two readings" {
  var turns: List<Turn> = [each(Turn.all), each(Turn.all)]
  turns.extend(Turn.all)
  sends = turns.flat_map(turn => [Step.send(:east, turn, :nearly), Step.waiting])
  compare_with_model(([Step.register(:east, :timed)] + sends).map(step => Event.step(step)))
}

// Few random steps bring a dropped well back, so here the steps are on both sides of that.
test "the server agrees with the model on wells that are dropped and registered again" (
  survey: Survey,
  before: List<Step>,
  meanwhile: List<Step>,
  after: List<Step>,
) {
  registrations = Name.all.map(name => Step.register(name, survey))
  drops = Name.all.map(name => Step.drop(name))
  steps = registrations + before + drops + meanwhile + registrations + after
  compare_with_model(steps.map(step => Event.step(step)) + read_everything)
}

test "the server agrees with the model if it's restarted between steps" (
  runs: List<(List<Step>, Stop)>,
) {
  set_time_limit(120s)
  compare_with_model(
    runs.flat_map(
      ((steps, stop)) => steps.map(step => Event.step(step)) + [:restart(stop)] + read_everything
    )
  )
}

// Each caller takes its steps in turn, while the others take theirs. The east well has to end up on
// the test, since its status says whether it should have been announced.
fn check_concurrent(callers: List<List<Step>>) {
  with_server(() => {
    since = checkpoint()
    pace = Timing { gaps: [0s, 0s, 1ms, 150ms] }
    calls = simulate(
      only: [],
      () => concurrency_check.merge(tasks.map_index(callers.size, caller => {
        callers[caller].map(
          step => concurrency_check.call(
            step,
            pace,
            step_taken => take_step(step_taken, "logger-{caller}", "operator-{caller}"),
          )
        )
      })),
    )

    violation = concurrency_check.find_violation(Model {}, calls, (expected, call) => {
      reply = expected.reply_to(call.request)
      call.result == reply
    })

    expect violation is none

    is_recovered = command("STATUS east").contains(" recovered ")
    expect since.output().count("RECOVERED east ") == if is_recovered { 1 } else { 0 }
  })
}

test "some order of concurrent readings and queries explains every reply" {
  check_concurrent([
    [:send(:east, :before_wrap, :nearly), :send(:east, :at_wrap, :just_enough), :status(:east)],
    [:send(:east, :after_wrap, :above_static), :send(:east, :before_wrap, :nearly), :status(:east)],
    [:send(:east, :at_wrap, :just_enough), :status(:east), :send(:east, :last, :just_enough)],
    [:register(:east, :right), :status(:east), :register(:east, :mistyped), :status(:east)],
    [:send(:west, :at_wrap, :just_enough), :readings(:east, false), :all_statuses],
    [:resync(:east), :status(:east)],
    [:hold(:east, :one_second), :status(:east), :waiting],
  ])
}

test "some order explains drops and registrations that race with readings" {
  check_concurrent([
    [:register(:east, :right), :drop(:east), :status(:east), :register(:east, :right)],
    [:drop(:east), :waiting, :register(:east, :right), :drop(:west)],
    [:send(:east, :at_wrap, :just_enough), :send(:east, :after_wrap, :above_static), :all_statuses],
    [:send(:west, :at_wrap, :nearly), :readings(:east, false), :waiting],
  ])
}

test "some order explains readings by a changed clock that race with RESYNC and WAITING" {
  check_concurrent([
    [:register(:east, :timed), :waiting, :resync(:east), :waiting],
    [:send(:east, :at_wrap, :nearly), :send(:east, :clock_back, :just_enough), :waiting],
    [:send(:east, :clock_ahead, :nearly), :send(:east, :first, :above_static), :waiting],
    [:send(:east, :after_wrap, :nearly), :status(:east)],
  ])
}
