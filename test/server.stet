// Drives the built server, for the scripts in this folder.
import exec
import net
import settings
import streams
import tasks

pub const burst_size = 100  // This many datagrams fit in a socket's buffer.

// A running server, with one operator's connection and one socket that every logger sends from.
pub type Server {
  pub child: exec.Child,
  operator: net.Conn,
  replies: streams.LineReader,
  logger: net.Socket,
}

// Starts the program in PROGRAM on the port in PORT, with its data and its log in this folder.
pub fn Server.start(variables: [exec.EnvVar] = [], output: exec.Stdio = :pipe) -> Server {
  port = settings.port("PORT") else panic("PORT isn't set")
  program = Env.get("PROGRAM") else panic("PROGRAM isn't set")
  address = "127.0.0.1:{port}"
  command =
    exec.any_program(program, ["--data", "data", "--loggers", address, "--operator", address])
  options = exec.Start { output, error: :file("log", :append), settings: copy variables }
  :started(child) = exec.start(command, options) else panic("the server didn't start")
  if Exec.stream(child, :output)?.next() is none { panic("the server didn't start") }
  operator = net.connect("127.0.0.1", port)
  :ok(logger) = Udp.connect("127.0.0.1", port) else panic("no socket for the logger")
  Server { child, operator, replies: streams.LineReader.new(256), logger }
}

// Sends SIGTERM, after which the server has to exit with 0.
pub fn Server.stop(self) {
  if exec.stop(@child, :term, 10s) is not :exited(0) { panic("the server didn't stop cleanly") }
}

pub fn Server.kill(self) { _ = exec.stop(@child, :kill, 10s) }

pub fn Server.next_reply(edit self) -> Text {
  if not @operator.next_line(edit @replies) { panic("the server hung up") }
  @replies.line().utf8_lossy()
}

pub fn Server.command(edit self, line: Str, expected: [Str]) {
  @operator.add("{line}\n")
  for wanted in expected {
    got = @next_reply()
    if got != wanted { panic("{line}: got {got}, and not {wanted}") }
  }
}

pub fn Server.send_datagram(self, text: Str) {
  if Udp.write(@logger, text) is not :sent { panic("can't send") }
}

// This is empty if nothing comes.
pub fn Server.next_datagram(self) -> Text {
  var reply = List<u8>()
  _ = tasks.limit_waits(30s, () => Udp.receive(@logger, edit reply, 256))
  reply.utf8_lossy()
}

// Each of these has to be acknowledged, with its id and sequence number.
pub fn Server.send_readings(self, datagrams: [Text]) {
  for burst in datagrams.chunks(burst_size) {
    for datagram in burst { @send_datagram(datagram) }

    var awaited = burst.map(datagram => "OK {datagram.words().list()[..2].join(" ")}\n")
    while not awaited.is_empty() {
      at = awaited.find(@next_datagram()) else panic("a reading wasn't acknowledged")
      awaited.remove(at)
    }
  }
}

// Has every well recover, and only then reads standard output, which has to announce each in order.
pub fn Server.recover_before_reading(edit self, ids: [Text]) {
  for id in ids { @command("REGISTER {id} 12000 10000", ["OK"]) }

  @send_readings(ids.map(id => "{id} 1 1800000000 11900"))

  output = Exec.stream(@child, :output) else panic("there's no output")
  var lines = streams.LineReader.new(256)
  for number, id in ids {
    has_line = tasks.limit_waits(30s, () => output.next_line(edit lines)) catch _ { false }
    if not has_line { panic("only {number} of {ids.size} wells were announced") }
    line = lines.line().utf8_lossy()
    if line != "RECOVERED {id} level=11900 time=1800000000" {
      panic("announcement {number} is wrong: {line}")
    }
  }
}
