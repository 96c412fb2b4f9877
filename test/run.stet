// Runs the built server on real sockets.
import exec
import net
import settings

fn main() {
  program = Env.get("PROGRAM") else panic("PROGRAM isn't set")
  port = settings.port("PORT") else panic("PORT isn't set")
  command = exec.any_program(program, [
    "--data",
    "data",
    "--loggers",
    "127.0.0.1:{port}",
    "--operator",
    "127.0.0.1:{port}",
  ])
  :started(server) = exec.start(command, exec.Start { output: :pipe, error: :inherit })
    else panic("the server didn't start")
  if Exec.stream(server, :output)?.next() is none { panic("the server didn't start") }

  operator = net.connect("127.0.0.1", port)
  operator.add("REGISTER OW1 12000 10000\n")
  if (operator.next() else []) != "OK\n" { panic("the well wasn't registered") }
  if exec.stop(server, :term, 10s) is not :exited(0) { panic("the server didn't stop cleanly") }
}
