// These tests run the real main on a simulated network and clock.
import server/scenarios { checkpoint, send_sigterm, write_bytes }

with scenarios

fn with_server(scenario: fn()) {
  scenarios.run(main, settings: ["--operator", "127.0.0.1:8090"], scenario)
}

// Sends one of the operator's commands, and returns the reply.
fn command(line: Str, connection: Str = "operator") -> Text {
  write_bytes(connection, "{line}\n", 1s).bytes().utf8_lossy()
}

test "registered wells are listed in order of id" {
  with_server(() => {
    expect command("STATUS") == "OK 0\n"
    expect command("REGISTER OW2 -3000 -4500") == "OK\n"
    expect command("REGISTER OW1 12000 10000") == "OK\n"
    expect command("STATUS", connection: "another")
      == "OK 2\nOW1 static=12000 shutoff=10000\nOW2 static=-3000 shutoff=-4500\n"
    expect command("STATUS OW1") == "OK 1\nOW1 static=12000 shutoff=10000\n"
    expect command("STATUS OW3") == "ERR unknown_well no such well\n"
  })
}

test "a mistaken registration is refused, and the connection stays open" {
  with_server(() => {
    expect command("REGISTER OW1 10000 12000").starts_with("ERR no_drawdown ")
    expect command("REGISTER OW1 10000 10000").starts_with("ERR no_drawdown ")
    expect command("REGISTER OW1 12.5 10").starts_with("ERR bad_level ")
    expect command("REGISTER OW1 2147483648 10").starts_with("ERR bad_level ")
    expect command("REGISTER OW/1 12000 10000").starts_with("ERR bad_id ")
    expect command("REGISTER {"w".repeat(33)} 12000 10000").starts_with("ERR bad_id ")
    expect command("STATUS") == "OK 0\n"
  })
}

test "a line that isn't a command closes the connection" {
  with_server(() => {
    for line, code in Map.of_pairs([("HELLO", "unknown_command"), ("x".repeat(300), "too_long")]) {
      reply = write_bytes(code, "{line}\nREGISTER OW1 12000 10000\n", 1s)
      expect reply.bytes().starts_with("ERR {code} ") and reply.is_closed()
    }

    expect command("STATUS") == "OK 0\n"
  })
}

test "a shutdown doesn't wait for an idle operator" {
  with_server(() => {
    expect command("STATUS") == "OK 0\n"
    since = checkpoint()
    send_sigterm()
    expect since.exit_codes() == [0] and checkpoint().at - since.at < 1000
  })
}
