// Announcements while the disk or standard output is slow or failing.
import tasks
import server/scenarios {
  checkpoint, send_sigterm, set_disk_fault, start_command, wait, write_bytes,
}
import ../main {
  announcements, command, expect_unknown, radio, restart, send_commands, send_readings, with_server,
}

with scenarios

test "while the disk fails nothing is acknowledged or announced, and then a copy brings both" {
  with_server(() => {
    send_commands(["REGISTER OW1 12000 10000"])
    since = checkpoint()
    set_disk_fault(each(:full, :error))
    expect radio("OW1 1 100 11900") == ""
    wait(10s)
    expect since.output() == ""

    set_disk_fault(:ok)
    wait(10s)
    expect radio("OW1 1 100 11900") == "OK OW1 1\n"
    expect since.output() == "RECOVERED OW1 level=11900 time=100\n"
  })
}

test "a shutdown during a slow sync still announces the well" {
  with_server(() => {
    send_commands(["REGISTER OW1 12000 10000"])
    since = checkpoint()
    set_disk_fault(:slow(2s))
    expect radio("OW1 1 100 11900") == ""
    send_sigterm()
    expect since.output() == "RECOVERED OW1 level=11900 time=100\n" and since.exit_codes() == [0]
  })
}

test "a recovery whose sync outlasts its reply is announced as soon as it's on disk" {
  with_server(() => {
    send_commands(["REGISTER OW1 12000 10000"])
    since = checkpoint()
    set_disk_fault(each(:slow(8s), :error))
    expect radio("OW1 1 100 11900") == ""
    wait(6s)
    expect since.output() == ""

    set_disk_fault(:ok)
    wait(30s)
    expect since.output() == "RECOVERED OW1 level=11900 time=100\n"
  })
}

test "a recovery that's waiting for the disk is still announced if its well is dropped" {
  with_server(() => {
    send_commands(["REGISTER OW1 12000 10000"])
    since = checkpoint()
    set_disk_fault(:slow(30s))
    expect radio("OW1 1 100 11900") == ""
    expect write_bytes("operator", "DROP OW1\n", 15s).bytes().starts_with("ERR unavailable ")
    expect since.output() == ""

    set_disk_fault(:ok)
    wait(60s)
    expect_unknown("OW1")
    expect since.output() == "RECOVERED OW1 level=11900 time=100\n"
  })
}

test "a shutdown just after the disk has mended still announces the well" {
  with_server(() => {
    send_commands(["REGISTER OW1 12000 10000"])
    since = checkpoint()
    set_disk_fault(each(:slow(8s), :error))
    expect radio("OW1 1 100 11900") == ""
    wait(6s)
    set_disk_fault(:ok)
    wait(each(0s, 1s, 3s, 30s))
    restart(:sigterm)
    send_readings(["OW1 1 100 11900"])
    expect announcements(since) == "RECOVERED OW1 level=11900 time=100\n"
  })
}

test "a shutdown during which the disk mends still announces the well" {
  with_server(() => {
    send_commands(["REGISTER OW1 12000 10000"])
    since = checkpoint()
    set_disk_fault(:error)
    expect radio("OW1 1 100 11900") == ""
    wait(6s)
    tasks.all(send_sigterm, () => {
      wait(2s)
      set_disk_fault(:ok)
    })

    expect since.output() == "RECOVERED OW1 level=11900 time=100\n" and since.exit_codes() == [0]
  })
}

test "a shutdown doesn't wait for ever on a disk that stays broken, and announces nothing" {
  with_server(() => {
    send_commands(["REGISTER OW1 12000 10000"])
    since = checkpoint()
    set_disk_fault(:error)
    expect radio("OW1 1 100 11900") == ""
    expect write_bytes("operator", "STATUS OW1\n", 10s).bytes().starts_with("ERR unavailable ")

    stopping = checkpoint()
    send_sigterm()
    expect checkpoint().at - stopping.at < 15_000 and since.output() == ""
    expect since.was_logged(`recovery was never announced well="OW1"`) and since.exit_codes() == [1]
  })
}

test "a recovery that can't be printed isn't logged as announced" {
  with_server(() => {
    send_sigterm()
    process = start_command("--data data --loggers 127.0.0.1:8091 --operator 127.0.0.1:8090")
    wait(1s)
    send_commands(["REGISTER OW1 12000 10000"])
    process.close_output()
    send_readings(["OW1 1 100 11900"])
    expect command("STATUS OW1").contains(" recovered ")

    process.signal(:term)
    code = process.wait_for_exit(15s)
    expect not process.stderr().contains("recovery announced")
    expect process.stderr().contains(`error: recovery was never announced well="OW1"`) and code == 1
  })
}
