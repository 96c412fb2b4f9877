# Recovery Watch
Recovery Watch tells the crew at a pumping test when they can pack up. It runs on the field laptop, and loggers in the observation wells radio their water levels to it over UDP. It files every reading, shows how far each well has recovered, and announces each well once it has recovered ninety-five percent.

- A well's *static level* is where its water stood before pumping began.
- Its *drawdown* is how far the pump had lowered the water at *shut-off*, when the pump stopped.
- *Recovery* is the water's rise afterwards, and the *residual* is how far it has yet to rise. A level is *within five percent* when the residual is at most five percent of the drawdown.

So a well that fell from 12,000 mm to 10,000 mm has a drawdown of 2,000 mm, and has recovered at 11,900 mm.

## Following a test
**Start the server.** It prints announcements on standard output, and its log on standard error.

    stet build
    tmp/main --loggers 127.0.0.1:7400 --operator 127.0.0.1:7401 --data data

In the field, give `--loggers` the address of the radio link. Nobody signs in, so keep `--operator` on 127.0.0.1. Give each pumping test a `--data` folder of its own, and use the same one to carry on after a restart.

**Connect from another bash shell.** Here `operator` sends a command and prints its reply, and `radio` stands in for a logger. The comments below show the replies.

    exec 3<>/dev/tcp/127.0.0.1/7401
    operator() { echo "$*" >&3; while read -r -t 1 line <&3; do echo "$line"; done; }
    radio() { echo "$*" >/dev/udp/127.0.0.1/7400; sleep 1; }

**Register each well** with its static level, its level at shut-off and the time of shut-off. Then give it a *hold*, which is how many seconds it has to stay recovered before it's announced.

    operator REGISTER OW1 12000 10000 1799312340
    # OK
    operator HOLD OW1 600
    # OK

**Watch the water rise.** A reading is the logger's id, a sequence number, a time and a level. `WAITING` says what keeps each well.

    radio OW1 65535 1799312400 11000
    operator WAITING
    # OK 1
    # OW1 rising short=900
    radio OW1 0 1799312460 11900
    operator WAITING
    # OK 1
    # OW1 holding left=600

**Pack up when `WAITING` gets `OK 0`.** The next reading comes ten minutes later by the logger's clock, so the server prints `RECOVERED OW1 level=11920 time=1799313060`.

    radio OW1 1 1799313060 11920
    operator STATUS OW1
    # OK 1
    # OW1 recovered readings=3 level=11920 sequence=1 time=1799313060 static=12000 shutoff=10000 shutoff_at=1799312340 residual=80 percent=96.0 recovered_at=1799313060 hold=600
    operator WAITING
    # OK 0

Then stop the server with Ctrl-C or SIGTERM.

## Warnings for the crew
- **A mistyped `REGISTER` can announce a well for good.** With a zero left out, as in `1200 1000`, the next reading looks recovered. Nothing takes an announcement back, not even `DROP`, so the real recovery is never announced. Check the levels before you send them.
- **Always give the shut-off time,** by the logger's clock. Without it, a reading from before the water fell can announce the well, as when a logger's backlog comes before its later readings. It can also count toward a hold, so that one stray is enough.
- **Without a hold, one stray reading can announce a well.** Even with one, a silence between two good readings counts as held. So two strays can announce it, and so can a good reading followed by a jump forward of the logger's clock.
- **A recovered well stays recovered** if its level falls again, and `WAITING` leaves it out. `STATUS` shows its present level.
- **A well can stand still when its logger restarts,** as described below.
- **Check `STATUS` after any restart.** A crash, or a stop while the disk or standard output is stalled, can lose an announcement. If a crash damages the end of the data, the last readings are lost, and a well can be announced twice.
- **Keep at least as much disk free as the `--data` folder takes,** since a start after a kill or a power failure copies it. A month at one reading a second takes about 150 MB for each logger, so allow 300 MB, or twice that with the longest ids. Without that room the server takes no readings and answers `ERR unavailable`, until you free as much as its log says.

### When a logger restarts
If a logger's counter restarts, as it may with a new battery, or its clock is set back, its new readings are filed as older. The well is then *stalled* until a reading is both numbered ahead of the latest and not timed before it, or you send `RESYNC`. One reading that's timed far in the future stalls it too.

`WAITING` says `check_logger`, and the log warns that a `reading counts as older`. A very late reading can cause that too, but then the logger's next reading clears it. **If both the counter and the clock went back, there may be no warning,** because a reading that's behind by both just looks late.

To free the well, check that the last line of `READINGS` is one that the logger has just taken, send `RESYNC`, and check `STATUS`. If the clock was changed, also register the well again, with the shut-off time by the new clock.

**After a clock is set back, a lost reading by the old clock may pass for a new one,** whether or not you've sent `RESYNC`. It can stall the well again, until you send another `RESYNC` after the logger's next reading. If it's from before the water fell, it can even announce the well, despite a shut-off time and a hold. Old readings also count toward a hold where their times fall, so low ones delay the well until the clock has passed them, and good ones may hasten it.

## The protocol
Everything is text, and a datagram or a command is at most 256 bytes. A well goes by its logger's id, which is 1 to 32 letters, digits, dots, dashes or underscores. A level is the water's height in whole millimetres above any fixed datum, and fits in 32 bits with a sign. A logger that measures depth to water has to send negative numbers. A time is in whole seconds since 1970.

### Readings
A logger sends one reading in each datagram, as `id sequence time level`, with a sequence number from 0 to 65,535. The reply is `OK id sequence` once the reading is on disk, even if the well isn't registered yet. A *copy*, which matches a filed reading in all four words, gets the same reply and changes nothing. Anything else gets no reply.

A new reading becomes its well's *latest* just when it's the first, or is numbered 1 to 32,768 ahead of the latest, modulo 65,536, and isn't timed before it. Any other is filed as older.

### Recovery
A reading is *good* if it's within five percent and timed after any shut-off time, by the well's present registration. A well has *held* for the longest span, from some filed reading's time up to the latest's, in which every filed reading is good, both ends included. That goes by the readings' times, so a late one can shorten the span or lengthen it.

Unless it's dropped, a well is announced by the first good reading that becomes its latest as it arrives and leaves it held for as long as its hold. No command, copy or older reading announces it, so after a correction it waits for the next reading. The log warns if only the shut-off time kept a reading from announcing it.

### Commands
The operator sends a command on each line, over TCP. The reply is `OK` once a change is on disk, or `OK n` and n lines, or `ERR code explanation`.

| Command | What it does |
|-|-|
| `REGISTER id static shut-off [time]` | Gives a well its two levels and its shut-off time. Send it again to correct them, until the well is announced. Each replaces the last, so one with no time removes the time. It leaves the hold alone. |
| `HOLD id seconds` | Sets the hold of a well that has a reading or a registration, from 0 to 604800. Every well starts with 0, which is none. |
| `RESYNC id` | Makes the well's last filed reading its latest, whatever its number and time. |
| `DROP id` | Takes a well off the test, at any stage. |
| `STATUS [id]` | Shows one well, or all that are on the test, in order of id. |
| `WAITING` | Lists each well on the test that hasn't recovered, in order of id, and what keeps it. |
| `READINGS id [skip]` | Lists up to 1,000 of a well's readings, after the first `skip`, as `sequence time level` in order of arrival. |

A status says that a well is `unregistered`, `recovering` or `recovered`. It has the fields in the example above, and leaves out those that aren't known yet. Only a well with a hold has `hold=seconds`, and `held=seconds` follows that while it's `recovering`.

Each line of `WAITING` is a well's id and the first of these reasons that fits.

| Reason | When |
|-|-|
| `unregistered` | It isn't registered. |
| `no_readings` | It has no readings. |
| `check_logger` | A reading was filed as older, although it's timed after the latest or numbered 1 to 32,768 ahead of it. This lasts until a `RESYNC` or a new latest reading, even across a restart. |
| `before_shutoff` | Its latest is timed at or before its shut-off time. |
| `rising short=N` | Its latest level needs N more millimetres to be within five percent. |
| `holding left=N` | It has held for N seconds less than its hold. |
| `next_reading` | None of those fits, and it waits for a new latest reading. |

### Dropping a well
`DROP` is for a stray logger, a mistyped id, or a well that's finished with. `STATUS` and `WAITING` leave the well out, and only `REGISTER` can name it. Its readings are still filed and acknowledged, but don't announce it. It still takes memory, and counts toward the limits on wells.

`REGISTER` puts it back, with its hold and all its readings. A well that had been announced needs the same registration as before, comes back as `recovered`, and isn't announced again. If you've lost that registration, send any other, and the refusal gives it:

    ERR already_recovered its levels can't change once it has been announced static=12000 shutoff=10000 shutoff_at=5000

### Errors
| Code | When |
|-|-|
| `bad_id`, `bad_level`, `bad_time`, `bad_hold`, `bad_skip` | That word isn't valid. |
| `no_drawdown` | The level at shut-off isn't below the static level. |
| `unknown_well` | The well is dropped, or has never been registered or heard from. |
| `no_readings` | `RESYNC` names a well that has no readings. |
| `no_wells` | `WAITING` finds no well on the test. |
| `already_recovered` | `REGISTER` or `HOLD` would change an announced well's registration or hold. |
| `too_many_wells` | `REGISTER` names a new well, and there are already 2,000. Once there are 1,000, a new logger gets no reply until it's registered. |
| `out_of_memory` | There's no memory to give a hold to a well that has readings and no hold. |
| `unavailable` | The server is stopping, or can't save its data. |
| `unknown_command`, `too_long`, `busy` | The line has none of the forms above, the line is too long, or there are too many connections. These close the connection. |

## What's proved, and what's only tested
These are proved for every input, from when a message has been read until its reply is put into words.
- A reading becomes the latest, and a well is declared recovered, exactly as the protocol says, however often the counter has wrapped. That doesn't cover the order of readings that earlier builds filed.
- A copy changes nothing, no filed reading is lost, and a recovery is never taken back.
- A reading or a command changes only its own well, and only as described above. A query changes nothing, and nor does a refused request, unless it gets `ERR unavailable`.
- `STATUS`, `WAITING` and `READINGS` list the right wells and readings. The residual, the time held and `WAITING`'s reasons are exact, and the percentage is rounded down to a tenth.
- Unless memory is full, the disk fails or the server is stopping, a request is refused in just the cases above.
- Every change is written to the journal in `--data`, and replaying that record makes the same change. Nothing is acknowledged, shown or announced until the journal has said that it's on disk.
- No well is announced twice in one run, and none that had recovered before the run began. An announcement waits until standard output has taken its whole line.
- The rules for wells can't crash the server, unless it runs out of memory.

Everything else is only tested. That includes reading messages, the wording of replies, announcements and the log, which error a refusal gives, and that each reply reaches its own caller. It also includes replaying the whole journal in order, opening earlier builds' data, surviving a kill, a power failure or a failing disk, measuring memory, and trying an announcement again.

## Working on it
`stet prove` proves the claims, and `stet test --scripts` runs the tests. NOTES.md has the rules that must always hold, and the finer points.

- src/loggers.stet and src/operator.stet take requests, in the words of src/protocol.stet and src/errors.stet, to the one task in src/desk.stet. That task saves each change (src/journal.stet) and tells the crew (src/report.stet).
- src/site.stet has all the wells, and src/well.stet and src/well/ have the rules for one.
- src/scenes/ runs the whole server on a simulated network and disk, with a file of tests for each subject. Some inject faults, and some compare the server with the plain model in src/model.tests, even with concurrent callers.
- The scripts in test/ drive the built server at its limits.
- slow/month.stet checks that neither a week's hold nor a backlog more than doubles the time to file a month of readings, or to restart. It takes about five minutes, so the gate leaves it out. Build it with `stet build slow/month.stet --dev -o tmp/month`, and run that in an empty folder, with the server's path in `PROGRAM` and a free port in `PORT`.
