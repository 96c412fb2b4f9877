# Recovery Watch
A server for the field laptop at a pumping test. Loggers in the observation wells send it water levels over UDP. It files every reading, shows each well's latest level and percentage recovered, and announces when a well has recovered ninety-five percent of its drawdown.

## Running it
    stet build
    tmp/main --loggers 127.0.0.1:7400 --operator 127.0.0.1:7401 --data data

In the field, give `--loggers` the address of the radio link. Nobody signs in, so keep `--operator` on 127.0.0.1. Give each pumping test a `--data` folder of its own, and start with the same one to carry on after a restart. SIGTERM stops the server.

**Keep at least as much disk free as the `--data` folder takes.** A start after a kill or a power failure makes a second copy of the data, and then frees the first. A month of readings at one a second takes about 150 MB for each logger, so allow 300 MB, or twice that if its id is as long as can be. Without that room the server starts, but takes no readings and answers commands with `ERR unavailable`. The log says how much to free, and it carries on once there's room.

To try it, from another bash shell:

    exec 3<>/dev/tcp/127.0.0.1/7401
    echo "REGISTER OW1 12000 10000 1799312340" >&3; head -1 <&3
    echo "HOLD OW1 600" >&3; head -1 <&3
    echo "OW1 65535 1799312400 11000" >/dev/udp/127.0.0.1/7400
    echo "OW1 0 1799312460 11900" >/dev/udp/127.0.0.1/7400
    echo "OW1 1 1799313060 11920" >/dev/udp/127.0.0.1/7400
    sleep 1; echo "STATUS OW1" >&3; head -2 <&3

The server announces the well on its standard output, and its log goes to standard error:

    RECOVERED OW1 level=11920 time=1799313060

## The protocol
Everything is text, and a datagram or a command is at most 256 bytes. A well goes by its logger's id, which is 1 to 32 letters, digits, dots, dashes or underscores. A level is the water's height in whole millimetres above any fixed datum, and fits in 32 bits with a sign. A time is in seconds since 1970.

**A logger** sends one reading in each datagram, as `id sequence time level`. The reply is `OK id sequence` once the reading is on disk, and a copy gets the same. Anything else gets no reply.

A new reading becomes its well's *latest* just when it's the first, or is numbered 1 to 32,768 ahead of the latest, modulo 65,536, and isn't timed before it. Any other is filed as older.

**The operator** sends a command on each line, over TCP. The reply is `OK`, or `OK n` and n lines, or `ERR code explanation`.

| Command | What it does |
|-|-|
| `REGISTER id static shut-off [time]` | Gives a well its two levels, and the time that the pump stopped. Send it again to correct them, until the well is announced. Each replaces the last one whole, so one with no time removes the time. Once it's announced, a different one gets `ERR already_recovered`, and that line ends with the well's registration. |
| `HOLD id seconds` | Says how long the well has to stay recovered, from 0 to 604800. The reply is `OK` once that's on disk, or `ERR bad_hold`, `ERR unknown_well` or `ERR out_of_memory`. Once the well is announced, a different hold gets `ERR already_recovered`. |
| `RESYNC id` | Makes the well's last filed reading, the last in `READINGS`, its latest, whatever its number and time. The reply is `OK` once that's on disk, or `ERR unknown_well` or `ERR no_readings`. |
| `DROP id` | Takes a well off the test, whatever its stage, until it's registered. The reply is `OK` once that's on disk, or `ERR unknown_well`. |
| `STATUS [id]` | Shows one well, or all that are on the test. |
| `WAITING` | Lists each well on the test that hasn't recovered, in order of id, and what keeps it. So `OK 0` means that the crew can pack up. With no wells at all, or only dropped ones, it gets `ERR no_wells`. |
| `READINGS id [skip]` | Lists up to 1,000 of a well's readings, after the first `skip`, as `sequence time level` in order of arrival. |

A well is `unregistered`, `recovering` or `recovered`, and its status leaves out what isn't known yet:

    OW1 recovered readings=3 level=11920 sequence=1 time=1799313060 static=12000 shutoff=10000 shutoff_at=1799312340 residual=80 percent=96.0 recovered_at=1799313060 hold=600

### The shut-off time
Give it by the logger's clock. A reading that's timed at or before it is filed and may become the latest, but never declares recovery. The log warns of one that otherwise would have. A time that a reading couldn't have gets `ERR bad_time`.

**With no time, a well that's still drawn down can be announced,** and that can't be taken back. Any reading that becomes the latest after the registration can then declare recovery, even one from before the water fell. That happens if a logger's backlog comes before any of its later readings.

### The hold
Every well starts with a hold of 0, which is none, so one stray reading can announce it. A well can be given a hold as soon as it has a reading or a registration, and `REGISTER` leaves its hold alone.

A reading is *good* if it's within five percent and timed after any shut-off time, by the present registration. A well has *held* for the longest span, from some filed reading's time up to the latest's, in which every filed reading is good, both ends included. That goes by the readings' times, whatever order they came in, so a late one can shorten the span or lengthen it. Unless it's dropped, a well with a hold is announced at the first reading that becomes its latest as it arrives and leaves it held for that long. No command, copy or older reading announces it. Its status ends with `hold=seconds`, and then `held=seconds` while it's `recovering`.

**A silence between two good readings counts as held.** So two strays with nothing heard between them can still announce a well, and so can a good reading that's followed by a jump forward of the logger's clock.

**After a clock is set back, old readings count where their times fall.** Old ones that aren't good hold the well up until the clock has passed them, and old good ones may count toward its hold.

### What the crew is waiting for
Each line of `WAITING` is a well's id and the first of these that fits, as in `OW2 holding left=240`.

| Reason | When |
|-|-|
| `unregistered` | It isn't registered. |
| `no_readings` | It has none. |
| `check_logger` | A reading was filed as older, although it's timed after the latest or numbered 1 to 32,768 ahead of it. The well may need a `RESYNC`. This lasts until it gets one or has a new latest reading, even across a restart. |
| `before_shutoff` | Its latest is timed at or before its shut-off time. |
| `rising short=N` | Its latest level needs N more millimetres to be within five percent. |
| `holding left=N` | It has held for N seconds less than its hold. |
| `next_reading` | Otherwise, since only a new latest reading declares recovery. |

### Dropping a well
`DROP` is for a stray logger, a mistyped id, or a well that's finished with. `STATUS` and `WAITING` leave the well out, and every command that names it gets `ERR unknown_well`, except `REGISTER`. Its logger's readings are still filed and acknowledged, but don't bring it back or announce it. It frees no memory, and the well still counts toward the limits on the number of wells.

A `REGISTER` that gets `OK` puts it back, with its hold and all its readings. Like any registration, that waits for the next reading to declare recovery. A well that had been announced comes back as `recovered`, and isn't announced again. That needs the same levels and shut-off time as before. If you don't have them, register it with any others, which changes nothing, and the refusal gives them:

    ERR already_recovered its levels can't change once it has been announced static=12000 shutoff=10000 shutoff_at=5000

### When a logger restarts
If a logger's counter restarts, as it may with a new battery, or its clock is set back, the server takes its new readings for late ones. They're filed, but **the well stands still until a reading is both numbered ahead of the latest and not timed before it, or you send `RESYNC`.** One reading that's timed far in the future does the same.

`WAITING` says `check_logger`, and the log warns that a `reading counts as older`. A lost reading that comes over half a lap late can do that too, but then the logger's next reading clears it. **A reading that's behind by both number and time just looks late, even if its logger restarted both,** so `WAITING` doesn't show that stall, and the log only notes a `late reading`.

Check that the last in `READINGS` is one that the logger has just taken, send `RESYNC id`, and check `STATUS`. Later readings are judged against that one. `RESYNC` never declares recovery itself, so the well waits for the next reading, and a recovered well stays recovered.

If the clock was changed, also register the well again, with the shut-off time by the new clock.

**Once a clock has been set back and the well resynced, a lost reading from the old clock may still be taken for a new one,** and hold the well up again. Wait for the logger's next reading, and send `RESYNC` again. Like any new latest reading, the lost one can declare recovery if it's within five percent and timed after the shut-off time. By the old clock, one from before the water fell may be both.

## What's proved
The proofs start once a message has been read, and stop before its reply is put into words. Reading messages and wording replies are only tested.

**One well's record** (src/well.stet, src/reading.stet, src/drawdown.stet, src/timeline.stet)
- A reading less than half the range behind the latest never replaces it, however often the counter has wrapped, except by `RESYNC`. A new one that's ahead replaces it just when it isn't timed earlier.
- A reading that's timed before the latest never replaces it as it arrives, or declares recovery, whatever its number and its logger's pace. This doesn't cover the readings in an earlier build's journal, which keep that build's order (src/legacy.stet).
- Filing a reading adds it at the end, and loses or moves no other. A copy of a filed reading changes nothing.
- `RESYNC` makes the last filed reading the latest and clears `check_logger`, and changes nothing else.
- Recovery is declared by the first reading that meets all of these as it arrives, and by no other. Its well is registered and isn't dropped. It becomes the latest, is within five percent, and is timed after any shut-off time. It leaves the well held for as long as any hold.
- Dropping a well changes nothing else in its record, and only a registration brings it back.
- With a hold, recovery takes two good readings that are timed at least the hold apart, and every filed reading that's timed between them is good too. There needn't be any between them, and with no shut-off time the first may be from before pumping, so a stray reading can still announce a well.
- A well with a hold shows exactly how long it has held, whatever order its readings, registrations, holds and `RESYNC`s came in. Setting a hold changes nothing else, and a registration leaves the hold alone.
- A well's reason in `WAITING` is the first in the table that fits, and its N is exact. `check_logger` begins just as the table says, and only a new latest reading or a `RESYNC` clears it.
- A declared recovery is never taken back or declared again.
- At every level, the residual is exact and the percentage is rounded down by less than a tenth. The percentage never falls as the water rises, and is 95.0 or more exactly when the level is within that five percent.
- No input makes these rules, or those in src/site.stet, crash the server. Running out of memory isn't covered.

**All the wells** (src/site.stet, src/desk.stet)
- A reading, a registration, a hold, a `RESYNC` or a `DROP` changes only its own well. A query changes none, and nor does a refused request, unless it gets `ERR unavailable`.
- Only a well's own `RESYNC` can replace its latest reading with one that's less than half the range behind, or is timed before it.
- A query shows the status or the readings of the well that was asked for. The list of all wells has each that isn't dropped once, in order of id, and no other.
- `WAITING` has each well that hasn't recovered and isn't dropped once, in order of id, and no other.
- A dropped well stays dropped until its own registration is taken. Meanwhile nothing declares it recovered, and every other command that names it is refused. That the refusal is `unknown_well` is only tested.
- Refusing to change an announced well's registration gives the one that it has, even if it's dropped. Passing that on to the operator is only tested.
- A copy needs no room, and isn't saved again.
- Any request may be refused if the disk fails or the server is stopping. Otherwise, each is refused in just these cases:

| Request | Refused when |
|-|-|
| A new reading | Memory is full, or its logger is new and there are already 1,000 wells. |
| `REGISTER` | It would change an announced well's registration, or the well is new and there are already 2,000. |
| `HOLD` | The well is unknown or dropped, or it would change an announced well's hold. It may also be refused for memory, but only if the well has readings and no hold yet. |
| `RESYNC` | The well is unknown or dropped, or has no readings. |
| `DROP`, `STATUS id`, `READINGS` | The well is unknown or dropped. |
| `WAITING` | No well is on the test. |

That each answer reaches the caller who asked is only tested, and so is the measuring of memory.

**The journal,** which is the file in `--data` (src/desk.stet, src/journal.stet, src/loggers.stet)
- Every change to a well is written to the journal, including a late reading, a corrected registration, a hold, a `RESYNC` and a `DROP`. Replaying that record makes the same change.
- Replaying rejects a record that can't be read or applied.
- Nothing is accepted or shown until the journal has said that it's on disk.
- A logger is only acknowledged for the reading that it sent, and only once that's filed.

These are about one record or one batch of requests. That a restart replays every record in order, and refuses to serve if one is rejected, is only tested. So is surviving a kill, a power failure or a failing disk, and that an earlier build's data opens with the same statuses.

**Announcements** (src/desk.stet, src/report.stet)
- A well is announced only after its recovery has been declared and is on disk, and with the reading that declared it.
- Each time that the server finds its changes saved, it announces the recoveries that are waiting, for as long as standard output takes them.
- An announcement keeps waiting until its whole line has been printed. If a try is cut short, the server notes how much got out.
- No well is announced twice in one run, and none that was already recovered when the run began.

The line's wording is only tested. So are finishing a line that was cut short, and trying again after a stall or at shutdown. A crash can lose an announcement, and a journal that has lost its end can repeat one, as NOTES.md says.

## What's only tested
Besides what's named above, the log and concurrent callers are only tested.
- src/scenes/ runs the whole server on a simulated network and disk. It compares replies and announcements with a plain model (src/model.tests), across restarts and with concurrent callers. It also injects faults, and starts the server on data that's damaged, in use or from earlier builds.
- test/run.stet takes the built server through three wraps, a kill, a `RESYNC` and the most wells, with holds and drops. test/lost_readings.stet resends readings a lap late, test/memory.stet fills its memory, test/slow_output.stet leaves its output unread, and test/stalled_terminal.stet stalls it partway through a line.
- slow/month.stet checks that a week's hold at most doubles the time to file a month of readings, and to restart, and that so does resending half of them at the end. It takes about five minutes, so the gate leaves it out. Build it with `stet build slow/month.stet --dev -o tmp/month`, and run that in an empty folder, with the server's path in `PROGRAM` and a free port in `PORT`.

Ids, numbers, holds and a registration's two levels are checked at run time, as they're read from a message or from the journal.

## The source
src/loggers.stet and src/operator.stet take requests, in the words of src/protocol.stet, to the one task in src/desk.stet. That owns the wells (src/site.stet), saves each change (src/journal.stet), and then tells the crew (src/report.stet). src/legacy.stet is only for replaying what earlier builds filed.
