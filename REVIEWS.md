# Reviews
The five bugs below have since been dealt with, and README.md gives the limits that remain. So have the first review's gap 2, and the second's questions 2 to 4.

## 2027-01-07, of 80658e3
Two bugs, both false announcements from a lost reading that comes about a lap late. All of this was seen in the built server. `T` is 1800000000.

### Bugs
**1. A lost reading announces a well that's still drawn down, if its logger has since sped up.** A logger takes a reading a minute for 25 hours before the test, and then one a second. The laptop is started about 22 hours in, and a lap later the logger resends its first reading.
- *Input.* For n from 1,300 to 65,000, send `OW1 n time 10000`, where the time is T + 60n up to n = 1,500, and T + 90,000 + (n − 1,500) after that. Then `REGISTER OW1 12000 10000`, and the lost `OW1 0 1800000000 12000`.
- *Right answer.* It's filed as older, the well stays at `level=10000`, and nothing is announced. README.md says that a lost reading never replaces the latest or declares recovery if one of the 32,000 taken after it is on file, and 30,701 of them are. NOTES.md's limit only covers the case where none was heard.
- *What it did.* It printed `RECOVERED OW1 level=12000 time=1800000000`, a reading 42 hours old, for a well at 0 percent. `WAITING` got `OK 0`, and the log had no warning.
- With `HOLD OW1 600`, resending readings 0 to 10 announced it too.
- With a shut-off time of 1800100000 it wasn't announced, but `STATUS` showed `percent=100.0`, and the next 536 real readings counted as older. They were within five percent, so the announcement came 9 minutes late. The log did warn of that.

**2. The same happens with a logger that takes 18 or more readings a second, even at a steady pace and with only one reading lost.** Few loggers run that fast.
- *Input.* For n from 1 to 64,600, send `OW1 n time 10000`, where the time is T + n / 18, rounded down. Then `REGISTER OW1 12000 10000`, and the lost `OW1 0 1800000000 12000`.
- *Right answer.* It's filed as older and announces nothing, by the same sentence of README.md, which called a faster pace tested. All 32,000 readings after it are on file.
- *What it did.* It printed `RECOVERED OW1 level=12000 time=1800000000`, and the status became `recovered` with `percent=100.0`. It does that at 20 a second too, and is right at 16 and 17.

README.md now says that the rule fails in these two cases. Take that out once they're mended.

### Known gaps, for the owner to decide
README.md or NOTES.md names each of these, and each did as it says. They're here because they could hurt a crew.
1. **A wrong announcement can't be undone, even by DROP.** With a zero left out, `REGISTER E 1200 1000 5000` and `E 1 6000 10100` announce a well at 5 percent. The corrected REGISTER gets `ERR already_recovered`, before and after `DROP E`, so `WAITING` gets `OK 0`, and the real recovery is never announced. Should a dropped well take new levels?
2. **An announced well that's dropped only comes back with its exact registration,** which no command or log line shows meanwhile. Until then `READINGS` gets `ERR unknown_well`. So dropping the wrong well without noting its levels puts its readings out of reach. Should the refusal give the old registration?
3. **With no shut-off time, a reading from before the water fell announces the well.** That happened with a late backlog, and with `F 65000 1800065000 10000` and then `F 0 1800000000 12000`, as when the laptop starts a lap late. Should the time be required?
4. **A hold can be met with nothing heard during it.** With a hold of 600, two good readings an hour apart announce a well. With no shut-off time one stray is enough, if its time is wrong: `I 1 1000 12000` from before pumping, `I 2 9000 10000`, and then `I 3 2000 11950`. Should a long silence end the span?
5. **A logger whose counter and clock both restart stalls its well with no warning.** After `C 500 6000 10500`, the readings `C 0 10 11950` and `C 1 70 11950` are only logged as late, and `WAITING` says `rising short=1400`, not `check_logger`. And after a clock is set back and the well is resynced, a lost reading from before can announce it.
6. **A recovered well that falls again stays recovered.** `WAITING` got `OK 0` with the well back at 5 percent.
7. **An announcement can be lost or repeated.** Stopped with its output unread, the server printed 1,088 of 1,500, exited with 1, and never printed the rest. After a kill, with the journal's last record cut, it lost that acknowledged reading, logged the cut, and announced the well again on the resend.

### Tried, with nothing wrong
- 45,000 random readings, commands and restarts against a separate model, with wraps, copies, tied times, holds, `RESYNC` and `DROP`. Every status, `WAITING` line and announcement agreed.
- Six loggers and two operators at once, through 15 kills and stops. No acknowledged reading was lost, and each recovered well was announced once.
- Empty, binary, oversized and two-line datagrams, the extreme numbers, lines of 256 and 257 bytes, and a command that's cut off.
- A journal that's emptied or missing, or is removed, moved or replaced while in use. A second server through a link, a file that can't grow, and a log that nobody reads.
- Full memory at seven limits from 16 to 100 MB, with and without holds, and then a new registration, a kill and a restart.
- A month of readings at one a second, with 8 hours of each day resent at the end. The answers were right. The restart after it took 27 s, which is slow but wasn't counted as a bug.

## 2027-01-07, a second review, of a850b01
Three more bugs, all seen in the built server. The code hasn't changed since the review above, so its two are still open. `T` is 1800000000.

### Bugs
**1. A lost reading also announces a drawn-down well if its logger was paused, or its clock was set forward.** This is like bug 1 above, but the logger never changes its pace of one a second, so a mend has to be tried on both. Here it runs for 15 minutes, is off for a day, and its last reading before the pause is lost.
- *Input.* For n from 0 to 65,800, except 899, send `OW1 n time level`, with n modulo 65,536. The time is T + n, plus 86,400 from n = 900. The level is 12000, and 10000 from n = 1,500. Then `REGISTER OW1 12000 10000`, `HOLD OW1 600`, and the lost `OW1 899 1800000899 12000`.
- *Right answer.* It's filed as older, and `WAITING` still says `OW1 rising short=1900`. All 32,000 readings after it are on file, so NOTES.md's limit doesn't cover it, and it's neither of the two failures that README.md names.
- *What it did.* It printed `RECOVERED OW1 level=12000 time=1800000899` for a well at 0 percent. `WAITING` got `OK 0`, and the log had no warning.
- With no hold, it did the same for a logger whose clock was set from the year 2000 after its first 60 readings, which were lost. Reading 0 was resent after reading 65,000.
- A shut-off time stopped the announcement, but `STATUS` showed `percent=100.0`.

**2. A restart takes five minutes, and not five seconds, once a long backlog has been filed.** Four loggers run for a month at one reading a second. Half the readings are lost, and are resent at the end.
- *Input.* Register OW1 to OW4 with `12000 10000 1800000000`. For each even n from 0 to 2,592,000, send each well `id n time 10000`, with n modulo 65,536 and the time T + n. Do the same for each odd n. Send SIGTERM, and start the server again.
- *Right answer.* It's serving in seconds. With the same readings sent in order, the restart took 5 s.
- *What it did.* It took 309 s to start listening, and meanwhile no logger is heard and no status can be had. The statuses were then right. Filing the late half took 390 s, against 98 s for the first half.
- One well alone took 36 s, or 77 s if nine readings in ten came late. The review above saw 27 s and didn't count it, but it adds up over the wells.

**3. After a logger's counter has restarted, setting its clock back two hours holds up its announcement for an hour.** The logger takes a reading a minute, and gets a new battery after 500 of them.
- *Input.* `REGISTER OW1 12000 10000 1800000000`. For n from 0 to 499, send `OW1 n time 10500` at T + 60n. Then `OW1 0 1800030000 11000` and `RESYNC OW1`. For n from 1, send `OW1 n time 11950` at T + 22,800 + 60n.
- *Right answer.* Reading 1 announces the well, as it does if the counter goes on from 500 instead. NOTES.md says that a clock may be set back unless over 1,024 readings go unheard, or it goes back half a lap, which is 22 days here. This counter has never gone round, so no reading is from an earlier lap.
- *What it did.* Readings 1 to 59 counted as older, and reading 60 announced it. Meanwhile `WAITING` said `rising short=900`, not `check_logger`. The log did warn, and a second `RESYNC` frees the well.

### For the owner to decide
1. **After a clock is set back 12 hours, one lost reading announces a well despite both a shut-off time and a hold.** README.md warns of this under "When a logger restarts", but here the well never stalls or needs a `RESYNC`, so the operator has no sign of it. For n from 0 to 40,000, except 650, send `OW1 n time level`. The time is T + n, less 43,200 from n = 700, and the level is 12000, and 10000 from n = 1,000. Then `REGISTER OW1 12000 10000 1799995800`, `HOLD OW1 600` and `OW1 650 1800000650 12000`. It announced the well at 0 percent, with no warning. Should one reading that jumps 26,000 numbers ahead be able to declare recovery?
2. **A new version can take back an announcement, and then make a second.** The build of c9080f6 announced a well from a lap-late reading. On that data today's build showed it as `recovering`, and announced it again when it did recover. That first announcement was false, but NOTES.md says that a well is never announced twice. Mending the bugs on lost readings may do the same to today's data. Should an announcement stand across an upgrade?
3. **After a kill, the server needs as much free disk again as its journal takes.** Without that it starts, but `STATUS` and `WAITING` get `ERR unavailable`, and no reading is taken. The log says how much to free, and it carried on once there was room. This was tried with a limit on file size. It's the journal library's way, but README.md and NOTES.md only count the one copy. Should they say so?
4. **One late reading hides `check_logger`.** After `OW1 5 1800000300 10500`, a misnumbered `OW1 20000 1800000360 10500` and `OW1 7 1800000420 11950`, `WAITING` says `check_logger`. After the late `OW1 4 1800000240 10400` it says `rising short=1400`, though the well is still stalled, and `RESYNC` then picks the late reading. Both are as README.md says. Should the warning last until the well is freed?

### Tried, with nothing wrong
- Ordinary random data from the builds of four earlier tickets, after a kill or a stop. Every status and reading was the same, and nothing was announced again.
- A flipped bit at every 11th byte of each journal file, and each file removed, after five mixes of kills and stops. The server refused to start, showed the same status, or dropped only the last record and logged that.
- Full memory in 54 mixes of limit, number of wells and holds, set early or late, with times out of order. Each then took 2,000 registered wells, a kill and a restart.
- Output and log sharing one file, pipe or terminal, read fast or slowly, among about 6,000 copies. Each announcement came once, on a line of its own.
- Freezing the server for 45 s in the middle of traffic, as a sleeping laptop would. SIGINT, SIGHUP, and a second server on either port with other data.
- Pipelined commands with a half-closed connection or a slow reader, CRLF, tabs, an HTTP request, and 3,000 idle connections.
- Datagrams from port 0 and from senders that have gone, and ones with a NUL, leading zeros or a decimal level.
