# Reviews

## 2027-01-07, of 80658e3
Two bugs, both false announcements from a lost reading that comes about a lap late. All of this was seen in the built server. `T` is 1800000000.

### Bugs
**1. A lost reading announces a well that's still drawn down, if its logger has since sped up.** A logger takes a reading a minute for 25 hours before the test, and then one a second. The laptop is started about 22 hours in, and a lap later the logger resends its first reading.
- *Input.* For n from 1,300 to 65,000, send `OW1 n time 10000`, where the time is T + 60n up to n = 1,500, and T + 90,000 + (n − 1,500) after that. Then `REGISTER OW1 12000 10000`, and the lost `OW1 0 1800000000 12000`.
- *Right answer.* It's filed as older, the well stays at `level=10000`, and nothing is announced. README.md says that a lost reading never replaces the latest or declares recovery if one of the 32,000 taken after it is on file, and 30,701 of them are. NOTES.md's limit only covers the case where none was heard.
- *What it did.* It printed `RECOVERED OW1 level=12000 time=1800000000`, a reading 42 hours old, for a well at 0 percent. `WAITING` got `OK 0`, and the log had no warning.
- With `HOLD OW1 600`, resending readings 0 to 10 announced it too.
- With a shut-off time of 1800100000 it wasn't announced, but `STATUS` showed `percent=100.0`, and the next 536 real readings counted as older. They were within five percent, so the announcement came 9 minutes late. The log did warn of that.

**2. The same happens with a logger that takes 18 or more readings a second, even at a steady pace and with only one reading lost.** Few loggers run that fast.
- *Input.* For n from 1 to 64,600, send `OW1 n time 10000`, where the time is T + n / 18, rounded down. Then `REGISTER OW1 12000 10000`, and the lost `OW1 0 1800000000 12000`.
- *Right answer.* It's filed as older and announces nothing, by the same sentence of README.md, which called a faster pace tested. All 32,000 readings after it are on file.
- *What it did.* It printed `RECOVERED OW1 level=12000 time=1800000000`, and the status became `recovered` with `percent=100.0`. It does that at 20 a second too, and is right at 16 and 17.

README.md now says that the rule fails in these two cases. Take that out once they're mended.

### Known gaps, for the owner to decide
README.md or NOTES.md names each of these, and each did as it says. They're here because they could hurt a crew.
1. **A wrong announcement can't be undone, even by DROP.** With a zero left out, `REGISTER E 1200 1000 5000` and `E 1 6000 10100` announce a well at 5 percent. The corrected REGISTER gets `ERR already_recovered`, before and after `DROP E`, so `WAITING` gets `OK 0`, and the real recovery is never announced. Should a dropped well take new levels?
2. **An announced well that's dropped only comes back with its exact registration,** which no command or log line shows meanwhile. Until then `READINGS` gets `ERR unknown_well`. So dropping the wrong well without noting its levels puts its readings out of reach. Should the refusal give the old registration?
3. **With no shut-off time, a reading from before the water fell announces the well.** That happened with a late backlog, and with `F 65000 1800065000 10000` and then `F 0 1800000000 12000`, as when the laptop starts a lap late. Should the time be required?
4. **A hold can be met with nothing heard during it.** With a hold of 600, two good readings an hour apart announce a well. With no shut-off time one stray is enough, if its time is wrong: `I 1 1000 12000` from before pumping, `I 2 9000 10000`, and then `I 3 2000 11950`. Should a long silence end the span?
5. **A logger whose counter and clock both restart stalls its well with no warning.** After `C 500 6000 10500`, the readings `C 0 10 11950` and `C 1 70 11950` are only logged as late, and `WAITING` says `rising short=1400`, not `check_logger`. And after a clock is set back and the well is resynced, a lost reading from before can announce it.
6. **A recovered well that falls again stays recovered.** `WAITING` got `OK 0` with the well back at 5 percent.
7. **An announcement can be lost or repeated.** Stopped with its output unread, the server printed 1,088 of 1,500, exited with 1, and never printed the rest. After a kill, with the journal's last record cut, it lost that acknowledged reading, logged the cut, and announced the well again on the resend.

### Tried, with nothing wrong
- 45,000 random readings, commands and restarts against a separate model, with wraps, copies, tied times, holds, `RESYNC` and `DROP`. Every status, `WAITING` line and announcement agreed.
- Six loggers and two operators at once, through 15 kills and stops. No acknowledged reading was lost, and each recovered well was announced once.
- Empty, binary, oversized and two-line datagrams, the extreme numbers, lines of 256 and 257 bytes, and a command that's cut off.
- A journal that's emptied or missing, or is removed, moved or replaced while in use. A second server through a link, a file that can't grow, and a log that nobody reads.
- Full memory at seven limits from 16 to 100 MB, with and without holds, and then a new registration, a kill and a restart.
- A month of readings at one a second, with 8 hours of each day resent at the end. The answers were right. The restart after it took 27 s, which is slow but wasn't counted as a bug.
