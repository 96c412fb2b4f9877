# Notes

## Open questions
There are none.

## Rules that must always hold
1. A reading less than half the range behind the newest never becomes my well's latest level, however often the counter has wrapped. Nothing but my RESYNC makes an older reading the latest, and it changes nothing else, apart from clearing `check_logger`.
2. A copy of a filed reading changes nothing, however late it comes.
3. I'm never told that a well has recovered unless its latest level is within five percent of its drawdown at shut-off.
4. If my well has no hold and isn't dropped, I'm told as soon as a reading arrives that becomes the latest and is within that five percent, if it's timed after any shut-off time that I've given.
5. No well is announced twice, even if the laptop restarts, the server is upgraded, or I drop it and register it again.
6. A reading that the server has acknowledged is never lost, even if its well is dropped.
7. If I've given a shut-off time, no reading timed at or before it announces my well.
8. A shut-off time, a hold or a RESYNC that got `OK` survives a restart, and so does how long the well has held.
9. A well with a hold is announced at the first new latest reading at which it has held that long and isn't dropped, and never sooner.
10. WAITING lists every well that hasn't recovered and isn't dropped, and no other, and changes nothing.
11. A dropped well stays out of STATUS and WAITING until I register it, even across a restart.
12. No reading that comes while a well is dropped announces it.
13. Dropping a well changes no other well.
14. Nothing in a well's own rules stops the server, so long as its readings fit in memory.
15. No reading that's timed before my well's latest replaces it, except by RESYNC, or announces it.
16. Once WAITING says `check_logger`, no late reading or copy hides it.

## Other rules
- A level is a height, so pumping lowers it, and a logger that measures depth to water has to send negative numbers. A registration whose shut-off level isn't below its static level is refused, since with the two swapped a well would be announced at once.
- Readings that an earlier build filed keep the order that it gave them, though it let one that was timed before the latest replace it. They count toward `check_logger` like any others. A backlog of them may still make each start slow. An earlier build won't start on data that this one has filed a reading in (exit code 4).
- A copy has the same logger, sequence number, time and level. A reading that repeats only the latest one's number is filed as older.
- Readings are filed for a well that isn't registered yet.
- A registration or a hold, corrected or not, waits for the next reading. One that's already filed never declares recovery, so until then a well may show over 95 percent, and have held long enough, and still be `recovering`.
- An older reading never declares recovery, even if its level is within five percent, or it leaves the well held for long enough.
- If two readings have the same time and one isn't good, no span that includes that time counts as held. A reading that's timed after the latest doesn't count until the latest has caught up with it.
- Water above its static level counts as recovered. The percentage is rounded down to a tenth, and may be below 0 or above 100.
- A recovered well stays recovered if its level falls again, or a late reading shows that it hadn't held, and its readings are still filed.
- A dropped well keeps its readings, its hold and any recovery, and has them again once it's registered. Readings that came meanwhile are filed and logged as usual, may have become its latest, and count toward its hold.
- A recovery that was declared before a DROP is still announced, even if a slow disk or standard output puts the line after the DROP.
- The log's list of wells at each start leaves out the dropped ones.
- There's room for 2,000 wells, counting dropped ones. Once there are 1,000, a new logger has to be registered before its readings are taken.
- When memory or the disk is full, new readings get no reply, and the log says why. A month of readings from one logger, at one a second, takes about 100 MB of memory, and a hold adds about 40 MB.
- A well with no hold is refused one, with `ERR out_of_memory`, if there's no memory to index its readings. A hold can always be changed or removed until the well is announced.
- A recovery isn't announced until it's on disk. If the disk is slow or failing, or standard output is full or unread, the announcement comes about a second after that has caught up, even if nobody sends anything more. While it waits for standard output, the log warns of it and the server goes on serving.
- If an announcement is printed to a file whose disk fills partway through the line, the whole line follows the part once there's room. If a terminal stalls partway through one, the line is finished, but the exit code is later 101.
- A registration, a hold or a RESYNC that's answered with `ERR unavailable` may have been saved. It's safe to send again. So is a DROP, which gets `ERR unknown_well` if the first was saved.
- The server won't start on data that's in use (exit code 3), or on a journal that's damaged or has a record that it can't replay (exit code 4).
- A line that isn't a command closes the operator's connection, and so does a day of silence.

### Limits
- If a logger restarts its counter, or is unheard for over 32,768 readings, its readings may count as older until RESYNC, or until the counter passes the newest. They're filed, and the log warns if they're timed after the newest. Meanwhile the well's status stands still and it isn't announced, for up to 9 hours at one reading a second, or 22 days at one a minute.
- A crash may lose an announcement, and never repeats one. If the server dies between saving a recovery and printing it, the well shows as recovered in its status and in the log at the next start, but isn't announced. That's about a millisecond, unless the disk or standard output is stalled. The same happens if it's stopped while one of them is, and that doesn't mend in the 5 s that a shutdown allows it. The log then names the well, and the exit code is 1. So check STATUS after any restart.
- A journal that has lost its end after a crash still opens, since after a kill or a power failure that looks like an unfinished write, and so may damage to the last records that were synced. They're dropped, and the log says so if part of one was left. If the reading that declared a recovery is among them, the well can be announced a second time.
