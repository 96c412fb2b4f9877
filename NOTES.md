# Notes

## Open questions
There are none.

## Rules that must always hold
1. Only my RESYNC can replace a well's latest reading with one that's timed before it, or is less than half the range behind it, however often the counter has wrapped. A RESYNC clears `check_logger`, and changes nothing else.
2. A copy of a filed reading changes nothing, however late it comes.
3. A well is announced by the first reading that meets all of these as it arrives, and by no other. The well is registered and isn't dropped. The reading becomes its latest, is within five percent of its drawdown at shut-off, is timed after any shut-off time, and leaves the well held for as long as any hold.
4. No well is announced twice, even if the laptop restarts, the server is upgraded, or I drop it and register it again.
5. Whatever the server has acknowledged survives a restart. That covers a reading, even of a dropped well, a registration with its shut-off time, a hold, a RESYNC and a DROP, and so how long a well has held.
6. WAITING lists every well that hasn't recovered and isn't dropped, and no other, and changes nothing. Once it says `check_logger`, no late reading or copy hides that.
7. A dropped well stays out of STATUS and WAITING until I register it, and dropping it changes no other well.
8. Nothing in a well's own rules stops the server, so long as its readings fit in memory.

## Other rules
### Readings and recovery
- If two readings have the same time and one isn't good, no span that includes that time counts as held. A reading that's timed after the latest doesn't count until the latest has caught up with it.
- Water above its static level counts as recovered, and the percentage may be below 0 or above 100.
- A recovered well stays recovered even if a late reading shows that it hadn't held.
- Readings that come while a well is dropped are logged as usual, may become its latest, and count toward its hold. The log's list of wells at each start leaves out the dropped ones.
- If a logger goes unheard for over 32,768 readings, its well stalls just as if its counter had restarted. Without a RESYNC, a stall lasts until the counter has passed the latest's number and the clock has reached its time. The counter alone may take 9 hours at one reading a second, or 22 days at one a minute.

### Connections and room
- A blank line, a command in lower case, and one with a word missing or a word too many all get `ERR unknown_command`, and so close the operator's connection. A day of silence closes it too.
- When memory or the disk is full, new readings get no reply, and the log says why. A month of readings from one logger, at one a second, takes about 100 MB of memory, and a hold adds about 40 MB.
- A registration, a hold or a RESYNC that's answered with `ERR unavailable` may have been saved. It's safe to send again. So is a DROP, which gets `ERR unknown_well` if the first was saved.

### Announcements
- A recovery isn't announced until it's on disk. If the disk is slow or failing, or standard output is full or unread, the announcement comes about a second after that has caught up, even if nobody sends anything more or the well has been dropped meanwhile. While it waits for standard output, the log warns of it and the server goes on serving.
- If an announcement is printed to a file whose disk fills partway through the line, the whole line follows the part once there's room. If a terminal stalls partway through one, the line is finished, but the exit code is later 101.
- If the server dies between saving a recovery and printing it, the well shows as recovered in its status and in the log at the next start, but isn't announced. That's about a millisecond, unless the disk or standard output is stalled. The same happens if it's stopped while one of them is, and that doesn't mend in the 5 s that a shutdown allows it. The log then names the well, and the exit code is 1.

### Saved data
- The server won't start on data that's in use (exit code 3), or on a journal that's damaged or has a record that it can't replay (exit code 4). It exits with 1 if a port is taken, and with 2 for a bad or missing option.
- A journal that has lost its end after a crash still opens, since after a kill or a power failure that looks like an unfinished write, and so may damage to the last records that were synced. They're dropped, even if they were acknowledged, and the log says so if part of one was left. That breaks rule 5, and rule 4 too if one of them declared a recovery.
- Readings that an earlier build filed keep the order of src/legacy.stet, which let one that was timed before the latest replace it. They count toward `check_logger` like any others. A backlog of them may make each start slow.
- Builds from before that rule could announce a well from a reading that came a lap late. On their data, such a well is `recovering` again, and is announced a second time when it does recover, despite rule 4.
- An earlier build won't start on data that this one has filed a reading in (exit code 4).
