# Notes

## Open questions
- **Is a level a height or a depth?** It's taken as a height, so pumping lowers it. A registration whose shut-off level isn't below its static level is refused, since with the two swapped a well would be announced at once. A logger that measures depth to water has to send negative numbers.
- **What about a reading that's half the range or more behind, and was never filed?** By its number it looks ahead of the newest, and a level from early in the test would then send the crew home. So a reading that's more than 1,024 ahead but timed before the newest counts as older. Otherwise time doesn't order readings, so a logger's clock may be set back. One that's exactly 32,768 away isn't "less than half" behind, so it counts as ahead.
- **What if a logger restarts its counter, or is unheard for over 32,768 readings?** By the spec its readings may then count as older, and they do until the counter passes the newest. They're filed, and the log warns that they're timed after the newest.

## Rules that must always hold
1. A reading less than half the range behind the newest never becomes my well's latest level, however often the counter has wrapped.
2. A copy of a filed reading changes nothing, however late it comes.
3. I'm never told that a well has recovered unless its latest level is within five percent of its drawdown at shut-off.
4. I'm told as soon as a new latest level is within that five percent.
5. No well is announced twice, even if the laptop restarts.
6. A reading that the server has acknowledged is never lost.
