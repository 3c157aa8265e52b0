# Reviews

## 2027-01-07, at 77ca243: no bug found

What I tried, through programs that import the package:
- 35,000 random series of edits, advances and copies, against a new model written from README.md,
  NOTES.md and the tickets. They had many ties, offsets of 0, both ends of the clock, the largest
  slacks and offsets, deleted anchors, and ranks that change by tick or go round in a circle. All
  162,000 timelines and reports matched, and so did every refusal.
- A lookup that fails, and payloads of floats (with NaN), Bools, empty records, lists and maps. An
  importer that uses every call on those builds and releases.
- 4.4 billion inserts and deletes in one queue. The first id was never given out again.
- Months of 36,000 commands in several shapes. A random one with 638 heads set back resolves in
  0.9 s. Moving every command and then advancing takes 2 ms.

### For the owner to decide

Each of these follows the rules as they're written, but could hurt a user. I saw each one happen.
The higher rank wins, slack is 0 unless it's given, and a star marks an essential command.

1. **An advance can't pass a queued tag** (the open question in NOTES.md). With "on" at 500, an
   advance to 501 is refused, even if "on" has a slack of 1,000. The ticket has it succeed, but
   SPEC.md lets nothing run before the horizon. Until the planner clears the way, the old horizon
   stands, so the queue still accepts and places commands that the slipped pass can't deliver.
2. **A long chain of activities resolves slowly, and README.md's table doesn't show it.** Is this a
   real load, which NOTES.md promises in seconds? Queue 4,500 observations, each an "on" (rank 5,
   slack 60) with an "off"* (5) 90 after it. Tag each "on" 480 after the last "off". Put a burn (9)
   of k commands on consecutive ticks where every 11th "off" would land after the earlier delays,
   400 in all, and fill up to 36,000 with pings. Each activity waits for those above it.

   | k, the delays that each needs | Time | With each "on" tagged absolutely |
   |-:|-:|-:|
   | 1 | 2.3 s | 0.02 s, by README.md |
   | 10 | 18 s | |
   | 30 | 53 to 60 s | 0.2 s |
   | 50 | 87 s | |

   Those burns are aimed, so I don't count it as a bug. With 750 burns of 30 commands at random,
   and two essential followers to each "on", a month had 85 heads set back and took 5 s. The same
   commands packed into a week had 386, and took 25 s.
3. **An undo can edit the wrong command, and brings back the old horizon.** Copy an empty queue,
   insert "ping" at 10, advance to 10, and go back to the copy. An insert of "burn" at 5 is then
   accepted, and deleting ping's id deletes "burn", with no warning.
4. **Deleting one step can leave an instrument on.** Queue "on" at 100, "shoot"* 10 after it and
   "off"* 10 after that, and delete "shoot". "on" runs alone, and only `bumped` shows it.
5. **An activity can be withdrawn though it would fit.** A (5) at 10; a1* (9) 40 after A; a2* (1)
   50 after A; B (5) at 20; b1* (1) 30 after B; b2* (9) 40 after B; burn (5) at 60. B is withdrawn
   for losing to a1, and then A for losing to the burn. Only the burn runs, though B would run whole
   without A.
6. **A routine command can keep a tick that a critical one needs.** abort (10) at 100; burn (9) at
   100, slack 1; ping (0) at 101. The ping runs, and the burn is bumped.

The tickets have already accepted 3 to 6, so they need nothing unless you've changed your mind.
