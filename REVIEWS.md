# Reviews

Each review describes the commit that it names. Since then, bug 1 has been fixed, the rule behind
case 7 has changed, and the owner has settled the other cases as built.

## 2027-01-07, at 77ca243: no bug found

What I tried, through programs that import the package:
- 35,000 random series of edits, advances and copies, against a new model written from README.md,
  NOTES.md and the tickets. They had many ties, offsets of 0, both ends of the clock, the largest
  slacks and offsets, deleted anchors, and ranks that change by tick or go round in a circle. All
  162,000 timelines and reports matched, and so did every refusal.
- A lookup that fails, and payloads of floats (with NaN), Bools, empty records, lists and maps. An
  importer that uses every call on those builds and releases.
- 4.4 billion inserts and deletes in one queue. The first id was never given out again.
- Months of 36,000 commands in several shapes. A random one with 638 heads set back resolves in
  0.9 s. Moving every command and then advancing takes 2 ms.

### For the owner to decide

Each of these follows the rules as they're written, but could hurt a user. I saw each one happen.
The higher rank wins, slack is 0 unless it's given, and a star marks an essential command.

1. **An advance can't pass a queued tag** (the open question in NOTES.md). With "on" at 500, an
   advance to 501 is refused, even if "on" has a slack of 1,000. The ticket has it succeed, but
   SPEC.md lets nothing run before the horizon. Until the planner clears the way, the old horizon
   stands, so the queue still accepts and places commands that the slipped pass can't deliver.
2. **A long chain of activities resolves slowly, and README.md's table doesn't show it.** Is this a
   real load, which NOTES.md promises in seconds? Queue 4,500 observations, each an "on" (rank 5,
   slack 60) with an "off"* (5) 90 after it. Tag each "on" 480 after the last "off". Put a burn (9)
   of k commands on consecutive ticks where every 11th "off" would land after the earlier delays,
   400 in all, and fill up to 36,000 with pings. Each activity waits for those above it.

   | k, the delays that each needs | Time | With each "on" tagged absolutely |
   |-:|-:|-:|
   | 1 | 2.3 s | 0.02 s, by README.md |
   | 10 | 18 s | |
   | 30 | 53 to 60 s | 0.2 s |
   | 50 | 87 s | |

   Those burns are aimed, so I don't count it as a bug. With 750 burns of 30 commands at random,
   and two essential followers to each "on", a month had 85 heads set back and took 5 s. The same
   commands packed into a week had 386, and took 25 s.
3. **An undo can edit the wrong command, and brings back the old horizon.** Copy an empty queue,
   insert "ping" at 10, advance to 10, and go back to the copy. An insert of "burn" at 5 is then
   accepted, and deleting ping's id deletes "burn", with no warning.
4. **Deleting one step can leave an instrument on.** Queue "on" at 100, "shoot"* 10 after it and
   "off"* 10 after that, and delete "shoot". "on" runs alone, and only `bumped` shows it.
5. **An activity can be withdrawn though it would fit.** A (5) at 10; a1* (9) 40 after A; a2* (1)
   50 after A; B (5) at 20; b1* (1) 30 after B; b2* (9) 40 after B; burn (5) at 60. B is withdrawn
   for losing to a1, and then A for losing to the burn. Only the burn runs, though B would run whole
   without A.
6. **A routine command can keep a tick that a critical one needs.** abort (10) at 100; burn (9) at
   100, slack 1; ping (0) at 101. The ping runs, and the burn is bumped.

The tickets have already accepted 3 to 6, so they need nothing unless you've changed your mind.

## 2027-01-07, at c38be8e: one bug, of speed

I looked where the review above didn't, through programs that import the package:
- About 80 months whose clashes aren't aimed: activities that share a start, times on a grid, the
  same load inserted twice, a chain under periodic burns, 64 KB payloads, and ticks 2^40 apart.
- 10,000 random series of edits in optimized, development, JavaScript and WebAssembly builds, at
  both ends of the clock and around 2^32 and 2^53. All four gave the same answers.
- Writing to the horizon or a tag, and editing the queue from the lookup. None of those compiles.
- Made-up ids, a lookup that resolves the same queue, payloads that hold ids or queues, and a
  timeline saved as JSON and read back. All were right.

### Bug 1: a month with one crowded pass a day takes up to two minutes to resolve

**Input.** 36,000 commands and 4,500 activities. Each day, 13 activities are tagged for the start of
a pass, with a slack of 60, and the other 137 are spread out. Each has four essential steps at round
offsets. Ranks and offsets are random, and nothing is aimed at anything. Resolve `days(0, 30)` with
`(a, b, _) => a > b`, in an optimized build.

```stet
import flight/cmdqueue { Queue }
import random

// Each payload is the command's rank.
fn days(first: Int, end: Int) -> Queue<Int> {
  var queue = Queue<Int>.new(0)
  for day in first..end {
    var rng = random.new(u64(100 + day))
    for i in 0..150 {
      tick = day * 86_400 + if i < 13 { 0 } else { i * 550 }
      on = queue.insert(rng.below(10), :at(tick), slack: 60)
      for k in 1..=4 {
        _ = queue.insert(rng.below(10), :after(on, 20 * k + 10 * rng.below(2)), is_essential: true)
      }
    }

    for i in 0..450 { _ = queue.insert(0, :at(day * 86_400 + 1_000 + i * 97), slack: 5) }
  }

  queue
}
```

**The right answer** is 35,595 placed, 405 bumped and 383 heads set back, in seconds. NOTES.md says
that a month with 400 setbacks resolves in seconds if it's a real load. And seconds would do:
resolving each `days(d, d + 1)` takes 1.8 s in all, and gives the same ticks, the same bumped
commands, and the same delays and withdrawals.

**What it did.** It gave that answer after 82 s on an idle machine, and after 123 s beside two other
runs. README.md gives at most 4 s for 400 setbacks, apart from 140 s for a load that it calls
contrived.

Other seeds and steps do the same. These were timed with up to two other runs on the machine:

| The 13 activities at each pass have | Set back | A month at once | A day at a time |
|-|-:|-:|-:|
| 4 steps, as above, with 200 for the seed's 100 | 378 | 119 s | 2.3 s |
| The same, with 300 | 385 | 131 s | 2.6 s |
| 5 steps, at `20 * k + 10 * rng.below(2)` | 381 | 133 s | 2.5 s |
| 3 steps, at the same | 362 | 60 s | 1.6 s |
| 5 steps, at `30 * k + 10 * rng.below(3)` | 362 | 69 s | 1.5 s |
| 3 steps, at the same | 243 | 9 s | 0.2 s |

I count this as a real load, since planners would tag a pass's activities for its start and use
round offsets. It does take a crowd: with 10 at a pass, and offsets in tens, no head was set back.

### For the owner to decide

These follow the rules as they're written, and I saw both happen. The six above still stand.

7. **An activity that has shifted 50 ticks can't be mended by a delay, whatever its slack.** on (5)
   at 100, slack 1,000; off* (5) 90 after on; commands (9) on each tick from 100 to 159; burn (9) at
   250. "on" shifts to 160, so "off" loses to the burn. All 50 delays leave "on" at 160, and it's
   withdrawn. One tick later, at 161, the activity runs whole.
8. **Ids can be saved, but a queue can't.** An id can be written as JSON, but an importer that tries
   to save a `Queue` as bytes doesn't compile. So a planning tool that restarts has to insert
   everything again, and its saved ids may then name other commands. Queue "ping", "heater" and
   "burn", delete "ping", and insert what's left into a new queue. Deleting heater's saved id there
   deletes "burn", with no warning. README.md warns of ids from another queue, but a load is planned
   for days.
