# Notes

## Open questions about the spec
None.

## Rules that must always hold
1. No two commands in a timeline share a tick, and the timeline is in tick order.
2. A command runs at its tag, or at most its slack later, by the tag and slack that it was queued
   with. A relative command's tag is its anchor's resolved tick plus its offset, so it never runs
   without its anchor.
3. Nothing runs before the upload horizon. A command tagged earlier is rejected, not moved. So is an
   advance that would leave a queued command tagged earlier, and it bumps nothing.
4. No command goes missing or runs twice. Each is either in the timeline or reported as bumped, with
   the true reason.
5. Apart from the delays and withdrawals that are reported, a command is only shifted or bumped past
   ticks that are taken, and the caller's priority lookup decides each clash.
6. An anchor chain never loops back on itself.
7. The same queue and the same priority answers give the same timeline. Two queues are the same if
   they hold the same commands, with the same marks, in the same order of inserts, whatever other
   edits led to each.
8. In the queue that gave it out, an id never names a second command, even after the first is
   deleted.
9. A command never runs unless all of its essential followers run.
10. A head is only delayed or withdrawn after a round in which a command of its activity failed.
    With nothing marked, there's one round and no setback.
11. An absolute command is never essential.
12. The horizon never goes back, and only an advance changes it.
13. An advance changes nothing but the horizon. Each id names the same command as before, and the
    queue resolves as it did.
14. Each delay takes the head's tag past the tick where it was placed. A head is only withdrawn if
    that would pass its slack or the clock's last tick, or if it has been delayed 50 times.

## Other rules that a user would notice
- A tick that anyone is tagged for isn't free. So a critical command that loses to a more critical
  one can be bumped while a routine command keeps a tick inside its slack.
- A deleted anchor's followers stay queued, essential or not, and are reported as bumped until
  they're moved or deleted.
- The horizon can be advanced any number of times, as far as the earliest absolute tag, or the
  clock's last tick if there's none. That goes by tags, even for a command that would be shifted,
  set back or bumped. A command whose anchor has been deleted has no tick, and holds nothing up.
- Advancing to the present horizon succeeds, and to an earlier tick is refused as before the
  horizon. A copy of the queue keeps its own horizon.
- An id is good only in the queue that gave it out, and in later copies of that queue.
- Ranks may change at any tick, so the lookup is asked again at each free tick.
- A command can't be given an anchor that has been deleted. One whose anchor has been deleted can
  still be marked and unmarked.
- A move keeps the command's slack, its mark, and its place in the order of inserts.
- An edit that would leave an absolute command essential is refused for that reason only if no other
  refusal applies.
- Bumped commands, and heads that were set back, are listed in the order in which they were
  inserted.
- The lookup is only asked about commands that could both take the tick in question, in that round.
  Each in turn challenges the best so far, so ranks that go round in a circle still give a timeline.
- A bumped follower that isn't essential doesn't take its anchor with it.
- A delayed head counts as tagged one tick after where it was placed in that round, and its slack
  ends where it did. It doesn't try the ticks that it had shifted past, even where it outranks their
  holders, and that can cost its activity. No setback is undone within a resolve.
- A relative head's delay is a larger offset, so it stays the same if its anchor then moves.
- When every broken activity would wait, the latest head is the one that's placed latest in that
  round, whatever its tag.
- A month with 400 setbacks resolves in under 10 s if it's a real load, such as one with a crowded
  pass each day, or with activities that run from one day into the next. A contrived one may take
  longer, and README.md keeps its figure for that.
- The clock's last tick is the largest Int. Slack ends there, and a command whose offset goes past
  it is bumped. If that command is essential, it has failed, and has lost its tick to nobody.
