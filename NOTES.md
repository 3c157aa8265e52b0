# Notes

## Open questions about the spec
1. **When every broken activity would wait, which is the head with "the latest tick"?** We go by the
   tick that it was placed at in that round, and not by its tag. Two heads can share a tag, but not
   a tick.
2. **Must every month with 400 setbacks resolve in seconds, however contrived?** We take it to mean
   real loads. Activities that break each other are set back one at a time, and each round resolves
   the whole queue. So 400 such pairs take 4 s if one delay mends each, but 140 s if each needs 50.
   To do better, a round would have to resolve only what the last setback disturbed.

## Rules that must always hold
1. No two commands in a timeline share a tick, and the timeline is in tick order.
2. A command runs at its tag, or at most its slack later, by the tag and slack that it was queued
   with. A relative command's tag is its anchor's resolved tick plus its offset, so it never runs
   without its anchor.
3. Nothing runs before the upload horizon. A command tagged earlier is rejected, not moved.
4. No command goes missing or runs twice. Each is either in the timeline or reported as bumped, with
   the true reason.
5. Apart from the delays and withdrawals that are reported, a command is only shifted or bumped past
   ticks that are taken, and the caller's priority lookup decides each clash.
6. An anchor chain never loops back on itself.
7. The same queue and the same priority answers give the same timeline. Two queues are the same if
   they hold the same commands, with the same marks, in the same order of inserts, whatever other
   edits led to each.
8. In the queue that gave it out, an id never names a second command, even after the first is
   deleted.
9. A command never runs unless all of its essential followers run.
10. A head is only delayed or withdrawn after a round in which a command of its activity failed.
    With nothing marked, there's one round and no setback.
11. An absolute command is never essential.

## Other rules that a user would notice
- A tick that anyone is tagged for isn't free. So a critical command that loses to a more critical
  one can be bumped while a routine command keeps a tick inside its slack.
- A deleted anchor's followers stay queued, essential or not, and are reported as bumped until
  they're moved or deleted.
- The horizon is fixed when the queue is made.
- An id is good only in the queue that gave it out, and in later copies of that queue.
- Ranks may change at any tick, so the lookup is asked again at each free tick.
- A command can't be given an anchor that has been deleted. One whose anchor has been deleted can
  still be marked and unmarked.
- A move keeps the command's slack, its mark, and its place in the order of inserts.
- An edit that would leave an absolute command essential is refused for that reason only if no other
  refusal applies.
- Bumped commands, and heads that were set back, are listed in the order in which they were
  inserted.
- The lookup is only asked about commands that could both take the tick in question, in that round.
  Each in turn challenges the best so far, so ranks that go round in a circle still give a timeline.
- A bumped follower that isn't essential doesn't take its anchor with it.
- A setback delays a head's tag by one tick, wherever the head had shifted to. The head is withdrawn
  instead if that would pass its slack, the clock's last tick or 50 ticks in all. No setback is
  undone within a resolve.
- The clock's last tick is the largest Int. Slack ends there, and a command whose offset goes past
  it is bumped. If that command is essential, it has failed, and has lost its tick to nobody.
