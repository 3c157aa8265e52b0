# Notes

## Open questions about the spec
None.

## Rules that must always hold
1. No two commands in a timeline share a tick, and the timeline is in tick order.
2. A command runs at its tag, or at most its slack later, by the tag and slack that it was queued
   with. A relative command's tag is its anchor's resolved tick plus its offset, so it never runs
   without its anchor.
3. Nothing runs before the upload horizon. A command tagged earlier is rejected, not moved, and so
   is an advance that would leave a queued command tagged earlier. The horizon never goes back. Only
   an advance changes it, and an advance changes nothing else: no id, no command and no timeline.
4. No command goes missing or runs twice. Each is either in the timeline or reported as bumped, with
   the true reason.
5. Apart from the delays and withdrawals that are reported, a command is only shifted or bumped past
   ticks that are taken, and the caller's priority lookup decides each clash.
6. An anchor chain never loops back on itself.
7. The same queue and the same priority answers give the same timeline. Two queues are the same if
   they hold the same commands, with the same marks, in the same order of inserts, whatever other
   edits led to each.
8. In the queue that gave it out, an id never names a second command, even after the first is
   deleted.
9. A command never runs unless all of its essential followers run. An absolute command is never
   essential.
10. A head is only set back after a round in which a command of its activity failed. Each delay
    takes its tag past the tick where it was placed. It's only withdrawn if that would pass its
    slack or the clock's last tick, or if it has been delayed 50 times.

## Other rules that a user would notice
- An absolute tag holds the horizon up even if its command would be shifted, set back or bumped. A
  command whose anchor has been deleted holds nothing up.
- A command can't be given an anchor that has been deleted. One whose anchor has been deleted can
  still be marked and unmarked.
- The clock's last tick is the largest Int. Slack ends there, and a command whose offset goes past
  it is bumped. If that command is essential, it has failed, and has lost its tick to nobody.
- A month with 400 setbacks resolves in under 10 s if it's a real load, such as one with a crowded
  pass each day, or with activities that run from one day into the next. A contrived one may take
  longer, and README.md keeps its figure for that.
