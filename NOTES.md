# Notes

## Open questions about the spec
1. **Is a tick "free" if a lower-ranked command is tagged for it?** We say no. A command that has
   lost its own tick only takes one that nobody is tagged for, so one clash never pushes an on-time
   command aside. The price is that a critical command that loses to a more critical one can be
   bumped while a routine command keeps a tick inside its slack.
2. **What happens to the commands that hang off a deleted anchor?** They stay in the queue, and are
   reported as bumped until an operator moves or deletes them.
3. **Can the upload horizon move?** The spec doesn't say, so it's fixed when the queue is made.
4. **Must an id from another queue, or from a draft that was undone, be refused?** It isn't, and it
   can name an unrelated command. Insert a ping, go back to an earlier copy of the queue, and insert
   a burn: deleting the ping's id now deletes the burn. To refuse it, each id would need a random or
   caller-supplied part, since the restored queue has no trace of the ping.
5. **Can two commands' ranks change while they wait for a tick?** We say yes, since the mission's
   phase may change, so the lookup is asked again at each free tick. The price is n²/2 lookups when
   n losers all have slack for each other. If ranks held for the whole wait, n log n would do.

## Rules that must always hold
1. No two commands in a timeline share a tick, and the timeline is in tick order.
2. A command runs at its tag, or at most its slack later. A relative command's tag is its anchor's
   resolved tick plus its offset, so it never runs without its anchor.
3. Nothing runs before the upload horizon. A command tagged earlier is rejected, not moved.
4. No command goes missing or runs twice. Each is either in the timeline or reported as bumped, with
   the true reason.
5. A command is only shifted or bumped past ticks that are taken, and the caller's priority lookup
   decides each clash.
6. An anchor chain never loops back on itself.
7. The same queue and the same priority answers give the same timeline. Two queues are the same if
   they hold the same commands in the same order of inserts, whatever other edits led to each.
8. In the queue that gave it out, an id never names a second command, even after the first is
   deleted.

## Other rules that a user would notice
- A command can't be given an anchor that has been deleted.
- A move keeps the command's slack, and its place in the order of inserts.
- Bumped commands are listed in the order in which they were inserted.
- The lookup is only asked about commands that could both take the tick in question. Each in turn
  challenges the best so far, so ranks that go round in a circle still give a timeline.
- A bumped follower doesn't take its anchor with it, so "camera on" can be in the timeline while its
  "camera off" is only in the report.
- The clock's last tick is the largest Int. Slack ends there, and a command whose offset goes past
  it is bumped.
