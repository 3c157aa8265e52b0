# cmdqueue

This Stet package plans a spacecraft's command load, which is the list of timed commands that a
flight team uplinks. You queue each command with the time at which it should run, and then *resolve*
the queue. That gives a timeline with at most one command to each tick of the onboard clock, and a
report of each command that didn't fit, with the reason.

## The words that it uses

- A command's *payload* is a value of your own type, which the queue only hands back.
- Its *tag* says when it should run. That's either an absolute tick, or an offset after another
  command, its *anchor*. It's then one of that anchor's *followers*, and moves whenever it does.
- Two commands *clash* if they want the same tick. The queue asks a function of yours, the *lookup*,
  which of them ranks higher.
- A command's *slack* is how many ticks late it may run. The loser of a clash shifts to a free tick
  inside its slack. If there's none it's *bumped*, which means that it's left out and reported.
- You can mark a follower as *essential*, if its anchor mustn't run without it. An unmarked command
  and the essential ones that hang off it are an *activity*, and the unmarked one is its *head*.
- If an essential command doesn't fit, its head is *set back*. It's delayed so that the whole
  activity can try again, or else it's withdrawn and none of the activity runs.
- The *horizon* is the first tick at which anything may run, since the load has to be uplinked
  first. A command that's tagged earlier is refused.

## A first program

Start in the folder that holds this package, which is called cmdqueue here. These commands make a
new program, and add the package to it.

```sh
stet new planner tool empty
cd planner
stet add ../cmdqueue flight/cmdqueue
```

Replace the program's src/main.stet with this.

```stet
import flight/cmdqueue { Queue }

data Telecommand { name: Text, rank: Int }

fn main() {
  var queue = Queue<Telecommand>.new(horizon: 1_000)

  // The camera may come on up to 5 ticks late, but only if it can go off 90 ticks after that.
  on = queue.insert(Telecommand { name: "camera on", rank: 1 }, :at(1_500), slack: 5)
  _ = queue.insert(Telecommand { name: "camera off", rank: 1 }, :after(on, 90), is_essential: true)
  _ = queue.insert(Telecommand { name: "trim burn", rank: 9 }, :at(1_500))
  _ = queue.insert(Telecommand { name: "burn cutoff", rank: 9 }, :at(1_591))
  _ = queue.insert(Telecommand { name: "ping", rank: 0 }, :at(1_500))
  queue.advance_horizon(1_200)  // The uplink pass has slipped.

  // This lookup gives each clash to the higher rank.
  timeline = queue.resolve((challenger, holder, _tick) => challenger.rank > holder.rank)
  for placed in timeline.placed { Console.print("{placed.tick} {placed.payload.name}") }
  for bumped in timeline.bumped { Console.print("bumped: {bumped.payload.name}") }
  for head in timeline.set_back { Console.print("set back: {head.payload.name}, by {head.delay}") }
}
```

Then build it and run it.

```sh
stet build src/main.stet -o planner
./planner
```

It prints the timeline and the report.

```
1500 trim burn
1502 camera on
1591 burn cutoff
1592 camera off
bumped: ping
set back: camera on, by 2
```

Three commands want tick 1500, and the trim burn outranks the others. The ping has no slack, so it's
bumped. "camera on" shifts to 1501, but "camera off" would then lose 1591 to the burn cutoff. So
"camera on" is set back to 1502, two ticks after its tag, where both of them fit.

demo/main.stet goes further, with ranks that depend on the mission's phase, a replan and refused
edits. In this package's folder, build it with `stet build demo/main.stet -o tmp/demo`, and run
`tmp/demo`.

## Calls

| Call | What it does |
|-|-|
| `Queue<T>.new(horizon)` | Makes an empty queue for your payload type. |
| `insert(payload, tag, slack = 0, is_essential = false)` | Adds a command and returns its id. A tag is `:at(tick)` or `:after(anchor, offset)`. |
| `move(id, tag)` | Gives it a new tag, and keeps its slack and its mark. Everything that hangs off it follows. |
| `set_slack(id, slack)` | Changes how many ticks late it may run. |
| `set_essential(id, is_essential)` | Marks a relative command as one that its anchor can't run without, or unmarks it. |
| `delete(id)` | Removes it and returns its payload. What hangs off it is bumped until it's moved. |
| `advance_horizon(tick)` | Moves the upload horizon to this tick. The ids, the commands and the timeline stay as they were. |
| `horizon`, `get(id)`, `ids()` | Read the queue. A command has its `payload`, `tag`, `slack` and `is_essential`. |
| `resolve(outranks)` | Returns `placed`, in tick order, `bumped` and `set_back`. The queue isn't changed. |

An edit fails with `:before_horizon`, `:unknown_command`, `:unknown_anchor` or `:anchor_loop`. If
none of those applies and it would leave an absolute command essential, it fails with
`:absolute_essential`. An offset or a slack is a `Ticks`, which can't be negative, so check a number
from outside with `Ticks.of(n)`.

The horizon never goes back, so an advance to an earlier tick fails with `:before_horizon`. **Nor
can it pass a queued command's absolute tag,** since nothing may run before the horizon. That fails
with `:strands_command(tagged, tick)`, where `tagged` is the earliest tag, and so the furthest that
the horizon can go. Move or delete the commands that are tagged before `tick`, and advance again.

Use an id only with the queue that gave it out, or with a copy made since. Anywhere else it may name
an unrelated command, and nothing warns you. So if you undo by going back to an earlier copy, forget
the ids that you were given after that copy was made.

### Saving a queue

**A queue can't be saved, and one that you rebuild is another queue,** even if it has the same
commands. An id can be saved, but after a restart it may name another command, so that deleting
"heater" deletes "burn". In place of ids, put a key of your own in each payload. Save the horizon
and the commands, in the order of `ids()`, and name each anchor by its key. Then rebuild it like
this:

1. Insert the commands in that order, which settles ties, and map each key to its new id.
2. If a command's anchor comes later in the order, insert it unmarked with an absolute tag, and move
   and mark it afterwards.
3. If its anchor was deleted, there's no key to name, and an insert needs an anchor that's queued.
   So insert a stand-in at the horizon, hang the command off that, and delete the stand-in at the
   end.

## How a clash is settled

`outranks(challenger, holder, tick)` says whether the challenger ranks strictly higher at that tick.
It can read but not change anything, and if it fails, then so does `resolve`. Don't rely on how
often it's asked, or in what order.

1. Of the commands that are tagged for a tick, the highest ranked gets it. But one at an offset of 0
   always loses to its anchor, so it needs slack.
2. A loser shifts to the next free tick inside its slack. A tick is free if nobody is tagged for it.
   If several losers could take it, the highest ranked does. So a critical command that loses to a
   more critical one can be bumped while a routine command keeps a tick inside its slack.
3. A tie goes to the earlier tagged tick, and then to the earlier insert.
4. What's left is bumped, as `:no_free_tick(tick, holder)`, `:anchor_bumped(anchor)`,
   `:anchor_deleted` or `:past_end_of_clock`.

## How an activity runs whole

An activity is a head with its essential followers, their essential followers, and so on. It runs
whole or not at all. An unmarked follower is optional, and may head its own activity.

`resolve` goes in rounds. Each settles the clashes as above, with the setbacks so far.

- An essential command has *failed* if it's bumped though its anchor is placed. Its activity is then
  *broken*. If none is broken, this round is the answer.
- A command is *unsettled* if it heads a broken activity other than the one being judged, or hangs
  off such a head, however far down. A broken activity *waits* if its head is unsettled, or if each
  of its failed commands lost its tagged tick to an unsettled command.
- Each broken activity that doesn't wait is *set back*. If all would wait, just the one whose head
  is placed latest is.
- A setback *delays* the head, which then counts as tagged one tick after the tick where it was
  placed in that round. Its slack ends where it did, and for a relative head the delay is a larger
  offset. If that would pass its slack or the clock's last tick, or if it has already been delayed
  50 times, the head is *withdrawn* instead. It then competes for nothing, and is bumped as
  `:withdrawn`.

**A setback is never undone within a resolve, even if its cause goes away.** So a head can be late
or withdrawn where the final timeline has room for its activity. Nor does a delayed head try the
ticks that it had shifted past, even where it outranks their holders. The next resolve starts
afresh.

`set_back` lists each head that was set back, in the order of inserts, with its total `delay` and
whether it `is_withdrawn`. The delay is in ticks, so it may be more than 50, and a withdrawal adds
none. `failed` is the earliest-inserted command that had failed at its last setback, and `reason` is
why, in that round. A delayed head may still be bumped, for its delayed tick.

If you delete an essential command, its activity runs without it, and without whatever hung off it.
So deleting the middle of "on, shoot, off" leaves "on" running and "off" bumped until you move it.

## What's proved, and what's only tested

In short, these things are proved for queues of any size:
- No two commands share a tick, none runs before the horizon, and each runs within its slack.
- No command is lost. Each is either placed or reported as bumped, with a true reason.
- A command only runs if its essential followers do, and heads are only set back by the rules above.
- If your lookup always gives the same answer to the same question, its answers decide each clash,
  and the same commands, inserted in the same order, give the same timeline.
- An edit does just what was asked, or is refused for a true reason and changes nothing.

These things are only tested:
- An id is never given out twice. Stet's IdMap promises that, but has no claim that a proof could
  use. If it did happen, a new command could inherit a deleted one's followers and close a loop, and
  a move that ran into that loop would panic.
- `resolve` and an advance are quick. The tests hold them to looser limits than the times below.
- Refusals are worded as they should be, the demo and the first program print what they should, and
  the steps for a rebuild give the same answer.

The tests also compare generated edits and lookups with a slow model, which shares nothing with the
claims, and with a queue that reaches the same commands by other edits. To check all of this, run
`stet prove --thorough` and then `stet test --thorough --scripts`, which take several minutes.

The rest of this section says exactly what's proved, and where the proofs stop.

### Every timeline

These hold whatever the lookup answers, even if it contradicts itself.
- It's in tick order, no two commands share a tick, and none is before the horizon.
- An absolute command sits at its tag plus at most its slack. A relative one sits at its anchor's
  resolved tick plus its offset plus at most its slack, so its anchor is in the timeline too. That's
  the tag and slack that it was queued with, whatever its delay.
- If a command is placed, so is each of its essential followers.
- Each queued command is either placed or bumped, just once, with its own payload. The bumped ones
  are listed in the order of their inserts, and so are the heads that were set back.
- Beyond its reported delay, no command is shifted past an empty tick, and each reason for a bump is
  true. So a command is only bumped for lack of room if every tick from its delayed tag to the end
  of its slack is taken, and it's bumped as `:withdrawn` exactly when `set_back` says so.
- Heads are set back just as "How an activity runs whole" says, and the delays and causes that are
  reported are true. So a head is only set back if a command of its activity failed in some round,
  and with nothing marked none is. Each delay takes its tag past the tick where it was placed, and
  it's only withdrawn at the end of its slack or of the clock, or after 50 delays.
- The lookup is only asked about two different commands that compete for the tick in some round, by
  rules 1 and 2 of "How a clash is settled".
- `resolve` ends and doesn't panic, as long as the same is true of the lookup. It fails exactly when
  the lookup does, and then asks nothing more.

### A lookup that's consistent

These hold if the lookup gives the same answer whenever it's asked the same question.
- Its answers decide each tick, in every round, even a tick that the round didn't ask about again.
  Those who compete for it line up in the order of rule 3, each in turn challenges the best so far,
  and the one that's left gets the tick.
- So if it compares ranks, even ones that change from tick to tick, rules 1 to 3 hold: of those who
  compete for a tick, the highest ranked gets it, and a tie goes by rule 3.
- Two queues that hold the same commands and marks, inserted in the same order, give the same
  timeline and the same report, apart from their ids. It doesn't matter what else was inserted,
  moved or deleted.
- A queue gives the same timeline and the same report after an advance as before it, ids and all.

### Edits

- An edit is only refused for one of the reasons under "Calls", and the reason that it gives is
  true. Editing a command that isn't in the queue always gives `:unknown_command`.
- An absolute tag before the horizon is always refused. So is a move that would hang a command off
  itself, however far down.
- No absolute command is ever essential. An edit is refused as `:absolute_essential` exactly when it
  would leave one so and no other refusal applies.
- An advance succeeds exactly when its tick is neither before the horizon nor after a queued
  command's absolute tag. The horizon is then that tick, and each id names the same command as
  before.
- No edit takes the horizon back, and only an advance changes it.
- Each other edit changes just the command that it names, as asked, so a mark stays through a move.
- A refused edit changes nothing, and nor does an advance to the present horizon.
- `ids()` lists each command once, in the order of inserts. A new command comes last, and no edit
  reorders the others.
- No series of edits leaves an anchor loop, and `move` doesn't panic, provided that `insert` never
  returns an id that it has returned before. That proviso is only tested.

### Where the proofs stop

- They're checked for payloads of Int (edits to commands, and ranks) and Text (advances, and the
  rest of `resolve`), and rely on the claims of Stet's standard library. The lookups that they cover
  are in proved.stet.
- Who competes for a tick is defined in contest.stet, and what a round calls for in rounds.stet.
- They don't say that an id came from this queue. An edit goes to whichever command it names here.
- Each copy of a queue has its own horizon. If you undo by going back to a copy from before an
  advance, you get the old horizon back, so advance it again.
- `insert` counts its calls, and would panic after 2^63 of them.

`stet prove` lists some invariants and steps as "Not proved, since this program doesn't build their
code". They're in generic functions, which are only built for a given payload type. proved.stet
gives them one, and `stet prove proved.stet` proves them all and doesn't print that line.

## Speed

In an optimized build, a busy load of a million commands resolves in under 2 s
(bench/large_loads.stet). Beyond that, the time goes with the number of lookups. Each free tick is
contested among all the losers who are waiting for one, so n commands on one tick, with slack for
them all, take n²/2 lookups. That's 0.3 s for 10,000, and 30 s for 100,000. Waiting through ticks
that aren't free costs nothing.

With nothing marked there's one round. Otherwise a later round only revisits the ticks that its
setbacks can reach, along with any unbroken run of taken ticks that those are in, and judges each
activity that's still broken. For a month of 36,000 commands, with up to 4,500 activities, of which
about 400 are set back:

| Why they're set back | Time |
|-|-:|
| One delay mends each | 0.02 s |
| None can ever fit | 0.1 s |
| Each and a rival break each other, so they go one at a time | 0.1 s |
| Each day, 13 are tagged for the start of one pass, whether or not others run into the next day | 0.5 s |
| Each and a rival break each other, and each then needs 50 delays | 3 s |
| Each activity hangs off the one before, and 400 need 30 delays each | 3 s |
| The same, and no head ever shifts (a contrived load, timed by hand) | 40 s |

**Time grows faster than the number of setbacks.** A month of 36,000 commands, with six passes a day
and 13 activities tagged for the start of each, set back 2,223 heads, and took 15 s.

**A long chain of activities can be slow,** as in that last row, since each delay moves all the
activities after it. Absolute tags avoid that: with one on each head, the month takes 0.1 s.

An advance reads each command once, which takes under 1 ms for a month and 10 ms for a million.

A move walks its new anchor's chain, so linking 50,000 commands into one chain by moves takes 8 s.
In a development build, inserts and deletes slow down as the queue grows, to about a second in all
for 40,000 of either.
