// Checks that a load whose clashes take few questions is resolved with little work. A test counts
// CPU time in steps, so the machine's speed doesn't matter.

import cmdqueue { Queue, Tag, Timeline }
import tasks

const size = 3_000

// This is several times what a command that clashes with just one other takes.
const time_per_command = 3us

// Each payload is the command's rank.
fn resolve_promptly(queue: Queue<Int>) -> Timeline<Int> {
  tasks.isolated(
    limits: tasks.Limits { cpu: :total(time_per_command * queue.ids().size) },
    () => queue.resolve((challenger, holder, _) => challenger > holder),
  )
}

test "losers can wait out a long run of taken ticks" {
  var queue = Queue<Int>.new(0)
  for tick in 0..size {
    _ = queue.insert(1, :at(tick))
    _ = queue.insert(0, :at(tick), slack: size - tick)
  }

  timeline = resolve_promptly(queue)
  expect timeline.placed.map(placed => placed.payload) == List.filled(size, 1) + [0]
  expect timeline.bumped.size == size - 1
}

test "followers at an offset of 0 can join a crowd that was inserted after them" {
  var queue = Queue<Int>.new(0)
  anchor = queue.insert(1, :at(0))
  followers = List.filled_by(size, _ => queue.insert(0, :after(anchor, 0), slack: 1))
  for _ in 0..size { _ = queue.insert(0, :at(0), slack: 1) }

  timeline = resolve_promptly(queue)
  expect timeline.placed.map(placed => placed.id) == [anchor, followers[0]]
  expect timeline.bumped.size == 2 * size - 1
}

// Each link heads an activity of its own, or else they're all one.
test "a long chain is judged in one pass, however many of its followers fail" {
  is_nested = each(false, true)
  var queue = Queue<Int>.new(0)
  top = queue.insert(0, :at(0))
  var link = top
  for _ in 0..size {
    _ = queue.insert(0, :after(link, 0), is_essential: true)
    link = queue.insert(0, :after(link, 1), is_essential: not is_nested)
  }

  timeline = resolve_promptly(queue)
  expect timeline.placed.is_empty() and timeline.set_back.map(setback => setback.id) == [top]
}

// A crowd is tagged for the first tick of a run, or else spread over all of its ticks.
data Crowd { link: Link, is_spread: Bool, patience: Patience, rank: Rank }

// The last of these hangs off the run's own command for that tick, at an offset of 0.
type Link = absolute | after_the_first | alongside
type Patience = rigid | one_tick | past_the_run
type Rank = Int where 0 <= it <= 2

// Each tick of the run has a command tagged for it, and no slack reaches more than one tick past
// it. So whatever the crowds, each command competes for at most two ticks.
test "work grows with the questions, and not with how many commands wait" (crowds: [Crowd; 2]) {
  var queue = Queue<Int>.new(0)
  run = List.filled_by(size, tick => queue.insert(1, :at(tick)))
  for crowd in crowds {
    for member in 0..size {
      tick = if crowd.is_spread { member } else { 0 }
      tag: Tag<Int> = match crowd.link {
        :absolute => :at(tick)
        :after_the_first => :after(run[0], tick)
        :alongside => :after(run[tick], 0)
      }

      slack = match crowd.patience {
        :rigid => 0
        :one_tick => 1
        :past_the_run => size - tick
      }

      _ = queue.insert(crowd.rank, tag, slack)
    }
  }

  timeline = resolve_promptly(queue)
  expect timeline.placed[..size].map(placed => placed.tick) == List.filled_by(size, tick => tick)
  expect timeline.placed.size + timeline.bumped.size == 3 * size
}
