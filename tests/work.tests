// Checks that a load whose clashes take few questions is resolved with little work. A test counts
// CPU time in steps, so the machine's speed doesn't matter.

import cmdqueue { Queue, Tag, Timeline }
import random
import tasks

const size = 3_000

// This is several times what a command that clashes with just one other takes.
const time_per_command = 3us

// Each payload is the command's rank.
fn resolve_promptly(queue: Queue<Int>) -> Timeline<Int> {
  tasks.isolated(
    limits: tasks.Limits { cpu: :total(time_per_command * queue.ids().size) },
    () => queue.resolve((challenger, holder, _) => challenger > holder),
  )
}

test "losers can wait out a long run of taken ticks" {
  var queue = Queue<Int>.new(0)
  for tick in 0..size {
    _ = queue.insert(1, :at(tick))
    _ = queue.insert(0, :at(tick), slack: size - tick)
  }

  timeline = resolve_promptly(queue)
  expect timeline.placed.map(placed => placed.payload) == List.filled(size, 1) + [0]
  expect timeline.bumped.size == size - 1
}

test "followers at an offset of 0 can join a crowd that was inserted after them" {
  var queue = Queue<Int>.new(0)
  anchor = queue.insert(1, :at(0))
  followers = List.filled_by(size, _ => queue.insert(0, :after(anchor, 0), slack: 1))
  for _ in 0..size { _ = queue.insert(0, :at(0), slack: 1) }

  timeline = resolve_promptly(queue)
  expect timeline.placed.map(placed => placed.id) == [anchor, followers[0]]
  expect timeline.bumped.size == 2 * size - 1
}

// Each link heads an activity of its own, or else they're all one.
test "a long chain is judged in one pass, however many of its followers fail" {
  is_nested = each(false, true)
  var queue = Queue<Int>.new(0)
  top = queue.insert(0, :at(0))
  var link = top
  for _ in 0..size {
    _ = queue.insert(0, :after(link, 0), is_essential: true)
    link = queue.insert(0, :after(link, 1), is_essential: not is_nested)
  }

  timeline = resolve_promptly(queue)
  expect timeline.placed.is_empty() and timeline.set_back.map(setback => setback.id) == [top]
}

// A crowd is tagged for the first tick of a run, or else spread over all of its ticks.
data Crowd { link: Link, is_spread: Bool, patience: Patience, rank: Rank }

// The last of these hangs off the run's own command for that tick, at an offset of 0.
type Link = absolute | after_the_first | alongside
type Patience = rigid | one_tick | past_the_run
type Rank = Int where 0 <= it <= 2

// Each tick of the run has a command tagged for it, and no slack reaches more than one tick past
// it. So whatever the crowds, each command competes for at most two ticks.
test "work grows with the questions, and not with how many commands wait" (crowds: [Crowd; 2]) {
  var queue = Queue<Int>.new(0)
  run = List.filled_by(size, tick => queue.insert(1, :at(tick)))
  for crowd in crowds {
    for member in 0..size {
      tick = if crowd.is_spread { member } else { 0 }
      tag: Tag<Int> = match crowd.link {
        :absolute => :at(tick)
        :after_the_first => :after(run[0], tick)
        :alongside => :after(run[tick], 0)
      }

      slack = match crowd.patience {
        :rigid => 0
        :one_tick => 1
        :past_the_run => size - tick
      }

      _ = queue.insert(crowd.rank, tag, slack)
    }
  }

  timeline = resolve_promptly(queue)
  expect timeline.placed[..size].map(placed => placed.tick) == List.filled_by(size, tick => tick)
  expect timeline.placed.size + timeline.bumped.size == 3 * size
}

// How the commands that a pass's setbacks don't touch are tagged. Each kind has some before the
// pass, one in the thick of it, and some after it.
type Bystanders = absolute | after_the_epoch | one_chain | activities | activities_across_the_pass

data Pass { seed: u64, hangs_off_the_epoch: Bool, has_endless_slack: Bool, bystanders: Bystanders }

// The activities at the pass break each other, and the first can never fit, so there are at least
// 50 rounds. There can't be more than 51 for each activity.
test "a round's work grows with what its setbacks touch, and not with the queue" (pass: Pass) {
  activities = 6
  start = 100 * (size / 2) - 3
  slack = if pass.has_endless_slack { Int.max_value() } else { 60 }
  var queue = Queue<Int>.new(0), rng = random.new(pass.seed)
  epoch = queue.insert(9, :at(0))
  for number in 0..activities {
    tag: Tag<Int> = if pass.hangs_off_the_epoch { :after(epoch, start) } else { :at(start) }
    head = queue.insert(if number == 0 { 8 } else { rng.below(8) }, tag, slack)
    for _ in 0..2 {
      offset = if number == 0 { 10 } else { 5 + rng.below(10) }
      _ = queue.insert(rng.below(8), :after(head, offset), is_essential: true)
    }
  }

  var last = epoch
  for number in 1..size {
    tick = 100 * number
    last = match pass.bystanders {
      :after_the_epoch => queue.insert(9, :after(epoch, tick), slack)
      :one_chain => queue.insert(9, :after(last, 100), slack)
      :activities if number % 2 == 0 => queue.insert(9, :after(last, 100), is_essential: true)
      :activities_across_the_pass if number % 2 == 0 =>
        queue.insert(9, :after(last, 100 * size), is_essential: true)
      :absolute | :activities | :activities_across_the_pass => queue.insert(9, :at(tick), slack)
    }
  }

  crowd = 3 * activities
  timeline = tasks.isolated(
    limits: tasks.Limits { cpu: :total(time_per_command * (size + 51 * activities * crowd)) },
    () => queue.resolve((challenger, holder, _) => challenger > holder),
  )
  expect timeline.placed.count(placed => placed.payload == 9) == size
  expect not timeline.set_back.is_empty()
}
