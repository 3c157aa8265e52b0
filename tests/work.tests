// Checks that a load whose clashes take few questions is resolved with little work. A test counts
// CPU time in steps, so the machine's speed doesn't matter.

import cmdqueue { Queue, Timeline }
import tasks

const size = 3_000

// This is several times what a command that clashes with just one other takes.
const time_per_command = 3us

// Each payload is the command's rank.
fn resolve_promptly(queue: Queue<Int>) -> Timeline<Int> {
  tasks.isolated(
    limits: tasks.Limits { cpu: :total(time_per_command * queue.ids().size) },
    () => queue.resolve((challenger, holder, _) => challenger > holder),
  )
}

test "losers can wait out a long run of taken ticks" {
  var queue = Queue<Int>.new(0)
  for tick in 0..size {
    _ = queue.insert(1, :at(tick))
    _ = queue.insert(0, :at(tick), slack: size - tick)
  }

  timeline = resolve_promptly(queue)
  expect timeline.placed.map(placed => placed.payload) == List.filled(size, 1) + [0]
  expect timeline.bumped.size == size - 1
}

test "followers at an offset of 0 can join a crowd that was inserted after them" {
  var queue = Queue<Int>.new(0)
  anchor = queue.insert(1, :at(0))
  followers = List.filled_by(size, _ => queue.insert(0, :after(anchor, 0), slack: 1))
  for _ in 0..size { _ = queue.insert(0, :at(0), slack: 1) }

  timeline = resolve_promptly(queue)
  expect timeline.placed.map(placed => placed.id) == [anchor, followers[0]]
  expect timeline.bumped.size == 2 * size - 1
}
