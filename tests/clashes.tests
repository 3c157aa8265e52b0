import cmdqueue { Bumped, Queue }
import ./helpers { Job, by_rank, job, placements }

test "an empty queue gives an empty timeline" {
  timeline = Queue<Job>.new(0).resolve(by_rank)
  expect timeline.placed.is_empty() and timeline.bumped.is_empty()
}

test "commands that don't clash are put in tick order, and the lookup isn't asked" {
  var queue = Queue<Job>.new(10)
  _ = queue.insert(job("c"), :at(9_000_000_000_000), slack: 5)
  _ = queue.insert(job("b"), :at(11), slack: 5)
  _ = queue.insert(job("a"), :at(10), slack: 5)
  timeline = queue.resolve((_, _, _) => panic("nothing clashes"))
  expect placements(timeline) == "a@10 b@11 c@9000000000000"
}

test "the loser of a clash shifts to the next tick, or is bumped if it has no slack" {
  var queue = Queue<Job>.new(0)
  low = queue.insert(job("low", 1), :at(10))
  high = queue.insert(job("high", 2), :at(10))
  timeline = queue.resolve(by_rank)
  expect placements(timeline) == "high@10"
  expect timeline.bumped
    == [Bumped { id: low, payload: job("low", 1), reason: :no_free_tick(10, high) }]

  queue.set_slack(low, 1)
  expect placements(queue.resolve(by_rank)) == "high@10 low@11"
}

test "a loser passes over a tick that another command is tagged for, whatever their ranks" {
  var queue = Queue<Job>.new(0)
  _ = queue.insert(job("top", 9), :at(10))
  loser = queue.insert(job("loser", 8), :at(10), slack: 2)
  _ = queue.insert(job("routine", 1), :at(11), slack: 9)
  expect placements(queue.resolve(by_rank)) == "top@10 routine@11 loser@12"

  queue.set_slack(loser, 1)
  expect placements(queue.resolve(by_rank)) == "top@10 routine@11"
}

test "losers that want the same free tick are ranked too" {
  var queue = Queue<Job>.new(0)
  for rank in [2, 4, 1, 3] { _ = queue.insert(job("r{rank}", rank), :at(10), slack: 2) }
  expect placements(queue.resolve(by_rank)) == "r4@10 r3@11 r2@12"
}

test "a tie goes to the earlier tag, and then to the earlier insert" {
  var queue = Queue<Job>.new(0)
  unrelated = queue.insert(job("unrelated"), :at(50))
  for name in ["c", "d"] { _ = queue.insert(job(name), :at(11), slack: 9) }
  for name in ["a", "b"] { _ = queue.insert(job(name), :at(10), slack: 9) }
  _ = queue.delete(unrelated)
  expect placements(queue.resolve(by_rank)) == "a@10 c@11 b@12 d@13"
}

test "the lookup is told the tick, so that ranks can change with the mission's phase" {
  var queue = Queue<Job>.new(0)
  for tick in [10, 20] {
    _ = queue.insert(job("radio"), :at(tick))
    _ = queue.insert(job("camera"), :at(tick))
  }

  timeline = queue.resolve(
    (challenger, _, tick) => challenger.name == if tick < 20 { "radio" } else { "camera" }
  )
  expect placements(timeline) == "radio@10 camera@20"
}

test "ranks that go round in a circle still give each command a tick" {
  var queue = Queue<Job>.new(0)
  for rank, name in ["rock", "paper", "scissors"] {
    _ = queue.insert(job(name, rank), :at(0), slack: 2)
  }

  timeline = queue.resolve((challenger, holder, _) => challenger.rank == (holder.rank + 1) % 3)
  expect placements(timeline) == "scissors@0 paper@1 rock@2"
}

port Rules {
  outranks(challenger: Str, holder: Str, tick: Int) readonly -> Bool
}

type NobodyOutranks {}

NobodyOutranks is Rules {
  fn outranks(self, _challenger: Str, _holder: Str, _tick: Int) -> Bool { false }
}

test "the lookup is only asked about commands that could both take the tick"
    with Rules = NobodyOutranks {} {
  var queue = Queue<Job>.new(0)
  first = queue.insert(job("first"), :at(10), slack: 9)
  _ = queue.insert(job("rigid"), :at(10))
  _ = queue.insert(job("flexible"), :at(10), slack: 9)
  _ = queue.insert(job("follower"), :after(first, 0), slack: 9)
  _ = queue.insert(job("on time"), :at(11), slack: 9)
  _ = queue.insert(job("later"), :at(20))
  timeline = queue.resolve((a, b, tick) => Rules.outranks(a.name, b.name, tick))
  expect placements(timeline) == "first@10 on time@11 flexible@12 follower@13 later@20"
  expect Rules.outranks.calls.map(
    call => "{call.args.challenger}/{call.args.holder}@{call.args.tick}"
  ) == ["rigid/first@10", "flexible/first@10", "follower/flexible@12"]
}

data NoRule {}

test "a lookup's failure reaches the caller" {
  var queue = Queue<Job>.new(0)
  for name in ["a", "b"] { _ = queue.insert(job(name), :at(0)) }
  expect queue.resolve((_, _, _) => fail NoRule {}) fails NoRule {}
}

test "the clock's first and last ticks can be used, and slack ends at the last" {
  var queue = Queue<Job>.new(Int.min_value())
  _ = queue.insert(job("first"), :at(Int.min_value()), slack: Int.max_value())
  for name in ["a", "b", "c"] {
    _ = queue.insert(job(name), :at(Int.max_value() - 1), slack: Int.max_value())
  }

  timeline = queue.resolve(by_rank)
  expect timeline.placed.map(placed => placed.tick)
    == [Int.min_value(), Int.max_value() - 1, Int.max_value()]
  expect timeline.bumped.map(bumped => bumped.payload.name) == ["c"]
}
