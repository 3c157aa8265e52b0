import cmdqueue { Queue }
import ./helpers { Load, placements }

test "an empty queue gives an empty timeline" { Load {}.expect_answer("") }

test "commands that don't clash are put in tick order, and the lookup isn't asked" {
  var load = Load { queue: Queue.new(10) }
  load.at("c", 0, 9_000_000_000_000, slack: 5)
  load.at("b", 0, 11, slack: 5)
  load.at("a", 0, 10, slack: 5)
  timeline = load.queue.resolve((_, _, _) => panic("nothing clashes"))
  expect placements(timeline) == "a@10 b@11 c@9000000000000"
}

test "the loser of a clash shifts to the next tick, or is bumped if it has no slack" {
  var load = Load {}
  load.at("low", 1, 10)
  load.at("high", 2, 10)
  load.expect_answer("high@10", bumped: "low lost 10 to high")

  load.queue.set_slack(load.ids["low"], 1)
  load.expect_answer("high@10 low@11")
}

test "a loser passes over a tick that another command is tagged for, whatever their ranks" {
  var load = Load {}
  load.at("top", 9, 10)
  load.at("loser", 8, 10, slack: 2)
  load.at("routine", 1, 11, slack: 9)
  load.expect_answer("top@10 routine@11 loser@12")

  load.queue.set_slack(load.ids["loser"], 1)
  load.expect_answer("top@10 routine@11", bumped: "loser lost 10 to top")
}

test "losers that want the same free tick are ranked too" {
  var load = Load {}
  for rank in [2, 4, 1, 3] { load.at("r{rank}", rank, 10, slack: 2) }
  load.expect_answer("r4@10 r3@11 r2@12", bumped: "r1 lost 10 to r4")
}

test "a tie goes to the earlier tag, and then to the earlier insert" {
  var load = Load {}
  load.at("unrelated", 0, 50)
  for name in ["c", "d"] { load.at(name, 0, 11, slack: 9) }
  for name in ["a", "b"] { load.at(name, 0, 10, slack: 9) }
  load.delete("unrelated")
  load.expect_answer("a@10 c@11 b@12 d@13")
}

test "the lookup is told the tick, so that ranks can change with the mission's phase" {
  var load = Load {}
  for tick in [10, 20] {
    load.at("radio{tick}", 0, tick)
    load.at("camera{tick}", 0, tick)
  }

  timeline = load.queue.resolve(
    (challenger, _, tick) => challenger.name
      == if tick < 20 { "radio{tick}" } else { "camera{tick}" }
  )
  expect placements(timeline) == "radio10@10 camera20@20"
}

test "ranks that go round in a circle still give each command a tick" {
  var load = Load {}
  for rank, name in ["rock", "paper", "scissors"] { load.at(name, rank, 0, slack: 2) }

  timeline = load.queue.resolve((challenger, holder, _) => challenger.rank == (holder.rank + 1) % 3)
  expect placements(timeline) == "scissors@0 paper@1 rock@2"
}

port Rules {
  outranks(challenger: Str, holder: Str, tick: Int) readonly -> Bool
}

type NobodyOutranks {}

NobodyOutranks is Rules {
  fn outranks(self, _challenger: Str, _holder: Str, _tick: Int) -> Bool { false }
}

test "the lookup is only asked about commands that could both take the tick"
    with Rules = NobodyOutranks {} {
  var load = Load {}
  load.at("first", 0, 10, slack: 9)
  load.at("rigid", 0, 10)
  load.at("flexible", 0, 10, slack: 9)
  load.optional("follower", 0, "first", 0, slack: 9)
  load.at("on time", 0, 11, slack: 9)
  load.at("later", 0, 20)
  timeline = load.queue.resolve((a, b, tick) => Rules.outranks(a.name, b.name, tick))
  expect placements(timeline) == "first@10 on time@11 flexible@12 follower@13 later@20"
  expect Rules.outranks.calls.map(
    call => "{call.args.challenger}/{call.args.holder}@{call.args.tick}"
  ) == ["rigid/first@10", "flexible/first@10", "follower/flexible@12"]
}

data NoRule {}

test "a lookup's failure reaches the caller" {
  var load = Load {}
  for name in ["a", "b"] { load.at(name, 0, 0) }
  expect load.queue.resolve((_, _, _) => fail NoRule {}) fails NoRule {}
}

test "the clock's first and last ticks can be used, and slack ends at the last" {
  first = Int.min_value()
  last = Int.max_value()
  var load = Load { queue: Queue.new(first) }
  load.at("first", 0, first, slack: last)
  for name in ["a", "b", "c"] { load.at(name, 0, last - 1, slack: last) }
  load.expect_answer("first@{first} a@{last - 1} b@{last}", bumped: "c lost {last - 1} to a")
}
