import cmdqueue { Queue }
import ./helpers { Job, by_rank, job, placements }

test "moving an anchor moves everything that hangs off it" {
  var queue = Queue<Job>.new(0)
  on = queue.insert(job("on"), :at(100))
  off = queue.insert(job("off"), :after(on, 90))
  _ = queue.insert(job("stow"), :after(off, 5))
  _ = queue.insert(job("shoot"), :after(on, 30))
  expect placements(queue.resolve(by_rank)) == "on@100 shoot@130 off@190 stow@195"

  queue.move(on, :at(20))
  expect placements(queue.resolve(by_rank)) == "on@20 shoot@50 off@110 stow@115"
}

test "an offset counts from where the anchor ends up, and not from its tag" {
  var queue = Queue<Job>.new(0)
  on = queue.insert(job("on"), :at(100), slack: 5)
  _ = queue.insert(job("off"), :after(on, 90))
  _ = queue.insert(job("burn", 9), :at(100))
  expect placements(queue.resolve(by_rank)) == "burn@100 on@101 off@191"
}

test "a relative command wins or loses a clash like any other" {
  var queue = Queue<Job>.new(0)
  on = queue.insert(job("on"), :at(100))
  _ = queue.insert(job("off", 5), :after(on, 90), slack: 1)
  _ = queue.insert(job("ping", 1), :at(190), slack: 2)
  expect placements(queue.resolve(by_rank)) == "on@100 off@190 ping@191"

  _ = queue.insert(job("burn", 9), :at(190))
  expect placements(queue.resolve(by_rank)) == "on@100 burn@190 off@191 ping@192"
}

test "a bumped anchor takes its whole chain with it" {
  var queue = Queue<Job>.new(0)
  on = queue.insert(job("on"), :at(100))
  off = queue.insert(job("off", 9), :after(on, 90))
  _ = queue.insert(job("stow", 9), :after(off, 5))
  burn = queue.insert(job("burn", 5), :at(100))
  timeline = queue.resolve(by_rank)
  expect placements(timeline) == "burn@100"
  expect timeline.bumped.map(bumped => bumped.reason)
    == [:no_free_tick(100, burn), :anchor_bumped(on), :anchor_bumped(off)]
}

test "a deleted anchor's followers are reported until they're moved" {
  var queue = Queue<Job>.new(0)
  on = queue.insert(job("on"), :at(100))
  off = queue.insert(job("off"), :after(on, 90))
  _ = queue.insert(job("stow"), :after(off, 5))
  _ = queue.delete(on)
  spare = queue.insert(job("spare"), :at(200))
  timeline = queue.resolve(by_rank)
  expect placements(timeline) == "spare@200"
  expect timeline.bumped.map(bumped => bumped.reason) == [:anchor_deleted, :anchor_bumped(off)]

  expect queue.insert(job("new"), :after(on, 1)) fails :unknown_anchor
  expect queue.move(spare, :after(on, 1)) fails :unknown_anchor
  queue.move(off, :after(spare, 90))
  expect placements(queue.resolve(by_rank)) == "spare@200 off@290 stow@295"
}

test "a chain can't loop back on itself, but can be turned round" {
  var queue = Queue<Job>.new(0)
  a = queue.insert(job("a"), :at(10))
  b = queue.insert(job("b"), :after(a, 1))
  c = queue.insert(job("c"), :after(b, 1))
  expect queue.move(a, :after(each(a, b, c), 1)) fails :anchor_loop
  expect placements(queue.resolve(by_rank)) == "a@10 b@11 c@12"

  queue.move(c, :at(10))
  queue.move(b, :after(c, 1))
  queue.move(a, :after(b, 1))
  expect placements(queue.resolve(by_rank)) == "c@10 b@11 a@12"
}

// The proof that no chain loops takes it on trust that an id is never reused.
test "a new command doesn't inherit a deleted anchor's followers, so it can't close a loop" {
  var queue = Queue<Job>.new(0)
  var anchor = queue.insert(job("anchor"), :at(10))
  follower = queue.insert(job("follower"), :after(anchor, 1))
  var issued = Set.of([anchor])
  for _ in 0..1_000 {
    _ = queue.delete(anchor)
    anchor = queue.insert(job("successor"), :after(follower, 1))
    expect not issued.has(anchor)
    issued.add(anchor)
  }

  expect queue.resolve(by_rank).bumped.map(bumped => bumped.reason)
    == [:anchor_deleted, :anchor_bumped(follower)]
  expect queue.move(follower, :after(anchor, 1)) fails :anchor_loop
}

test "an offset of 0 never takes its anchor's tick" {
  var queue = Queue<Job>.new(0)
  anchor = queue.insert(job("anchor"), :at(10))
  follower = queue.insert(job("follower", 9), :after(anchor, 0))
  expect queue.resolve(by_rank).bumped.map(bumped => bumped.reason) == [:no_free_tick(10, anchor)]

  queue.set_slack(follower, 2)
  _ = queue.insert(job("later", 9), :after(anchor, 0), slack: 2)
  expect placements(queue.resolve(by_rank)) == "anchor@10 follower@11 later@12"
}

test "an offset that runs past the end of the clock is reported" {
  var queue = Queue<Job>.new(0)
  anchor = queue.insert(job("anchor"), :at(1))
  _ = queue.insert(job("last"), :after(anchor, Int.max_value() - 1))
  _ = queue.insert(job("beyond"), :after(anchor, Int.max_value()))
  timeline = queue.resolve(by_rank)
  expect placements(timeline) == "anchor@1 last@{Int.max_value()}"
  expect timeline.bumped.map(bumped => bumped.reason) == [:past_end_of_clock]
}
