import cmdqueue { Id, Queue, Refusal, SetBack, Tag, Ticks }
import ./helpers { Job, by_rank, job, placements }

type Plan { queue: Queue<Job>, on: Id<Job>, off: Id<Job>, burn: Id<Job>, ping: Id<Job> }

fn camera_plan() -> Plan {
  var queue = Queue<Job>.new(0)
  on = queue.insert(job("on", 2), :at(500), slack: 5)
  off = queue.insert(job("off", 2), :after(on, 90), is_essential: true)
  burn = queue.insert(job("burn", 9), :at(590))
  ping = queue.insert(job("ping", 1), :at(500))
  Plan { queue, on, off, burn, ping }
}

fn Plan.expect_command(
  self,
  id: Id<Job>,
  payload: Job,
  tag: Tag<Job>,
  slack: Ticks = 0,
  is_essential: Bool = false,
) {
  command = @queue.get(id) else panic("not queued")
  expect command.payload == payload and command.tag == tag
  expect command.slack == slack and command.is_essential == is_essential
}

// The commands and their timeline are as `camera_plan` made them.
fn Plan.expect_kept(self, horizon: Int) {
  expect @queue.horizon == horizon
  expect @queue.ids() == [@on, @off, @burn, @ping]
  @expect_command(@on, job("on", 2), :at(500), slack: 5)
  @expect_command(@off, job("off", 2), :after(@on, 90), is_essential: true)
  @expect_command(@burn, job("burn", 9), :at(590))
  @expect_command(@ping, job("ping", 1), :at(500))

  timeline = @queue.resolve(by_rank)
  expect placements(timeline) == "ping@500 on@501 burn@590 off@591" and timeline.bumped.is_empty()
  expect timeline.set_back == [
    SetBack {
      id: @on,
      payload: job("on", 2),
      delay: 1,
      is_withdrawn: false,
      failed: @off,
      reason: :no_free_tick(590, @burn),
    },
  ]
}

test "inserts are checked against the advanced horizon" {
  var queue = Queue<Job>.new(0)
  queue.advance_horizon(100)
  expect queue.horizon == 100
  expect queue.insert(job("early"), :at(99)) fails :before_horizon(99, 100)
  _ = queue.insert(job("prompt"), :at(100))
  expect placements(queue.resolve(by_rank)) == "prompt@100"
}

test "an advance keeps the plan" {
  var plan = camera_plan()
  plan.expect_kept(horizon: 0)
  plan.queue.advance_horizon(300)
  plan.expect_kept(horizon: 300)
}

test "saved ids still work after an advance" {
  var plan = camera_plan()
  plan.queue.advance_horizon(300)
  expect plan.queue.move(plan.on, :at(299)) fails :before_horizon(299, 300)
  plan.expect_kept(horizon: 300)

  plan.queue.move(plan.on, :at(300))
  timeline = plan.queue.resolve(by_rank)
  expect placements(timeline) == "on@300 off@390 ping@500 burn@590"
  expect timeline.bumped.is_empty() and timeline.set_back.is_empty()
}

test "the horizon never goes back" {
  var plan = camera_plan()
  plan.queue.advance_horizon(300)
  expect plan.queue.advance_horizon(299) fails :before_horizon(299, 300)
  plan.expect_kept(horizon: 300)
  plan.queue.advance_horizon(300)
  plan.expect_kept(horizon: 300)
  plan.queue.advance_horizon(400)
  expect plan.queue.move(plan.ping, :at(399)) fails :before_horizon(399, 400)
}

test "refusals keep their order after an advance" {
  var plan = camera_plan()
  plan.queue.advance_horizon(300)
  expect plan.queue.move(plan.off, :at(299)) fails :before_horizon(299, 300)
  expect plan.queue.move(plan.off, :at(300)) fails :absolute_essential
}

test "a copy keeps its own horizon" {
  var plan = camera_plan()
  var earlier = copy plan.queue
  plan.queue.advance_horizon(300)
  expect earlier.horizon == 0
  _ = earlier.insert(job("early"), :at(10))
  expect plan.queue.insert(job("early"), :at(10)) fails :before_horizon(10, 300)
}

test "the horizon can advance from the clock's first tick to its last" {
  last = Int.max_value()
  var queue = Queue<Job>.new(Int.min_value())
  queue.advance_horizon(-5)
  queue.advance_horizon(last)
  expect queue.insert(job("early"), :at(last - 1)) fails :before_horizon(last - 1, last)
  _ = queue.insert(job("last"), :at(last), slack: 5)
  expect placements(queue.resolve(by_rank)) == "last@{last}"
}

test "the horizon can reach the earliest tag, but not pass it" {
  var plan = camera_plan()
  tick = each(501, 590, 600, Int.max_value())
  expect plan.queue.advance_horizon(tick) fails :strands_command(500, tick)
  plan.expect_kept(horizon: 0)
  plan.queue.advance_horizon(500)
  plan.expect_kept(horizon: 500)
}

test "a tag holds the horizon up until it's moved or deleted, even if its command is delayed" {
  var plan = camera_plan()
  _ = plan.queue.delete(plan.ping)
  expect placements(plan.queue.resolve(by_rank)) == "on@501 burn@590 off@591"
  expect plan.queue.advance_horizon(501) fails :strands_command(500, 501)

  plan.queue.move(plan.on, :at(700))
  expect plan.queue.advance_horizon(600) fails :strands_command(590, 600)
  _ = plan.queue.delete(plan.burn)
  plan.queue.advance_horizon(600)
  expect placements(plan.queue.resolve(by_rank)) == "on@700 off@790"
}

test "a command whose anchor was deleted doesn't hold the horizon up" {
  var queue = Queue<Job>.new(0)
  on = queue.insert(job("on"), :at(10))
  off = queue.insert(job("off"), :after(on, 5))
  _ = queue.delete(on)
  queue.advance_horizon(100)
  expect queue.resolve(by_rank).bumped.map(one => (one.id, one.reason)) == [(off, :anchor_deleted)]
  expect queue.move(off, :at(15)) fails :before_horizon(15, 100)
}

expect "{Refusal.strands_command(500, 600)}"
  == "a command is tagged for tick 500, so the upload horizon can't advance to tick 600"
