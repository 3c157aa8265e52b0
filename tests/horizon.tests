import cmdqueue { Queue, Refusal, Tag, Ticks }
import ./helpers { Job, Load, camera_and_burn, job }

fn Load.expect_command(
  self,
  payload: Job,
  tag: Tag<Job>,
  slack: Ticks = 0,
  is_essential: Bool = false,
) {
  command = @queue.get(@ids[payload.name]) else panic("not queued")
  expect command.payload == payload and command.tag == tag
  expect command.slack == slack and command.is_essential == is_essential
}

// The commands and their timeline are as `camera_and_burn(slack: 5, start: 500)` made them.
fn Load.expect_kept(self, horizon: Int) {
  expect @queue.horizon == horizon
  expect @queue.ids() == @ids.values()
  @expect_command(job("on", 2), :at(500), slack: 5)
  @expect_command(job("off", 2), @after("on", 90), is_essential: true)
  @expect_command(job("burn", 9), :at(590))
  @expect_command(job("ping", 1), :at(500))
  @expect_answer("ping@500 on@501 burn@590 off@591", set_back: "on +1, as off lost 590 to burn")
}

test "inserts are checked against the advanced horizon" {
  var load = Load {}
  load.queue.advance_horizon(100)
  expect load.queue.horizon == 100
  expect load.at("early", 0, 99) fails :before_horizon(99, 100)
  load.at("prompt", 0, 100)
  load.expect_answer("prompt@100")
}

test "an advance keeps the plan" {
  var load = camera_and_burn(slack: 5, start: 500)
  load.expect_kept(horizon: 0)
  load.queue.advance_horizon(300)
  load.expect_kept(horizon: 300)
}

test "saved ids still work after an advance" {
  var load = camera_and_burn(slack: 5, start: 500)
  load.queue.advance_horizon(300)
  expect load.move("on", :at(299)) fails :before_horizon(299, 300)
  load.expect_kept(horizon: 300)

  load.move("on", :at(300))
  load.expect_answer("on@300 off@390 ping@500 burn@590")
}

test "the horizon never goes back" {
  var load = camera_and_burn(slack: 5, start: 500)
  load.queue.advance_horizon(300)
  expect load.queue.advance_horizon(299) fails :before_horizon(299, 300)
  load.expect_kept(horizon: 300)
  load.queue.advance_horizon(300)
  load.expect_kept(horizon: 300)
  load.queue.advance_horizon(400)
  expect load.move("ping", :at(399)) fails :before_horizon(399, 400)
}

test "refusals keep their order after an advance" {
  var load = camera_and_burn(slack: 5, start: 500)
  load.queue.advance_horizon(300)
  expect load.move("off", :at(299)) fails :before_horizon(299, 300)
  expect load.move("off", :at(300)) fails :absolute_essential
}

test "a copy keeps its own horizon" {
  var load = camera_and_burn(slack: 5, start: 500)
  var earlier = copy load.queue
  load.queue.advance_horizon(300)
  expect earlier.horizon == 0
  _ = earlier.insert(job("early"), :at(10))
  expect load.queue.insert(job("early"), :at(10)) fails :before_horizon(10, 300)
}

test "the horizon can advance from the clock's first tick to its last" {
  last = Int.max_value()
  var load = Load { queue: Queue.new(Int.min_value()) }
  load.queue.advance_horizon(-5)
  load.queue.advance_horizon(last)
  expect load.at("early", 0, last - 1) fails :before_horizon(last - 1, last)
  load.at("last", 0, last, slack: 5)
  load.expect_answer("last@{last}")
}

test "the horizon can reach the earliest tag, but not pass it" {
  var load = camera_and_burn(slack: 5, start: 500)
  tick = each(501, 590, 600, Int.max_value())
  expect load.queue.advance_horizon(tick) fails :strands_command(500, tick)
  load.expect_kept(horizon: 0)
  load.queue.advance_horizon(500)
  load.expect_kept(horizon: 500)
}

test "a tag holds the horizon up until it's moved or deleted, even if its command is delayed" {
  var load = camera_and_burn(slack: 5, start: 500)
  load.delete("ping")
  load.expect_answer("on@501 burn@590 off@591", set_back: "on +1, as off lost 590 to burn")
  expect load.queue.advance_horizon(501) fails :strands_command(500, 501)

  load.move("on", :at(700))
  expect load.queue.advance_horizon(600) fails :strands_command(590, 600)
  load.delete("burn")
  load.queue.advance_horizon(600)
  load.expect_answer("on@700 off@790")
}

test "a command whose anchor was deleted doesn't hold the horizon up" {
  var load = Load {}
  load.at("on", 0, 10)
  load.optional("off", 0, "on", 5)
  load.delete("on")
  load.queue.advance_horizon(100)
  load.expect_answer("", bumped: "off has no anchor")
  expect load.move("off", :at(15)) fails :before_horizon(15, 100)
}

expect "{Refusal.strands_command(500, 600)}"
  == "a command is tagged for tick 500, so the upload horizon can't advance to tick 600"
