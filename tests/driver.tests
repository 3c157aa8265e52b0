// Makes each edit to both a queue and the slow model, and checks that they agree.

import cmdqueue { Id, Queue, Refusal, Tag }
import ./model { Model, Row }

pub const first_horizon = 2

// `ids` has the queue's id for each of the model's rows.
pub data Both {
  queue: Queue<Int> = Queue.new(first_horizon),
  model: Model = Model { horizon: first_horizon },
  ids: List<Id<Int>> = [],
}

pub fn tag_of(anchor: Int?, time: Int, ids: [Id<Int>]) -> Tag<Int> {
  if anchor is some(number) { :after(ids[number], time) } else { :at(time) }
}

fn refusal_of(change: fn() fails Refusal) -> Refusal? {
  change() catch refusal { return refusal }
  none
}

pub fn Both.insert(edit self, row: Row) {
  tag = tag_of(row.anchor, row.time, @ids)
  expect refusal_of(() => @ids.push(@queue.insert(@ids.size, tag, row.slack, row.is_essential)))
    == @model.insert(row)
}

pub fn Both.move(edit self, number: Int, anchor: Int?, time: Int) {
  expect refusal_of(() => @queue.move(@ids[number], tag_of(anchor, time, @ids)))
    == @model.move(number, anchor, time)
}

pub fn Both.set_slack(edit self, number: Int, slack: Int) {
  expect refusal_of(() => @queue.set_slack(@ids[number], slack)) == @model.set_slack(number, slack)
}

pub fn Both.set_essential(edit self, number: Int, is_essential: Bool) {
  expect refusal_of(() => @queue.set_essential(@ids[number], is_essential))
    == @model.set_essential(number, is_essential)
}

pub fn Both.delete(edit self, number: Int) {
  var payload: Int? = none
  refusal = refusal_of(() => payload = @queue.delete(@ids[number]))
  expect refusal == @model.delete(number)
  expect refusal is not none or payload == number
}

pub fn Both.advance_horizon(edit self, tick: Int) {
  expect refusal_of(() => @queue.advance_horizon(tick)) == @model.advance_horizon(tick)
}

// Answers that can be repeated, but follow no order at all.
pub fn erratic(seed: u64, challenger: Int, holder: Int, tick: Int) -> Bool {
  ((seed >> ((challenger * 31 + holder * 7 + tick) % 64)) & 1) == 1
}

pub fn Both.expect_same_commands(self) {
  var queued = List<Id<Int>>()
  for number, row in @model.rows {
    if row.is_deleted { continue }
    queued.push(@ids[number])
    expect @queue.get(@ids[number])?.is_essential == row.is_essential
  }

  expect @queue.ids() == queued and @queue.horizon == @model.horizon
  expect Set.of(@ids).size == @ids.size
}

// The queue gives the model's timeline, and gives it again. It only asks the lookup what the model
// asks, which is about entrants.
pub fn Both.expect_same_timeline(self, outranks: pure fn(Int, Int, Int) -> Bool) {
  var fair = Set<(Int, Int, Int)>()
  expected = @model.timeline(@ids, (a, b, tick) => {
    fair.add((a, b, tick))
    outranks(a, b, tick)
  })

  for _ in 0..2 {
    timeline = @queue.resolve((a, b, tick) => {
      expect a != b and fair.has((a, b, tick))
      outranks(a, b, tick)
    })

    expect timeline == expected
    expect timeline.placed.all(placed => placed.tick >= @model.horizon)
  }
}
