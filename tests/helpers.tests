// Builds queues whose commands are known by name, and checks their answers in words.

import cmdqueue { Id, Queue, Reason, SetBack, Tag, Tick, Ticks, Timeline }

pub data Job { name: Text, rank: Int }

pub fn job(name: Str, rank: Int = 0) -> Job { Job { name, rank } }

pub fn by_rank(challenger: Job, holder: Job, _tick: Tick) -> Bool { challenger.rank > holder.rank }

// Lists the placed commands, as in "a@10 b@11".
pub fn placements(timeline: Timeline<Job>) -> Text {
  timeline.placed.map(placed => "{placed.payload.name}@{placed.tick}").join(" ")
}

// Puts a reason into words, as in "lost 10 to burn".
pub fn why<T: Owned>(reason: Reason<T>, name_of: fn(Id<T>) -> Text) -> Text {
  match reason {
    :no_free_tick(tick, holder) => "lost {tick} to {name_of(holder)}"
    :anchor_bumped(anchor) => "went with {name_of(anchor)}"
    :anchor_deleted => "has no anchor"
    :past_end_of_clock => "is past the clock"
    :withdrawn => "is withdrawn"
  }
}

pub data Load { queue: Queue<Job> = Queue.new(0), ids: Map<Text, Id<Job>> = Map() }

// No two commands share a name, so checking a name is as good as checking an id.
pub fn Load.insert(edit self, payload: Job, tag: Tag<Job>, slack: Ticks, is_essential: Bool) {
  expect not @ids.has(payload.name)
  @ids[payload.name] = @queue.insert(payload, tag, slack, is_essential)
}

pub fn Load.at(edit self, name: Str, rank: Int, tick: Tick, slack: Ticks = 0) {
  @insert(job(name, rank), :at(tick), slack, is_essential: false)
}

pub fn Load.optional(
  edit self,
  name: Str,
  rank: Int,
  anchor: Str,
  offset: Ticks,
  slack: Ticks = 0,
) {
  @insert(job(name, rank), @after(anchor, offset), slack, is_essential: false)
}

pub fn Load.essential(
  edit self,
  name: Str,
  rank: Int,
  anchor: Str,
  offset: Ticks,
  slack: Ticks = 0,
) {
  @insert(job(name, rank), @after(anchor, offset), slack, is_essential: true)
}

pub fn Load.after(self, anchor: Str, offset: Ticks) -> Tag<Job> { :after(@ids[anchor], offset) }

pub fn Load.move(edit self, name: Str, tag: Tag<Job>) { @queue.move(@ids[name], tag) }

pub fn Load.delete(edit self, name: Str) { _ = @queue.delete(@ids[name]) }

fn Load.name(self, id: Id<Job>) -> Text { @queue.get(id)?.payload.name else panic("not queued") }

fn Load.describe(self, id: Id<Job>, reason: Reason<Job>) -> Text {
  "{@name(id)} {why(reason, other => @name(other))}"
}

fn Load.describe_setback(self, setback: SetBack<Job>) -> Text {
  "{@name(setback.id)} +{setback.delay}, as {@describe(setback.failed, setback.reason)}"
}

// Checks the whole timeline that `by_rank` gives.
pub fn Load.expect_answer(self, placed: Str, bumped: Str = "", set_back: Str = "") {
  @expect_timeline(@queue.resolve(by_rank), placed, bumped, set_back)
}

pub fn Load.expect_timeline(
  self,
  timeline: Timeline<Job>,
  placed: Str,
  bumped: Str,
  set_back: Str,
) {
  expect placements(timeline) == placed
  expect timeline.bumped.map(one => @describe(one.id, one.reason)).join("; ") == bumped
  expect timeline.set_back.map(setback => @describe_setback(setback)).join("; ") == set_back
  expect timeline.set_back.filter(setback => setback.is_withdrawn).map(setback => setback.id)
    == timeline.bumped.filter(one => one.reason is :withdrawn).map(one => one.id)
  expect timeline.bumped.all(one => @queue.get(one.id)?.payload == one.payload)
  expect timeline.set_back.all(setback => @queue.get(setback.id)?.payload == setback.payload)
}

// "off" loses its tick to the burn, unless "on" has the slack to be delayed.
pub fn camera_and_burn(slack: Ticks, start: Tick = 100) -> Load {
  var load = Load {}
  load.at("on", 2, start, slack)
  load.essential("off", 2, "on", 90)
  load.at("burn", 9, start + 90)
  load.at("ping", 1, start)
  load
}
