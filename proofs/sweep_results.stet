// Carries what's known of a finished sweep over to its timeline. None of this is compiled.

part of cmdqueue

spec fn Sweep.delay(self, id: Id<T>) -> Int? { delay_of(SpecMap.of(@setbacks), id) }

// The tick that a command is tagged for, before any delay, once its anchor has been placed.
spec fn tagged_tick<T: Owned>(queue: Queue<T>, ticks: Map<Id<T>, Tick>, id: Id<T>) -> Int? {
  match try queue.commands.get(id)?.tag {
    :at(tick) => tick
    :after(anchor, offset) => (try ticks.get(anchor)) + offset
  }
}

spec fn is_taken<T: Owned>(holders: Map<Tick, Id<T>>, first: Int, last: Int) -> Bool {
  every tick: Tick {
    if first <= tick <= last { holders.has(tick) }
  }
}

spec fn Sweep.is_sound(self) -> Bool {
  @maps_agree() and @placements_are_sound() and @queue.allows(SpecMap.of(@setbacks))
}

spec fn Sweep.placements_are_sound(self) -> Bool {
  every id, tick in @ticks {
    @queue.commands.get(id) is some(command)
      and next_link(@queue.commands, id) != id
      and tagged_tick(@queue, @ticks, id) is some(tagged)
      and @delay(id) is some(delay)
      and @queue.horizon <= tagged + delay <= tick <= tagged + command.slack
      and is_taken(@holders, tagged + delay, tick - 1)
  }
}

// True if the command has a tick, or wants none, or has no free one left.
spec fn Sweep.is_settled(self, id: Id<T>) -> Bool {
  command = @queue.commands.get(id) else return true
  tagged = tagged_tick(@queue, @ticks, id) else return true
  delay = @delay(id) else return true
  @ticks.has(id) or is_taken(@holders, tagged + delay, tagged + command.slack)
}

spec fn Sweep.is_finished(self) -> Bool {
  every id: Id<T> { @is_settled(id) }
}

proof fn resting_sweep_is_finished<T: Owned>(sweep: Sweep<T>) {
  require sweep.is_at_rest()
  claim sweep.is_sound() and sweep.is_finished()
}

spec fn Sweep.is_listed_by(self, list: [Placed<T>]) -> Bool {
  (every j in 0..list.size {
    every i in 0..j { list[i].tick < list[j].tick }
  }) and @is_listed_in_any_order_by(list)
}

spec fn Sweep.is_listed_in_any_order_by(self, list: [Placed<T>]) -> Bool {
  (every id: Id<T> { list.count(placed => placed.id == id) == Int(@ticks.has(id)) })
    and (every tick, id in @holders {
      any placed in list { placed.id == id and placed.tick == tick }
    })
    and every placed in list {
      @ticks.get(placed.id) == placed.tick
        and @queue.get(placed.id) is some(command)
        and identical(placed.payload, command.payload)
    }
}

spec fn Sweep.is_reported_by(self, report: [Bumped<T>]) -> Bool {
  (every id: Id<T> {
    report.count(bumped => bumped.id == id) == Int(@queue.commands.has(id) and not @ticks.has(id))
  }) and every bumped in report { @explains(bumped) }
}

spec fn Sweep.has_setbacks_of(self, list: [SetBack<T>]) -> Bool {
  every id: Id<T> {
    identical(setbacks_of(list).get(id), SpecMap.of(@setbacks).get(id))
  }
}

spec fn Sweep.explains(self, bumped: Bumped<T>) -> Bool {
  command = @queue.get(bumped.id) else return false
  delay = @delay(bumped.id)
    else return identical(bumped.payload, command.payload) and bumped.reason is :withdrawn
  identical(bumped.payload, command.payload) and match bumped.reason {
    :no_free_tick(tick, holder) => tagged_tick(@queue, @ticks, bumped.id) is some(tagged)
      and tagged + delay == tick
      and @holders.get(tick) == holder
      and is_taken(@holders, tick, tagged + command.slack)
    :anchor_bumped(id) => command.tag is :after(anchor, _)
      and anchor == id
      and @queue.commands.has(id)
      and not @ticks.has(id)
    :anchor_deleted => command.tag is :after(anchor, _) and not @queue.commands.has(anchor)
    :past_end_of_clock =>
      tagged_tick(@queue, @ticks, bumped.id) is some(tagged) and tagged + delay > Int.max_value()
    :withdrawn => false
  }
}

proof fn taken_is_full<T: Owned>(sweep: Sweep<T>, timeline: Timeline<T>, first: Int, last: Int) {
  require sweep.is_listed_by(timeline.placed)
  claim if is_taken(sweep.holders, first, last) { timeline.is_full(first, last) }
}

proof fn placements_obey_tags<T: Owned>(sweep: Sweep<T>, timeline: Timeline<T>) {
  require sweep.is_sound() and sweep.is_listed_by(timeline.placed)
  require sweep.has_setbacks_of(timeline.set_back)
  claim every placed in timeline.placed {
    sweep.queue.get(placed.id) is some(command)
      and timeline.obeys_tag(placed.id, command, placed.tick)
  }

  prove every placed in timeline.placed {
    sweep.queue.get(placed.id) is some(command)
      and timeline.obeys_tag(placed.id, command, placed.tick)
  } by {
    placement_obeys_tag(sweep, timeline, placed.id, placed.tick)
  }
}

proof fn placement_obeys_tag<T: Owned>(
  sweep: Sweep<T>,
  timeline: Timeline<T>,
  id: Id<T>,
  tick: Tick,
) {
  require sweep.is_sound() and sweep.is_listed_by(timeline.placed) and sweep.ticks.get(id) == tick
  require sweep.has_setbacks_of(timeline.set_back)
  claim sweep.queue.get(id) is some(command) and timeline.obeys_tag(id, command, tick)

  if tagged_tick(sweep.queue, sweep.ticks, id) is some(tagged) and sweep.delay(id) is some(delay) {
    taken_is_full(sweep, timeline, tagged + delay, tick - 1)
  }
}

proof fn reasons_are_true<T: Owned>(sweep: Sweep<T>, timeline: Timeline<T>) {
  require sweep.maps_agree()
    and sweep.is_listed_by(timeline.placed)
    and sweep.is_reported_by(timeline.bumped)
    and sweep.has_setbacks_of(timeline.set_back)
  claim every bumped in timeline.bumped {
    sweep.queue.get(bumped.id) is some(command) and timeline.bears_out(bumped, command, sweep.queue)
  } by {
    reason_is_true(sweep, timeline, bumped)
  }
}

proof fn reason_is_true<T: Owned>(sweep: Sweep<T>, timeline: Timeline<T>, bumped: Bumped<T>) {
  require sweep.maps_agree()
    and sweep.is_listed_by(timeline.placed)
    and sweep.is_reported_by(timeline.bumped)
    and sweep.has_setbacks_of(timeline.set_back)
    and sweep.explains(bumped)
  claim sweep.queue.get(bumped.id) is some(command)
    and timeline.bears_out(bumped, command, sweep.queue)
}
