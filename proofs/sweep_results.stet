// Carries what's known of a finished sweep over to its timeline. None of this is compiled.

part of cmdqueue

spec fn Sweep.is_listed_by(self, list: [Placed<T>]) -> Bool {
  (every j in 0..list.size {
    every i in 0..j { list[i].tick < list[j].tick }
  })
    and (every id: Id<T> { list.count(placed => placed.id == id) == Int(@ticks.has(id)) })
    and (every tick, id in @holders {
      any placed in list { placed.id == id and placed.tick == tick }
    })
    and every placed in list {
      @ticks.get(placed.id) == placed.tick
        and @queue.get(placed.id) is some(command)
        and identical(placed.payload, command.payload)
    }
}

spec fn Sweep.is_reported_by(self, report: [Bumped<T>]) -> Bool {
  (every id: Id<T> {
    report.count(bumped => bumped.id == id) == Int(@queue.commands.has(id) and not @ticks.has(id))
  }) and every bumped in report { @explains(bumped) }
}

spec fn Sweep.explains(self, bumped: Bumped<T>) -> Bool {
  command = @queue.get(bumped.id) else return false
  identical(bumped.payload, command.payload) and match bumped.reason {
    :no_free_tick(tick, holder) => wanted_tick(@queue, @ticks, bumped.id) is some(wanted)
      and wanted == tick
      and @holders.get(tick) == holder
      and is_taken(@holders, tick, tick + command.slack)
    :anchor_bumped(id) => command.tag is :after(anchor, _)
      and anchor == id
      and @queue.commands.has(id)
      and not @ticks.has(id)
    :anchor_deleted => command.tag is :after(anchor, _) and not @queue.commands.has(anchor)
    :past_end_of_clock => command.tag is :after(anchor, offset)
      and @ticks.get(anchor) is some(tick)
      and tick + offset > Int.max_value()
    :withdrawn => @setbacks.get(bumped.id)?.is_withdrawn == true
  }
}

proof fn taken_is_full<T: Owned>(sweep: Sweep<T>, timeline: Timeline<T>, first: Int, last: Int) {
  require sweep.is_listed_by(timeline.placed)
  claim if is_taken(sweep.holders, first, last) { timeline.is_full(first, last) }
}

proof fn placements_obey_tags<T: Owned>(sweep: Sweep<T>, timeline: Timeline<T>) {
  require sweep.is_sound() and sweep.is_listed_by(timeline.placed)
  claim every placed in timeline.placed {
    sweep.queue.get(placed.id) is some(command) and timeline.obeys_tag(command, placed.tick)
  }

  prove every placed in timeline.placed {
    sweep.queue.get(placed.id) is some(command) and timeline.obeys_tag(command, placed.tick)
  } by {
    placement_obeys_tag(sweep, timeline, placed.id, placed.tick)
  }
}

proof fn placement_obeys_tag<T: Owned>(
  sweep: Sweep<T>,
  timeline: Timeline<T>,
  id: Id<T>,
  tick: Tick,
) {
  require sweep.is_sound() and sweep.is_listed_by(timeline.placed) and sweep.ticks.get(id) == tick
  claim sweep.queue.get(id) is some(command) and timeline.obeys_tag(command, tick)

  if wanted_tick(sweep.queue, sweep.ticks, id) is some(wanted) {
    taken_is_full(sweep, timeline, wanted, tick - 1)
  }
}

proof fn reasons_are_true<T: Owned>(sweep: Sweep<T>, timeline: Timeline<T>) {
  require sweep.maps_agree()
    and sweep.is_listed_by(timeline.placed)
    and sweep.is_reported_by(timeline.bumped)
  claim every bumped in timeline.bumped {
    sweep.queue.get(bumped.id) is some(command)
      and timeline.bears_out(bumped.reason, command, sweep.queue)
  } by {
    reason_is_true(sweep, timeline, bumped)
  }
}

proof fn reason_is_true<T: Owned>(sweep: Sweep<T>, timeline: Timeline<T>, bumped: Bumped<T>) {
  require sweep.maps_agree()
    and sweep.is_listed_by(timeline.placed)
    and sweep.is_reported_by(timeline.bumped)
    and sweep.explains(bumped)
  claim sweep.queue.get(bumped.id) is some(command)
    and timeline.bears_out(bumped.reason, command, sweep.queue)
}
